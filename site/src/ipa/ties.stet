// Works out what tied letters stand for together.
import ./articulation { Consonant, Manner, Place }
import ./conflicts { clash }
import ./marks { Mark }
import ./parts { Part, unknown_in }
import ./phone { Phone, phone_of }

// A letter by itself, or tied letters that blend into one consonant.
pub type Segment { pub readonly parts: List<Part>, pub readonly phone: Phone }
  claim not @parts.is_empty() and @phone.is_coherent()
  claim if @parts.size == 1 { @phone == phone_of(@parts[0]) }
  claim @phone.unknown == unknown_in(@parts).map(character => character.typed)
  // A blend only has marks that are usable on its letters, or the two that a nasal letter becomes.
  claim every mark in @phone.marks {
    @parts.any(part => part.can_use(mark))
      or (@parts.size > 1 and mark is :prenasalized | :nasalized)
  }

// Lists the usable marks of one of its letters that the blend doesn't show, as in [t̪͡ʃ], whose place
// is decided by the ʃ.
pub fn Segment.overruled(self, part: Part) -> List<Mark> {
  proved require @parts.has(part)
  claim every mark: Mark {
    result.has(mark) == (part.can_use(mark) and not @bears_out(part, mark))
  }

  // Only a blend overrules anything.
  if @parts.size == 1 { return [] }
  part.usable_marks().filter(mark => not @bears_out(part, mark))
}

// A place that's further back than its letter's shows a retracted mark, as in [t̠͡ʃ].
pub fn Segment.bears_out(self, part: Part, mark: Mark) -> Bool {
  if @phone.shows(mark) { return true }
  (some(:consonant(letter)), some(whole)) =
    (part.articulation(), @phone.consonant()) else return false
  (mark == :retracted and Int(whole.place) > Int(letter.place))
    or (mark == :advanced and Int(whole.place) < Int(letter.place))
}

// Letters that don't blend into one consonant, such as those of a diphthong, stay side by side.
pub fn blend_all(parts: [Part]) -> List<Segment> {
  claim result.flat_map(segment => segment.parts) == parts
  claim if parts.size == 2 and blend(phone_of(parts[0]), phone_of(parts[1])) is some(both) {
    result.size == 1 and result[0].phone == both
  }

  first = parts.first() else return []
  var current = Segment { parts: [first], phone: phone_of(first) }, blended = List<Segment>()
  for at, part in parts[1..] {
    invariant blended.flat_map(segment => segment.parts) + current.parts == parts[..at + 1]

    next = phone_of(part)
    if blend(current.phone, next) is some(both) {
      current = Segment { parts: current.parts + [part], phone: both }
    } else {
      blended.push(replace(edit current, Segment { parts: [part], phone: next }))
    }
  }

  blended + [current]
}

// A blend has the marks of both its letters, and may imply one more or use some up.
data Blend { consonant: Consonant, implies: Mark? = none, uses_up: List<Mark> = [] }

pub fn blend(first: Phone, second: Phone) -> Phone? {
  claim if result is some(both) { both.unknown == first.unknown + second.unknown }
  claim if result is some(both) and first.is_coherent() and second.is_coherent() {
    both.is_coherent()
  }

  claim if result is some(both) {
    every mark in both.marks {
      first.marks.has(mark)
        or second.marks.has(mark)
        or (mark is :prenasalized | :nasalized and first.is_nasal())
    }
  }

  // Its voicing and its place come from its letters.
  claim if result is some(both) {
    both.consonant() is some(whole)
      and first.consonant() is some(a)
      and second.consonant() is some(b)
      and (whole.voicing == a.voicing or whole.voicing == b.voicing)
      and (whole.place == a.place or whole.place == b.place)
  }

  claim if make_affricate_or_double(first, second) {
    result is some(both)
      and first.consonant() is some(a)
      and second.consonant() is some(b)
      and both.consonant() == (affricate(a, b) else double_articulation(a, b))?.consonant
      and every mark in second.marks { both.marks.has(mark) }
  }

  if have_clashing_marks(first, second) { return none }
  (a, b) = (try first.consonant(), try second.consonant())
  found =
    try (affricate(a, b) else double_articulation(a, b) else click(a, b) else prenasalized(a, b))
  marks = Mark.all.filter(mark => is_in_blend(mark, first, second, found))
  prove found.implies is none | some(:prenasalized) | some(:nasalized)
  prove every mark: Mark {
    clash(mark, :prenasalized) is none
      and clash(mark, :nasalized) is none
      and clash(:prenasalized, mark) is none
      and clash(:nasalized, mark) is none
  }

  prove every x in first.marks {
    every y in second.marks { clash(x, y) is none and clash(y, x) is none }
  }

  prove every mark: Mark { marks.has(mark) == is_in_blend(mark, first, second, found) }
  prove not found.uses_up.has(:creaky)
  Phone {
    ..second,
    articulation: :consonant(found.consonant),
    marks,
    unknown: first.unknown + second.unknown,
  }
}

fn is_in_blend(mark: Mark, first: Phone, second: Phone, found: Blend) -> Bool {
  (carries_over(mark, first, found) and not found.uses_up.has(mark))
    or carries_over(mark, second, found)
    or found.implies == mark
}

// In [n̤͡t] the blend is voiceless, so it can't be breathy-voiced as its n is.
fn carries_over(mark: Mark, letter: Phone, found: Blend) -> Bool {
  letter.marks.has(mark)
    and (mark is not :breathy | :creaky | :ejective
      or letter.consonant()?.voicing == found.consonant.voicing)
}

pub fn make_affricate_or_double(first: Phone, second: Phone) -> Bool {
  (some(a), some(b)) = (first.consonant(), second.consonant()) else return false
  not have_clashing_marks(first, second)
    and (affricate(a, b) else double_articulation(a, b)) is not none
}

pub spec fn differs_in_voicing_at_most(a: Phone, b: Phone) -> Bool {
  a.consonant() is some(x)
    and b.consonant() is some(y)
    and x.place == y.place
    and x.second_place == y.second_place
    and x.manner == y.manner
}

// Voicing both letters of an affricate or a double articulation alike changes nothing else about
// it.
pub proof fn voicing_keeps_the_blend(first: Phone, second: Phone, a: Phone, b: Phone) {
  require make_affricate_or_double(first, second)
  require differs_in_voicing_at_most(a, first) and differs_in_voicing_at_most(b, second)
  require a.consonant()?.voicing == b.consonant()?.voicing
  claim if blend(first, second) returns plain and blend(a, b) returns marked {
    have_clashing_marks(a, b)
      or (marked is some(whole)
        and plain is some(before)
        and differs_in_voicing_at_most(whole, before)
        and whole.consonant()?.voicing == b.consonant()?.voicing
        and every mark in b.marks { whole.marks.has(mark) })
  }
}

pub fn have_clashing_marks(first: Phone, second: Phone) -> Bool {
  first.marks.any(a => second.marks.any(b => clash(a, b) is not none))
}

// Whether two tied phones contradict each other, as in [tʰ͡sʼ]. A vowel may differ from what follows
// it, and nothing is known of a letter that isn't in the IPA.
pub fn is_contradictory_tie(first: Phone, second: Phone) -> Bool {
  first.consonant() is not none
    and second.articulation is not none
    and have_clashing_marks(first, second)
}

// In [t͡ʃ] the t is only a rough guide to the place, so the fricative decides. But [s] has no
// letter for each place, so in [t̪͡s] the plosive does.
fn affricate(stop: Consonant, release: Consonant) -> Blend? {
  if stop.manner != :plosive or stop.voicing != release.voicing { return none }
  if stop.second_place is not none or not are_near(stop.place, release.place) { return none }
  manner: Manner = match release.manner {
    :fricative => :affricate
    :lateral_fricative => :lateral_affricate
    else => return none
  }

  place = if release.place == :alveolar { stop.place } else { release.place }
  uses_up: List<Mark> = if place == stop.place { [] } else { [:advanced, :retracted] }
  Blend { consonant: Consonant { ..release, place, manner }, uses_up }
}

fn double_articulation(a: Consonant, b: Consonant) -> Blend? {
  if a.manner != b.manner or a.voicing != b.voicing or a.place == b.place { return none }
  if a.second_place is not none or b.second_place is not none { return none }
  (front, back) = if Int(a.place) < Int(b.place) { (a.place, b.place) } else { (b.place, a.place) }
  Blend { consonant: Consonant { ..a, place: front, second_place: back } }
}

// Every click has a second closure at the back, whose letter shows the voicing, as in [ɡ͡ǃ].
fn click(rear: Consonant, front: Consonant) -> Blend? {
  if front.manner is not :click | :lateral_click or rear.place != :velar { return none }
  consonant = Consonant { ..front, voicing: rear.voicing }
  match rear.manner {
    :plosive => Blend { consonant }
    :nasal => Blend { consonant, implies: :nasalized }
    else => none
  }
}

fn prenasalized(nasal: Consonant, next: Consonant) -> Blend? {
  if nasal.manner != :nasal or not next.manner.is_obstruent() { return none }
  if not nasal.places().any(place => are_near(place, next.place)) { return none }
  Blend { consonant: next, implies: :prenasalized }
}

// Whether one part of the mouth can slide from one of the places to the other.
table are_near(a: Place, b: Place) -> Bool {
  :bilabial or :labiodental | :bilabial or :labiodental  => true
  :dental or :alveolar      | :dental or :alveolar or :postalveolar or :retroflex or :alveolopalatal => true
  :retroflex                | :alveolar or :postalveolar => true
  :palatal                  | :alveolopalatal            => true
  :velar or :uvular         | :velar or :uvular          => true
  :epiglottal               | :pharyngeal                => true
  _                         | _                          => a == b
}
