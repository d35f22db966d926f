// Works out what tied letters stand for together.
import ./articulation { Consonant, Manner, Place }
import ./conflicts { clash }
import ./marks { Mark }
import ./phone { Phone }

// Letters that don't blend into one consonant, such as those of a diphthong, stay side by side.
pub fn blend_all(phones: [Phone]) -> List<Phone> {
  claim result.flat_map(phone => phone.unknown) == phones.flat_map(phone => phone.unknown)

  var current = phones.first() else return []
  var blended = List<Phone>()
  for next in phones[1..] {
    if blend(current, next) is some(both) {
      current = both
    } else {
      blended.push(replace(edit current, next))
    }
  }

  blended + [current]
}

// A blend has the marks of both its letters, and may imply one more or use some up.
data Blend { consonant: Consonant, implies: Mark? = none, uses_up: List<Mark> = [] }

fn blend(first: Phone, second: Phone) -> Phone? {
  claim if result is some(both) { both.unknown == first.unknown + second.unknown }

  if have_clashing_marks(first, second) { return none }
  (a, b) = (try first.consonant(), try second.consonant())
  found =
    try (affricate(a, b) else double_articulation(a, b) else click(a, b) else prenasalized(a, b))
  marks = Mark.all.filter(
    mark => (first.marks.has(mark) and not found.uses_up.has(mark))
      or second.marks.has(mark)
      or found.implies == mark
  )
  Phone {
    ..second,
    articulation: :consonant(found.consonant),
    marks,
    unknown: first.unknown + second.unknown,
  }
}

pub fn make_affricate_or_double(first: Phone, second: Phone) -> Bool {
  (some(a), some(b)) = (first.consonant(), second.consonant()) else return false
  not have_clashing_marks(first, second)
    and (affricate(a, b) else double_articulation(a, b)) is not none
}

pub fn have_clashing_marks(first: Phone, second: Phone) -> Bool {
  first.marks.any(a => second.marks.any(b => clash(a, b) is not none))
}

// In [t͡ʃ] the t is only a rough guide to the place, so the fricative decides. But [s] has no
// letter for each place, so in [t̪͡s] the plosive does.
fn affricate(stop: Consonant, release: Consonant) -> Blend? {
  if stop.manner != :plosive or stop.voicing != release.voicing { return none }
  if stop.second_place is not none or not are_near(stop.place, release.place) { return none }
  manner: Manner = match release.manner {
    :fricative => :affricate
    :lateral_fricative => :lateral_affricate
    else => return none
  }

  place = if release.place == :alveolar { stop.place } else { release.place }
  uses_up: List<Mark> = if place == stop.place { [] } else { [:advanced, :retracted] }
  Blend { consonant: Consonant { ..release, place, manner }, uses_up }
}

fn double_articulation(a: Consonant, b: Consonant) -> Blend? {
  if a.manner != b.manner or a.voicing != b.voicing or a.place == b.place { return none }
  if a.second_place is not none or b.second_place is not none { return none }
  (front, back) = if Int(a.place) < Int(b.place) { (a.place, b.place) } else { (b.place, a.place) }
  Blend { consonant: Consonant { ..a, place: front, second_place: back } }
}

// Every click has a second closure at the back, whose letter shows the voicing, as in [ɡ͡ǃ].
fn click(rear: Consonant, front: Consonant) -> Blend? {
  if front.manner is not :click | :lateral_click or rear.place != :velar { return none }
  consonant = Consonant { ..front, voicing: rear.voicing }
  match rear.manner {
    :plosive => Blend { consonant }
    :nasal => Blend { consonant, implies: :nasalized }
    else => none
  }
}

fn prenasalized(nasal: Consonant, next: Consonant) -> Blend? {
  if nasal.manner != :nasal or not next.manner.is_obstruent() { return none }
  if not nasal.places().any(place => are_near(place, next.place)) { return none }
  Blend { consonant: next, implies: :prenasalized }
}

// Whether one part of the mouth can slide from one of the places to the other.
table are_near(a: Place, b: Place) -> Bool {
  :bilabial or :labiodental | :bilabial or :labiodental  => true
  :dental or :alveolar      | :dental or :alveolar or :postalveolar or :retroflex or :alveolopalatal => true
  :retroflex                | :alveolar or :postalveolar => true
  :palatal                  | :alveolopalatal            => true
  :velar or :uvular         | :velar or :uvular          => true
  :epiglottal               | :pharyngeal                => true
  _                         | _                          => a == b
}
