// Works out what a letter stands for once its marks are applied.
import ./articulation { Articulation, Consonant, Manner, Place, Rounding, Voicing, Vowel }
import ./conflicts { clash }
import ./marks { Mark }
import ./parts { Part }

pub data Phone {
  letter: Char,
  // This is none if the letter isn't in the IPA.
  articulation: Articulation?,
  // The marks that the articulation doesn't already account for, in the order of their table.
  marks: List<Mark>,
  unknown: List<Char>,
}

// Whether it's free of marks that contradict each other, or its voicing.
pub spec fn Phone.is_coherent(self) -> Bool {
  (every a in @marks {
    every b in @marks { clash(a, b) is none }
  }) and if @articulation is some(articulation) { suit_voicing(@marks, articulation.voicing()) }
}

spec fn suit_voicing(marks: [Mark], voicing: Voicing) -> Bool {
  not marks.has(:voiceless) and not marks.has(:voiced) and match voicing {
    :voiceless => not marks.has(:breathy) and not marks.has(:creaky)
    :voiced => not marks.has(:ejective)
  }
}

pub fn phone_of(part: Part) -> Phone {
  claim result.letter == part.letter
  claim result.unknown == part.unknown.map(character => character.typed)

  // Only usable marks reach the description, and each of them does.
  claim every mark in result.marks { part.can_use(mark) }
  claim every mark: Mark {
    if part.can_use(mark) { result.shows(mark) }
  }

  claim is_moved_by_usable_marks(result.articulation, part)
  claim result.is_coherent()

  (usable, plain) = (part.usable_marks(), part.articulation())
  prove not (usable.has(:voiceless) and usable.has(:breathy))
  prove not (usable.has(:voiceless) and usable.has(:creaky))
  prove not (usable.has(:ejective) and usable.has(:voiced))
  prove not (usable.has(:ejective) and usable.has(:breathy))
  prove not (usable.has(:ejective) and usable.has(:creaky))
  Phone {
    letter: part.letter,
    articulation: plain.map(articulation => changed_by(articulation, usable)),
    marks: Mark.all.filter(mark => usable.has(mark) and is_named(mark, plain, usable)),
    unknown: part.unknown.map(it => it.typed),
  }
}

// Whether the sound is where its letter is on the chart, but for what the usable marks ask for.
pub spec fn is_moved_by_usable_marks(articulation: Articulation?, part: Part) -> Bool {
  match (part.articulation(), articulation) {
    (none, none) => true
    (some(:vowel(plain)), some(:vowel(marked))) => Vowel { ..marked, voicing: plain.voicing }
        == plain
      and may_have_voicing(part, plain.voicing, marked.voicing)
    (some(:consonant(plain)), some(:consonant(marked))) => may_have_voicing(
      part, plain.voicing, marked.voicing,
    )
      and marked.second_place == plain.second_place
      and (marked.place == plain.place or part.can_use(:dental) or part.can_use(:linguolabial))
      and (marked.manner == plain.manner or part.can_use(:raised) or part.can_use(:lowered))
    else => false
  }
}

spec fn may_have_voicing(part: Part, plain: Voicing, marked: Voicing) -> Bool {
  marked == plain or match marked {
    :voiceless => part.can_use(:voiceless)
    :voiced => part.can_use(:voiced) or part.can_use(:breathy) or part.can_use(:creaky)
  }
}

// A mark isn't named if it moves the sound on the chart, since the sound's new place says it all.
fn is_named(mark: Mark, letter: Articulation?, usable: [Mark]) -> Bool {
  match (mark, letter) {
    (:long, _) => not usable.has(:overlong)
    (:voiceless | :voiced, some(_)) => false
    (_, some(:consonant(plain))) =>
      place_from(mark, plain.place) is none and manner_from(mark, plain.manner) is none
    else => true
  }
}

fn changed_by(articulation: Articulation, marks: [Mark]) -> Articulation {
  voicing = voicing_with(marks, articulation.voicing())
  match articulation {
    :vowel(vowel) => :vowel(Vowel { ..vowel, voicing })
    :consonant(plain) => :consonant(Consonant {
      ..plain,
      voicing,
      place: place_with(marks, plain.place),
      manner: manner_with(marks, plain.manner),
    })
  }
}

fn voicing_with(marks: [Mark], plain: Voicing) -> Voicing {
  if marks.has(:voiceless) { return :voiceless }
  if marks.has(:voiced) or marks.has(:breathy) or marks.has(:creaky) { :voiced } else { plain }
}

fn place_with(marks: [Mark], plain: Place) -> Place {
  if marks.has(:dental) { return place_from(:dental, plain) else plain }
  if marks.has(:linguolabial) { place_from(:linguolabial, plain) else plain } else { plain }
}

fn manner_with(marks: [Mark], plain: Manner) -> Manner {
  if marks.has(:raised) { return manner_from(:raised, plain) else plain }
  if marks.has(:lowered) { manner_from(:lowered, plain) else plain } else { plain }
}

// Whether the description says what the mark says, by naming it or by where the sound is.
pub fn Phone.shows(self, mark: Mark) -> Bool {
  @marks.has(mark) or match (mark, @articulation) {
    (:long, _) => @marks.has(:overlong)
    (:voiceless, some(articulation)) => articulation.voicing() == :voiceless
    (:voiced, some(articulation)) => articulation.voicing() == :voiced
    (:dental, some(:consonant(it))) => it.is_made_at(:dental) or it.is_made_at(:labiodental)
    (:linguolabial, some(:consonant(it))) => it.is_made_at(:linguolabial)
    (:raised, some(:consonant(it))) =>
      it.manner is :fricative | :lateral_fricative | :affricate | :lateral_affricate
    (:lowered, some(:consonant(it))) => it.manner is :approximant | :lateral_approximant
    else => false
  }
}

pub table place_from(mark: Mark, place: Place) -> Place? {
  :dental       | :bilabial or :labiodental             => :labiodental
  :dental       | :dental or :alveolar or :postalveolar => :dental
  :linguolabial | :bilabial or :dental or :alveolar     => :linguolabial
  _             | _                                     => none
}

table manner_from(mark: Mark, manner: Manner) -> Manner? {
  :raised  | :approximant         => :fricative
  :raised  | :lateral_approximant => :lateral_fricative
  :lowered | :fricative           => :approximant
  :lowered | :lateral_fricative   => :lateral_approximant
  _        | _                    => none
}

pub fn Phone.consonant(self) -> Consonant? {
  if @articulation is some(:consonant(consonant)) { consonant } else { none }
}

pub fn Phone.vowel(self) -> Vowel? {
  if @articulation is some(:vowel(vowel)) { vowel } else { none }
}

pub fn Phone.has_rounded_lips(self) -> Bool {
  @marks.has(:labialized) or @vowel()?.rounding == Rounding.rounded or @letter is 'w' | 'ʍ' | 'ɥ'
}

pub fn Phone.is_nasal(self) -> Bool {
  @marks.has(:nasalized) or @consonant()?.manner == Manner.nasal
}
