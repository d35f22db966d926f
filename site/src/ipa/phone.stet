// Works out what a letter stands for once its marks are applied.
import ./articulation { Articulation, Consonant, Manner, Place, Rounding, Voicing, Vowel }
import ./marks { Mark }
import ./parts { Part }

pub data Phone {
  letter: Char,
  // This is none if the letter isn't in the IPA.
  articulation: Articulation?,
  // The marks that the articulation doesn't already account for, in the order of their table.
  marks: List<Mark>,
  unknown: List<Char>,
}

pub fn phone_of(part: Part) -> Phone {
  claim result.unknown == part.unknown.map(character => character.typed)

  usable = part.usable_marks()
  var articulation = part.articulation(), marks = List<Mark>()
  for mark in Mark.all {
    if not usable.has(mark) or (mark == :long and usable.has(:overlong)) { continue }
    if articulation is some(before) and changed_by(before, mark) is some(after) {
      articulation = after
      if mark is not :breathy | :creaky { continue }
    }

    marks.push(mark)
  }

  Phone { letter: part.letter, articulation, marks, unknown: part.unknown.map(it => it.typed) }
}

// Returns none if the mark only adds a detail, and leaves the sound where it was on the chart.
fn changed_by(articulation: Articulation, mark: Mark) -> Articulation? {
  match articulation {
    :vowel(vowel) => :vowel(Vowel { ..vowel, voicing: try voicing_from(mark) })
    :consonant(consonant) => :consonant(try consonant_changed_by(consonant, mark))
  }
}

fn consonant_changed_by(consonant: Consonant, mark: Mark) -> Consonant? {
  if voicing_from(mark) is some(voicing) { return Consonant { ..consonant, voicing } }
  if place_from(mark, consonant.place) is some(place) { return Consonant { ..consonant, place } }
  Consonant { ..consonant, manner: try manner_from(mark, consonant.manner) }
}

pub table voicing_from(mark: Mark) -> Voicing? {
  :voiceless                     => :voiceless
  :voiced or :breathy or :creaky => :voiced
  else                           => none
}

pub table place_from(mark: Mark, place: Place) -> Place? {
  :dental       | :bilabial or :labiodental             => :labiodental
  :dental       | :dental or :alveolar or :postalveolar => :dental
  :linguolabial | :bilabial or :dental or :alveolar     => :linguolabial
  _             | _                                     => none
}

table manner_from(mark: Mark, manner: Manner) -> Manner? {
  :raised  | :approximant         => :fricative
  :raised  | :lateral_approximant => :lateral_fricative
  :lowered | :fricative           => :approximant
  :lowered | :lateral_fricative   => :lateral_approximant
  _        | _                    => none
}

pub fn Phone.consonant(self) -> Consonant? {
  if @articulation is some(:consonant(consonant)) { consonant } else { none }
}

pub fn Phone.vowel(self) -> Vowel? {
  if @articulation is some(:vowel(vowel)) { vowel } else { none }
}

pub fn Phone.has_rounded_lips(self) -> Bool {
  @marks.has(:labialized) or @vowel()?.rounding == Rounding.rounded or @letter is 'w' | 'ʍ' | 'ɥ'
}

pub fn Phone.is_nasal(self) -> Bool {
  @marks.has(:nasalized) or @consonant()?.manner == Manner.nasal
}
