// An optional mark in the reference counts only against a sound that has that mark too.
import ../ipa/characters { Character }
import ../ipa/marks { Mark }
import ../ipa/parts { Part, cedilla }
import ../ipa/transcription { Sound }

pub type AnyMark = known(Mark) | unknown(Char)

// `letter` counts from the start of the sound. A mark that's only implied has no position.
pub data Placed { mark: AnyMark, letter: Size, at: Size? = none, is_optional: Bool = false }

// The optional ones come last.
pub type Marks { pub readonly all: List<Placed>, letter_count: Size, is_one_phone: Bool }

pub fn marks_of(sound: Sound) -> Marks {
  parts = sound.segments.flat_map(segment => segment.parts)

  // A blend may imply a mark, as in [n͡d].
  named = sound.phones.flat_map(phone => phone.marks)
  implied = named.filter(mark => parts.all(part => not part.marks().has(mark)))
  var all = implied.map(mark => Placed { mark: :known(mark), letter: 0 })
  for (source, mark) in parts.flat_map(part => typed_on(part, sound)) {
    // A voicing mark may have been moved to another part, so this goes by where it was typed.
    letter = parts.find_last_where(part => part.at <= source.at) else 0
    all.push(Placed { mark, letter, at: source.at, is_optional: source.is_optional })
  }

  all.sort_by(placed => placed.is_optional)
  Marks { all, letter_count: parts.size, is_one_phone: sound.phones.size == 1 }
}

fn typed_on(part: Part, sound: Sound) -> List<(Character, AnyMark)> {
  var unknown = copy part.unknown
  if part.letter == 'ç' {
    unknown += sound.piece.characters.filter(it => it.at > part.at and it.meant == cedilla)[..1]
  }

  // An overlong sound has the length sign twice.
  known =
    part.markings.map(it => (it.source, if it.mark == :overlong { Mark.long } else { it.mark }))
  known.map(((source, mark)) => (source, AnyMark.known(mark)))
    + unknown.map(source => (source, AnyMark.unknown(source.meant)))
}

// Gives the positions of the reference's optional marks that mine doesn't have.
pub fn waived(reference: Marks, mine: Marks) -> List<Size> {
  claim if reference == mine or reference.all.is_empty() { result.is_empty() }

  by_letter = goes_by_letter(reference, mine)
  var positions = List<Size>()
  for index, placed in reference.all {
    invariant if reference == mine { positions.is_empty() }

    if not placed.is_optional { continue }
    at = placed.at else panic("an optional mark was typed")

    // The sign that [iː] has is the one that [iː(ː)] needs anyway.
    needed = times_in(reference.all[..index + 1], placed, by_letter)
    prove reference.all == reference.all[..index + 1] + reference.all[index + 1..]
    if times_in(mine.all, placed, by_letter) < needed { positions.push(at) }
  }

  positions
}

// Each vowel of a diphthong has marks of its own, but an affricate's may be on either letter.
pub fn goes_by_letter(reference: Marks, mine: Marks) -> Bool {
  not reference.is_one_phone and reference.letter_count == mine.letter_count
}

pub fn times_in(marks: [Placed], sought: Placed, by_letter: Bool) -> Size {
  marks.count(it => it.mark == sought.mark and (it.letter == sought.letter or not by_letter))
}

// The reference's sound, with just those of its optional marks that count against mine.
pub fn read_against(reference: Sound, mine: Sound) -> Sound {
  reference.without(waived(marks_of(reference), marks_of(mine)))
}
