// Lists a sound's marks, so that they can be counted against another sound's.
import ../ipa/characters { Character }
import ../ipa/marks { Mark }
import ../ipa/parts { Part, cedilla }
import ../ipa/transcription { Sound }

pub type AnyMark = known(Mark) | unknown(Char)

// `letter` counts from the start of the sound. A mark that's only implied has no position.
pub data PlacedMark { mark: AnyMark, letter: Size, at: Size? = none, is_optional: Bool = false }

// The optional ones come last.
pub type SoundMarks { pub readonly all: List<PlacedMark>, letter_count: Size, is_one_phone: Bool }

pub fn marks_of(sound: Sound) -> SoundMarks {
  parts = sound.segments.flat_map(segment => segment.parts)

  // A blend may imply a mark, as in [n͡d]. Asking Part.marks here would slow a long comparison.
  written = parts.flat_map(part => part.shared + part.markings.map(it => it.mark))
  implied = sound.phones.flat_map(phone => phone.marks).filter(mark => not written.has(mark))
  var all = implied.map(mark => PlacedMark { mark: :known(mark), letter: 0 })
  for (source, mark) in parts.flat_map(part => typed_on(part, sound)) {
    // A voicing mark may have been moved to another part, so this goes by where it was typed.
    letter = parts.find_last_where(part => part.at <= source.at) else 0
    all.push(PlacedMark { mark, letter, at: source.at, is_optional: source.is_optional })
  }

  all.sort_by(placed => placed.is_optional)
  SoundMarks { all, letter_count: parts.size, is_one_phone: sound.phones.size == 1 }
}

fn typed_on(part: Part, sound: Sound) -> List<(Character, AnyMark)> {
  var unknown = copy part.unknown
  if part.letter == 'ç' {
    unknown += sound.piece.characters.filter(it => it.at > part.at and it.meant == cedilla)[..1]
  }

  // An overlong sound has the length sign twice.
  known =
    part.markings.map(it => (it.source, if it.mark == :overlong { Mark.long } else { it.mark }))
  known.map(((source, mark)) => (source, AnyMark.known(mark)))
    + unknown.map(source => (source, AnyMark.unknown(source.meant)))
}

// Each vowel of a diphthong has marks of its own, but an affricate's may be on either letter.
pub fn goes_by_letter(reference: SoundMarks, mine: SoundMarks) -> Bool {
  not reference.is_one_phone and reference.letter_count == mine.letter_count
}

pub fn times_in(marks: [PlacedMark], sought: PlacedMark, by_letter: Bool) -> Size {
  marks.count(it => it.mark == sought.mark and (it.letter == sought.letter or not by_letter))
}
