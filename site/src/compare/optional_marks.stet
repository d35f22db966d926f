// An optional mark in the reference counts only against a sound that has that mark too.
import ../ipa/transcription { Sound }
import ./sound_marks { SoundMarks, goes_by_letter, marks_of, times_in }

// Gives the positions of the reference's optional marks that mine doesn't have.
pub fn waived(reference: SoundMarks, mine: SoundMarks) -> List<Size> {
  claim if reference == mine or reference.all.is_empty() { result.is_empty() }

  by_letter = goes_by_letter(reference, mine)
  var positions = List<Size>()
  for index, placed in reference.all {
    invariant if reference == mine { positions.is_empty() }

    if not placed.is_optional { continue }
    at = placed.at else panic("an optional mark was typed")

    // The sign that [iː] has is the one that [iː(ː)] needs anyway.
    needed = times_in(reference.all[..index + 1], placed, by_letter)
    prove reference.all == reference.all[..index + 1] + reference.all[index + 1..]
    if times_in(mine.all, placed, by_letter) < needed { positions.push(at) }
  }

  positions
}

// The reference's sound, with just those of its optional marks that count against mine.
pub fn read_against(reference: Sound, mine: Sound) -> Sound {
  reference.without(waived(marks_of(reference), marks_of(mine)))
}
