// Finds the marks of mine that are set aside against a broad reference.
import ../ipa/conflicts { clash }
import ../ipa/phone { Phone }
import ../ipa/ties { is_contradictory_tie }
import ../ipa/transcription { Sound }
import ./sound_marks { PlacedMark, SoundMarks, goes_by_letter, marks_of, times_in }

// A mark that may be set aside. `nth` counts its repeats on its letter, from 1.
data RemovableMark { placed: PlacedMark, at: Size, nth: Size } where nth >= 1

// My sound's marks, and those of them that may be set aside. They're worked out once, and used
// against hundreds of the reference's sounds.
pub type MyMarks { all: SoundMarks, removable: List<RemovableMark> }

pub fn MyMarks.removable_positions(self) -> List<Size> { @removable.map(it => it.at) }

// Whether there's a known mark at the position that suits its letter, and clashes with none of that
// letter's.
spec fn has_harmless_mark(sound: Sound, at: Size) -> Bool {
  any segment in sound.segments {
    any part in segment.parts {
      part.markings.any(it => it.source.at == at and part.can_use(it.mark))
    }
  }
}

pub fn my_marks_of(sound: Sound) -> MyMarks {
  claim every at in result.removable_positions() { has_harmless_mark(sound, at) }

  (marks, positions) = (marks_of(sound), harmless_positions(sound))
  removable = marks.all.filter_map(placed => {
    at = try placed.at
    if not positions.has(at) { return none }
    so_far = marks.all.filter(other => other.at is some(other_at) and other_at <= at)
    RemovableMark { placed, at, nth: times_in(so_far, placed, true) }
  })

  MyMarks { all: marks, removable }
}

// Gives the position of each known mark that isn't contradictory. An unknown one may be more than a
// detail, as in Korean [t͈].
fn harmless_positions(sound: Sound) -> List<Size> {
  claim every at in result { has_harmless_mark(sound, at) }

  var positions = List<Size>()
  for index, segment in sound.segments {
    invariant every at in positions { has_harmless_mark(sound, at) }

    opposed = opposite_neighbors(sound.phones, index).flat_map(phone => phone.marks)
    for part in segment.parts {
      usable = part.usable_marks()
      coherent = part.markings.filter(
        it => usable.has(it.mark) and opposed.all(other => clash(it.mark, other) is none)
      )
      positions += coherent.map(it => it.source.at)
    }
  }

  positions
}

// The letters that this one contradicts across a tie bar, as in [tʰ͡sʼ].
fn opposite_neighbors(phones: [Phone], index: Size) -> List<Phone> {
  var found = List<Phone>()
  if index > 0 and is_contradictory_tie(phones[index - 1], phones[index]) {
    found.push(phones[index - 1])
  }

  if phones.get(index + 1) is some(next) and is_contradictory_tie(phones[index], next) {
    found.push(next)
  }

  found
}

// Gives the positions of my removable marks that the reference doesn't have.
pub fn extra_marks(reference: SoundMarks, mine: MyMarks) -> List<Size> {
  claim every at in result { mine.removable_positions().has(at) }
  claim if reference.all.is_empty() { result == mine.removable_positions() }

  by_letter = goes_by_letter(reference, mine.all)
  mine.removable.filter_map(it => if times_in(reference.all, it.placed, by_letter) < it.nth {
    it.at
  } else {
    none
  })
}

// My sound, with its extra marks set aside.
pub fn broadened(reference: Sound, mine: Sound) -> Sound {
  mine.without(extra_marks(marks_of(reference), my_marks_of(mine)))
}
