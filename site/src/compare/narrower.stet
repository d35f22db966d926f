// Finds the pairs that would be the same with my extra marks set aside.
import ../ipa/transcription { Sound }
import ./extra_marks { Details, details_of, extra_marks }
import ./likeness { Profile, is_same, profile_of }
import ./line_up { Costs }
import ./optional_marks { Marks, marks_of, waived }

// Against a broad reference those pairs cost nothing, and the rest cost what they did.
pub fn broad_costs(take costs: Costs, reference: [Sound], mine: [Sound]) -> Costs {
  var ours = mine.map(sound => Readings { sound })
  details = mine.map(details_of)
  bare = List.filled_by(mine.size, j => profile_of(mine[j].without(details[j].positions())))
  for i, sound in reference {
    (marks, profile) = (marks_of(sound), profile_of(sound))
    var theirs = Readings { sound }
    for j in 0..mine.size {
      // Most sounds of a broad reference have no marks, and then all of mine are extra.
      matches = if marks.all.is_empty() {
        is_same(profile, bare[j])
      } else {
        match_broadly(edit theirs, marks, edit ours[j], details[j])
      }

      if matches { costs.pairs[i][j] = 0 }
    }
  }

  costs
}

fn match_broadly(
  edit theirs: Readings,
  marks: Marks,
  edit ours: Readings,
  details: Details,
) -> Bool {
  extra = extra_marks(marks, details)
  ours.add(extra)
  below = ours.known[extra]
  left_off = waived(marks, below.marks)
  theirs.add(left_off)
  is_same(theirs.known[left_off].profile, below.profile)
}

data Reading { profile: Profile, marks: Marks }

fn reading_of(sound: Sound) -> Reading {
  Reading { profile: profile_of(sound), marks: marks_of(sound) }
}

// A sound is described once for each choice of marks that has to be left off it.
type Readings { sound: Sound, known: Map<List<Size>, Reading> = Map() }

fn Readings.add(edit self, positions: List<Size>) {
  if not @known.has(positions) { @known[positions] = reading_of(@sound.without(positions)) }
}
