// Finds the pairs that would be the same with my extra marks set aside.
import ../ipa/transcription { Sound }
import ./extra_marks { details_of, extra_marks }
import ./likeness { Profile, is_same, profile_of }
import ./line_up { Costs }
import ./optional_marks { Marks, marks_of, waived }

// Against a broad reference those pairs cost nothing, and the rest cost what they did.
pub fn broad_costs(take costs: Costs, reference: [Sound], mine: [Sound]) -> Costs {
  var theirs = reference.map(sound => Readings { sound })
  marks = reference.map(marks_of)
  for j, sound in mine {
    details = details_of(sound)
    var ours = Readings { sound }
    for i, own in marks {
      if costs.pairs[i][j] == 0 { continue }
      extra = extra_marks(own, details)
      if extra.is_empty() { continue }
      ours.add(extra)
      below = ours.known[extra]
      left_off = waived(own, below.marks)
      theirs[i].add(left_off)
      if is_same(theirs[i].known[left_off].profile, below.profile) { costs.pairs[i][j] = 0 }
    }
  }

  costs
}

data Reading { profile: Profile, marks: Marks }

fn reading_of(sound: Sound) -> Reading {
  Reading { profile: profile_of(sound), marks: marks_of(sound) }
}

// A sound is described once for each choice of marks that has to be left off it.
type Readings { sound: Sound, known: Map<List<Size>, Reading> = Map() }

fn Readings.add(edit self, positions: List<Size>) {
  if not @known.has(positions) { @known[positions] = reading_of(@sound.without(positions)) }
}
