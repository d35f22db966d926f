// Finds the pairs that would be the same with my extra marks set aside.
import ../ipa/transcription { Sound }
import ./extra_marks { MyMarks, broadened, extra_marks, my_marks_of }
import ./likeness { Profile, is_same, profile_of }
import ./line_up { Costs }
import ./optional_marks { read_against, waived }
import ./sound_marks { SoundMarks, marks_of }

// Whether the two would be the same with my extra marks set aside. This is the plain rule,
// which the rest of the file is proved to follow.
pub fn matches_broadly(reference: Sound, mine: Sound) -> Bool {
  plainer = broadened(reference, mine)
  is_same(profile_of(read_against(reference, plainer)), profile_of(plainer))
}

// Against a broad reference those pairs cost nothing, and the rest cost what they did.
pub fn broad_costs(strict: Costs, reference: [Sound], mine: [Sound]) -> Costs {
  require strict.alone.size == reference.size and strict.mine_count == mine.size
  claim result.alone == strict.alone and result.mine_count == mine.size
  claim every i, above in reference { is_broad_row(result.pairs[i], strict.pairs[i], above, mine) }

  var ours = mine.map(narrow_of), pairs = List<List<Int>>()
  for i, sound in reference {
    invariant are_of(ours, mine) and pairs.size == i

    pairs.push(broad_row(strict.pairs[i], sound, edit ours, mine))
  }

  Costs { pairs, alone: strict.alone, mine_count: mine.size }
}

spec fn is_broad_row(row: [Int], strict: [Int], reference: Sound, mine: [Sound]) -> Bool {
  row.size == mine.size and every j, cost in row {
    (cost == 0 or cost == strict[j])
      and if matches_broadly(reference, mine[j]) returns is_match {
        cost == if is_match { 0 } else { strict[j] }
      }
  }
}

spec fn are_of(ours: [Narrow], mine: [Sound]) -> Bool {
  ours.size == mine.size and every j, it in ours { it.readings.sound == mine[j] }
}

fn broad_row(strict: [Int], sound: Sound, edit ours: [Narrow], mine: [Sound]) -> List<Int> {
  proved require are_of(ours, mine) and strict.size == mine.size
  claim are_of(ours, mine) and is_broad_row(result, strict, sound, mine)

  own = reading_of(sound)
  var theirs = Readings { sound }, row = List<Int>()
  for j, cost in strict {
    invariant is_broad_row(row, strict, sound, mine[..j])

    row.push(if ours[j].matches(own, edit theirs) { 0 } else { cost })
  }

  row
}

// A sound of mine. `bare` is what's left with every mark set aside that can be.
type Narrow { readings: Readings, details: MyMarks, bare: Profile }
  claim @details == my_marks_of(@readings.sound)
  claim @bare == profile_of(@readings.sound.without(@details.removable_positions()))

fn narrow_of(sound: Sound) -> Narrow {
  details = my_marks_of(sound)
  bare = profile_of(sound.without(details.removable_positions()))
  Narrow { readings: Readings { sound }, details, bare }
}

fn Narrow.matches(edit self, reference: Reading, edit theirs: Readings) -> Bool {
  proved require reference.profile == profile_of(theirs.sound)
  proved require reference.marks == marks_of(theirs.sound)
  claim theirs.sound == old theirs.sound and @readings.sound == old @readings.sound
  claim if matches_broadly(theirs.sound, @readings.sound) returns wanted { result == wanted }

  // Most sounds of a broad reference have no marks, and then all of mine are extra.
  if reference.marks.all.is_empty() { return is_same(reference.profile, @bare) }
  extra = extra_marks(reference.marks, @details)
  @readings.add(extra)
  plainer = @readings.known[extra]
  left_off = waived(reference.marks, plainer.marks)
  theirs.add(left_off)
  is_same(theirs.known[left_off].profile, plainer.profile)
}

data Reading { profile: Profile, marks: SoundMarks }

fn reading_of(sound: Sound) -> Reading {
  Reading { profile: profile_of(sound), marks: marks_of(sound) }
}

// A sound is described once for each choice of marks that has to be left off it.
type Readings { sound: Sound, known: Map<List<Size>, Reading> = Map() }
  claim every positions, reading in @known {
    reading.profile == profile_of(@sound.without(positions))
  }
  claim every positions, reading in @known { reading.marks == marks_of(@sound.without(positions)) }

fn Readings.add(edit self, positions: List<Size>) {
  claim @sound == old @sound and @known.has(positions)

  if not @known.has(positions) { @known[positions] = reading_of(@sound.without(positions)) }
}
