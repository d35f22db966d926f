// Finds the pairs that would be the same with my extra marks set aside.
import ../ipa/transcription { Sound }
import ./extra_marks { MyMarks, broadened, extra_marks, my_marks_of }
import ./likeness { Profile, is_same, profile_of }
import ./line_up { Costs }
import ./optional_marks { read_against, waived }
import ./variants { Variants }

// Whether the two would be the same with my extra marks set aside. This is the plain rule,
// which the rest of the file is proved to follow.
pub fn matches_broadly(reference: Sound, mine: Sound) -> Bool {
  plainer = broadened(reference, mine)
  is_same(profile_of(read_against(reference, plainer)), profile_of(plainer))
}

// Against a broad reference those pairs cost nothing, and the rest cost what they did.
pub fn broad_costs(strict: Costs, reference: [Sound], mine: [Sound]) -> Costs {
  require strict.alone.size == reference.size and strict.mine_count == mine.size
  claim result.alone == strict.alone and result.mine_count == mine.size
  claim every i, sound in reference { is_broad_row(result.pairs[i], strict.pairs[i], sound, mine) }

  var prepared = List<PreparedSound>(), pairs = List<List<Int>>()
  for j, sound in mine {
    invariant are_made_from(prepared, mine[..j])

    prepared.push(prepare(sound))
  }

  for i, sound in reference {
    invariant are_made_from(prepared, mine) and pairs.size == i

    pairs.push(broad_row(strict.pairs[i], sound, edit prepared, mine))
  }

  Costs { pairs, alone: strict.alone, mine_count: mine.size }
}

spec fn is_broad_row(row: [Int], strict: [Int], reference: Sound, mine: [Sound]) -> Bool {
  row.size == mine.size and every j, cost in row {
    (cost == 0 or cost == strict[j])
      and if matches_broadly(reference, mine[j]) returns is_match {
        cost == if is_match { 0 } else { strict[j] }
      }
  }
}

spec fn are_made_from(prepared: [PreparedSound], mine: [Sound]) -> Bool {
  prepared.size == mine.size and every j, it in prepared { it.variants.sound == mine[j] }
}

fn broad_row(
  strict: [Int],
  reference: Sound,
  edit prepared: [PreparedSound],
  mine: [Sound],
) -> List<Int> {
  proved require are_made_from(prepared, mine) and strict.size == mine.size
  claim are_made_from(prepared, mine) and is_broad_row(result, strict, reference, mine)

  var variants = Variants(reference), row = List<Int>()
  for j, cost in strict {
    invariant is_broad_row(row, strict, reference, mine[..j])

    row.push(if prepared[j].matches(edit variants) { 0 } else { cost })
  }

  row
}

// A sound of mine, ready to be tried against each of the reference's. `bare` is what's left with
// every mark set aside that can be.
type PreparedSound { variants: Variants, marks: MyMarks, bare: Profile }
  claim @marks == my_marks_of(@variants.sound)
  claim @bare == profile_of(@variants.sound.without(@marks.removable_positions()))

fn prepare(mine: Sound) -> PreparedSound {
  marks = my_marks_of(mine)
  var variants = Variants(mine)
  bare = variants.without(marks.removable_positions()).profile
  PreparedSound { variants, marks, bare }
}

fn PreparedSound.matches(edit self, edit reference: Variants) -> Bool {
  claim reference.sound == old reference.sound and @variants.sound == old @variants.sound
  claim if matches_broadly(reference.sound, @variants.sound) returns wanted { result == wanted }

  // Most sounds of a broad reference have no marks, and then all of mine are extra.
  if reference.whole.marks.all.is_empty() { return is_same(reference.whole.profile, @bare) }
  plainer = @variants.without(extra_marks(reference.whole.marks, @marks))
  left_off = waived(reference.whole.marks, plainer.marks)
  is_same(reference.without(left_off).profile, plainer.profile)
}
