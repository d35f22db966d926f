import ../ipa/helpers { has_contradiction_in, only_sound }
import ../ipa/samples { Sample, SampleLetter, spell }
import ./columns { columns_of }

test "a sound matches its own bare letters just when it has no contradiction and no unknown mark" (
  sample: Sample,
) {
  letters = spell(sample.map(letter => SampleLetter { ..letter, marks: [] }))
  is_flagged = has_contradiction_in(spell(sample))
  expect columns_of(letters, spell(sample), true).all(it => it.verdict is :same | :narrower)
    == (not is_flagged and unknown_marks_in(spell(sample)).is_empty())
}

// Marks that the page doesn't know: below, attached, above, raised and invisible.
const unknown_marks = ["\u{348}", "\u{323}", "\u{327}", "\u{328}", "\u{307}", "ʳ", "\u{200B}"]

fn unknown_marks_in(text: Str) -> List<Char> {
  only_sound(text).phones.flat_map(phone => phone.unknown)
}

// The reference has my letters, and some of my marks, so that the two often come near to matching.
test "a sound of mine never matches one that lacks any of its unknown marks" (
  sample: Sample,
  kept: u8,
) {
  plainer = spell(sample.map(letter => SampleLetter {
    ..letter,
    marks: letter.marks[..min(Int(kept) % 4, letter.marks.size)],
  }))

  mark = each(unknown_marks)
  endings: List<Text> = ["", mark, "({mark})", "{mark}{mark}", "{mark}ʲ", "\u{349}"]
  for reference in endings.map(ending => plainer + ending) {
    for mine in endings.map(ending => spell(sample) + ending) {
      (in_reference, in_mine) = (unknown_marks_in(reference), unknown_marks_in(mine))
      if in_mine.all(own => in_reference.count(it => it == own) >= in_mine.count(it => it == own)) {
        continue
      }

      for is_broad in [false, true] {
        expect columns_of(reference, mine, is_broad).all(it => it.verdict is not :same | :narrower)
      }
    }
  }
}
