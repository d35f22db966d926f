import unicode
import ../ipa/helpers { has_contradiction_in, only_sound }
import ../ipa/samples { Sample, spell }

fn kept(reference: Str, mine: Str) -> Text {
  unicode.nfc(broadened(only_sound(reference), only_sound(mine)).spelling())
}

test "the marks that the reference doesn't have are set aside, unless they're unknown" {
  expect kept("t", "t̠ʷʰ") == "t" and kept("tʰ", "tʷʰ") == "tʰ" and kept("p", "kʰ") == "k"
  expect kept("t(ʰ)", "tʷʰ") == "tʰ" and kept("i", "i(ː)") == "i()" and kept("i", "i:") == "i"
  expect kept("t", "t͈") == "t͈" and kept("t͈", "t͈ʰ") == "t͈" and kept("a", "á") == "a"
  expect kept("d", "ⁿd") == "d" and kept("tʰ", "ʰtʰ") == "tʰ" and kept("t", "d̥ʰ") == "d"
}

test "a mark that's built into a letter is set aside too, but a letter never is" {
  expect kept("l", "ɫ") == "l" and kept("ə", "ɚː") == "ə" and kept("ɜː", "ɝː") == "ɜː"
  expect kept("l", "ł") == "l" and kept("t͡s", "ᵵ͡ᵴ") == "t͡s"
  expect kept("ɚ", "ə˞ː") == "ə˞" and kept("l̴", "ɫ̩") == "ɫ" and kept("n͡d", "ⁿdʷ") == "ⁿd"
  expect kept("c", "çʰ") == "ç" and kept("ç", "ç\u{327}") == "ç\u{327}"
  expect kept("d", "n͡dʷ") == "n͡d"
}

test "a diphthong's marks go vowel by vowel, and an affricate's may be on either letter" {
  expect kept("ã͡i", "ã͡ĩ") == "ã͡i" and kept("ã͡i", "a͡ĩ") == "a͡i" and kept("a͡ə", "a͡ɚ") == "a͡ə"
  expect kept("d̥͡ʒ", "ʤ̊ʷ") == "ʤ̊" and kept("t͡ʃ̪", "t̪͡ʃ̪ʰ") == "t̪͡ʃ̪"
}

test "a repeated mark is extra once the reference's have run out" {
  expect kept("iː", "iːː") == "iː" and kept("i", "iːː") == "i" and kept("iː(ː)", "ĩːː") == "iːː"
}

test "contradictory marks stay, and the others beside them don't" {
  expect kept("i", "ĭː") == "ĭː" and kept("iː", "ḭ̆ː") == "ĭː" and kept("b", "bʷʼ") == "bʼ"
  expect kept("t͡s", "t̬͡sʼ") == "t̬͡sʼ" and kept("t͡s", "tʰ͡sʷʼ") == "tʰ͡sʼ"

  // The page flags neither of these as a contradiction.
  expect kept("a͡i", "aː͡ĭ") == "a͡i" and kept("d͡ʒ", "d̬͡ʒ̊") == "d͡ʒ"
}

test "setting marks aside never hides a contradiction" (reference: Sample, mine: Sample) {
  if has_contradiction_in(spell(mine)) {
    expect has_contradiction_in(kept(spell(reference), spell(mine)))
  }
}

test "a sound has no extra marks against itself" (sample: Sample) {
  expect kept(spell(sample), spell(sample)) == unicode.nfc(spell(sample))
}
