import ../ipa/helpers { only_sound }
import ../ipa/samples { Sample, spell }

fn cost(reference: Str, mine: Str) -> Int {
  cost_between(profile_of(only_sound(reference)), profile_of(only_sound(mine)))
}

fn told(reference: Str, mine: Str) -> List<Text> {
  found = differences_between(only_sound(reference), only_sound(mine))
  found.map(it => "{it.label}: {it.from} > {it.to}")
}

test "sounds that are described alike are the same, however they're spelled" {
  for (reference, mine) in [
    ("t͡ʃ", "ʧ"),
    ("iː", "i:"),
    ("\u{E3}", "a\u{303}"),
    ("ɡ", "g"),
    ("ɚ", "ə˞"),
    ("d̥", "t"),
    ("t̪͡ʃ", "t͡ʃ"),
    ("iː", "i(ː)"),
    ("ĭː", "iː\u{306}"),
    // Their lips differ, but their descriptions don't.
    ("w", "β̞͡ɰ"),
  ] {
    expect cost(reference, mine) == 0 and told(reference, mine).is_empty()
  }
}

test cost {
  "t", "tʰ" => 1
  "p", "z"  => 3
  "i", "u"  => 2
  "ɫ", "ʊ"  => 6
  "i", "ĭː" => 1
  "Q", "W"  => 1
  "Q", "a"  => 3
  "j͡a", "a" => 2
  "j͡a", "j" => 4
}

expect told("t", "tʰ") == ["Onset, release: plain > aspirated"]
expect told("t͈", "t") == ["Other: unknown ◌͈ > none"]
expect told("i", "ĭː") == ["Contradictory marks: none > long and extra-short"]
expect told("bʼ", "p") == ["Voicing: voiced > voiceless", "Contradictory marks: ejective > none"]
expect told("ĭː", "ĭˑ") == ["Contradictory marks: long and extra-short > half-long and extra-short"]
expect told("Q", "W") == ["Description: unknown letter Q > unknown letter W"]

expect told("Qː", "W")
  == ["Length: long > normal", "Description: long unknown letter Q > unknown letter W"]

test "a difference that no feature shows is told by the descriptions" {
  expect told("a͡a", "a")[0].starts_with("Description: diphthong from open front")
  [invisible] = told("k\u{200B}", "k\u{200C}") else panic("this needs one difference")
  expect invisible.contains("U+200B") and invisible.contains("U+200C")
}

test "something is said of two sounds just when they differ" (first: Sample, second: Sample) {
  (reference, mine) = (spell(first), spell(second))
  expect told(reference, mine).is_empty() == (cost(reference, mine) == 0)
  expect cost(reference, mine) == cost(mine, reference) and cost(mine, mine) == 0
  expect cost(reference + "\u{349}", reference) > 0
}
