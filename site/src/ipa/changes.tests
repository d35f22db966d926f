import ./letters { letters }
import ./marks { Mark }
import ./transcription { transcribe }

fn changes(text: Str) -> List<Text> {
  [first, second] = transcribe(text).sounds else panic("this needs two sounds")
  changes_between(first, second).map(change => "{change.feature.name}: {change.from} > {change.to}")
}

expect changes("pp").is_empty()
expect changes("pb") == ["voicing: voiceless > voiced"]
expect changes("nˈd") == ["manner: nasal > plosive", "nasality: nasal > oral"]
expect changes("iu") == ["place: front > back", "lips: unrounded > rounded"]
expect changes("ãn") == ["place: front > alveolar", "manner: vowel > nasal"]

expect changes("kʷu")
  == ["voicing: voiceless > voiced", "place: velar > back", "manner: plosive > vowel"]

expect changes("t̪ʰtʼː") == [
  "place: dental > alveolar",
  "airstream: lungs > ejective",
  "release: aspirated > plain",
  "length: normal > long",
]

expect changes("a͡ia") == ["height: open to close > open"]
expect changes("k͈k") == ["other: unknown ◌͈ > none"]
expect changes("ɚə˞").is_empty()

test "any two different letters differ in some feature" {
  sounds = transcribe(letters.map(letter => "{letter.symbol}").join("")).sounds
  for i, first in sounds {
    for second in sounds[..i] { expect not changes_between(first, second).is_empty() }
  }
}

test "any mark that changes a sound's name shows as a change of feature" {
  for letter in ["t", "z", "i", "u"] {
    for mark in Mark.all {
      spelling = mark.spellings.first_chars(1)
      marked = if mark.goes_before() { "{spelling}{letter}" } else { "{letter}{spelling}" }
      [plain, changed] = transcribe("{letter} {marked}").sounds else panic("this needs two sounds")
      expect changes_between(plain, changed).is_empty() == (plain.name() == changed.name())
    }
  }
}
