import ./articulation { Backness, Height, Manner, Place }
import ./letters { letters }
import ./marks { Mark }
import ./samples { Sample, spell }
import ./transcription { transcribe }

fn changes(text: Str) -> List<Text> {
  [first, second] = transcribe(text).sounds else panic("this needs two sounds")
  changes_between(first, second).map(change => "{change.feature.name}: {change.from} > {change.to}")
}

expect changes("pp").is_empty()
expect changes("pb") == ["voicing: voiceless > voiced"]
expect changes("nˈd") == ["manner: nasal > plosive", "nasality: nasal > oral"]
expect changes("iu") == ["place: front > back", "lips: unrounded > rounded"]
expect changes("ãn") == ["place: front > alveolar", "manner: vowel > nasal"]

expect changes("kʷu")
  == ["voicing: voiceless > voiced", "place: velar > back", "manner: plosive > vowel"]

expect changes("t̪ʰtʼː") == [
  "place: dental > alveolar",
  "airstream: lungs > ejective",
  "release: aspirated > plain",
  "length: normal > long",
]

expect changes("a͡ia") == ["height: open to close > open"]
expect changes("k͈k") == ["other: unknown ◌͈ > none"]
expect changes("Q̥ʼd") == ["voicing: voiceless > voiced", "airstream: ejective > lungs"]
expect changes("Qd").is_empty()
expect changes("ɚə˞").is_empty()

test "any two different letters differ in some feature" {
  sounds = transcribe(letters.map(letter => "{letter.symbol}").join("")).sounds
  for i, first in sounds {
    for second in sounds[..i] { expect not changes_between(first, second).is_empty() }
  }
}

test "any mark that changes a sound's name shows as a change of feature" {
  for letter in ["t", "z", "i", "u"] {
    for mark in Mark.all {
      spelling = mark.spellings.first_chars(1)
      marked = if mark.goes_before() { "{spelling}{letter}" } else { "{letter}{spelling}" }
      [plain, changed] = transcribe("{letter} {marked}").sounds else panic("this needs two sounds")
      expect changes_between(plain, changed).is_empty() == (plain.name() == changed.name())
    }
  }
}

// The words of a value that a name needn't have, since they say that nothing is marked or follow
// from the rest.
table unspoken(feature: Feature) -> Str {
  :voicing   => "voiced"
  :lips      => "rounded unrounded"
  :nasality  => "nasal oral"
  :airstream => "lungs"
  :release   => "plain"
  :length    => "normal"
  :tone      => "unmarked"
  :other     => "none ◌͈ ◌̧"
  else       => ""
}

fn words_in(text: Str) -> List<Text> { text.replace(",", "").words().list().map(word => "{word}") }

test "a change is in the words of the two sounds' names" (first: Sample, second: Sample) {
  [a, b] = transcribe("{spell(first)} {spell(second)}").sounds else panic("this needs two sounds")
  for change in changes_between(a, b) {
    for (sound, value) in [(a, change.from), (b, change.to)] {
      allowed = words_in("{sound.name()} to {unspoken(change.feature)}")
      expect words_in(value).filter(word => not allowed.has(word)).is_empty()
    }
  }
}

// The claims take the wording as it is, so two things with one name would hide a change.
test "no two marks, places, manners, heights or backnesses have the same label" {
  lists = [
    Mark.all.map(it => "{it.label}"),
    Place.all.map(it => "{it.label}") + Backness.all.map(it => "{it.label}"),
    Manner.all.map(it => "{it.label}"),
    Height.all.map(it => "{it.label}"),
  ]
  for names in lists { expect Set.of(names).size == names.size }
}

test "each mark is listed under its own feature" {
  for (text, wanted) in [
    ("ss̬", "voicing: voiceless > voiced"),
    ("bb̤", "voicing: voiced > breathy-voiced"),
    ("tt̠", "place: alveolar > retracted alveolar"),
    ("rr̝", "manner: trill > raised trill"),
    ("ee̞", "height: close-mid > lowered close-mid"),
    ("eë", "place: front > centralized front"),
    ("kkʷ", "lips: unrounded > rounded"),
    ("oo̜", "lips: rounded > rounded, less rounded"),
    ("aã", "nasality: oral > nasal"),
    ("aá", "tone: unmarked > high tone"),
    ("ttʲ", "other: none > palatalized"),
  ] {
    expect changes(text) == [wanted]
  }
}
