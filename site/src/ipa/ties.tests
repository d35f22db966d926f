import ./review { review }
import ./steps { steps_of }
import ./transcription { Sound, transcribe }

fn only_sound(text: Str) -> Sound {
  [sound] = transcribe(text).sounds else panic("this needs one sound")
  sound
}

// The sound's name, and then whatever there is to check.
fn reading(text: Str) -> List<Text> {
  problems = review(transcribe(text)).map(problem => "{problem.severity.name}: {problem.title}")
  [only_sound(text).name()] + problems
}

test "one voicing mark counts for a whole affricate or double articulation" {
  for text in ["d͡ʒ̊", "d̥͡ʒ", "d̥͡ʒ̊"] { expect reading(text) == ["voiceless postalveolar affricate"] }
  expect reading("ʤ̊") == ["voiceless postalveolar affricate", "note: old ligature ʤ"]
  expect reading("t͡s̬") == ["voiced alveolar affricate"]
  expect reading("ɡ͡b̥") == ["voiceless labial-velar plosive"]
  expect reading("t̤͡ɬ") == ["breathy-voiced alveolar lateral affricate"]
  expect reading("k͡p̰") == ["creaky-voiced labial-velar plosive"]
  expect reading("n͡d͡ʒ̊") == ["prenasalized voiceless postalveolar affricate"]
}

test "the steps have the ring changing the voicing alone" {
  expect steps_of(only_sound("d͡ʒ̊")).map(step => step.name)[2..]
    == ["voiced postalveolar affricate", "voiceless postalveolar affricate"]
  expect steps_of(only_sound("d̥͡ʒ")).map(step => step.name) == [
    "voiced alveolar plosive",
    "voiceless alveolar plosive",
    "voiceless alveolar plosive",
    "voiceless postalveolar affricate",
  ]
}

test "letters that differ in voicing by themselves, or by marks on both, stay apart" {
  apart = "voiced alveolar plosive, tied to voiceless postalveolar fricative"
  expect reading("d͡ʃ") == [apart, "note: unusual tie in d͡ʃ"]
  expect reading("t̬͡ʒ̊") == [apart, "note: unusual tie in t̬͡ʒ̊"]
  expect reading("d̤͡ʒ̰")[1..] == ["contradiction: unusual tie in d̤͡ʒ̰"]
  expect reading("t̬͡ʒ̬̊")[0] == "voiced postalveolar affricate"
  expect reading("d̥͡ʒ̬̊")[0] == "voiceless alveolar plosive, tied to voiced postalveolar fricative"
}

test "a mark stays on its own letter in any other tie" {
  expect reading("d̥͡ʃ") == ["voiceless postalveolar affricate"]
  expect reading("ɡ͡z̥")[0] == "voiced velar plosive, tied to voiceless alveolar fricative"
  expect reading("n̥͡d") == ["prenasalized voiced alveolar plosive"]
  expect reading("a͡i̥")
    == ["diphthong from open front unrounded vowel to voiceless close front unrounded vowel"]
}

test "contradictory marks on one letter count for neither letter" {
  expect reading("d͡ʒ̬̊")
    == ["voiced postalveolar affricate", "contradiction: ʒ is marked both voiced and voiceless"]
  expect reading("tʼ͡s̬̊")[0] == "voiceless alveolar ejective affricate"
}
