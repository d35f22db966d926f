import ./ipa/review { review }
import ./ipa/transcription { transcribe }

test "only the examples that are meant to have problems have any" {
  flawed = examples.filter(example => not review(transcribe(example.text)).is_empty())
  expect flawed.map(example => example.label) == ["With mistakes", "Korean"]
}

expect examples.map(example => transcribe(example.text).sounds.size)
  == [7, 6, 8, 6, 6, 15, 5, 4, 5, 3]
