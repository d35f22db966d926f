import ../ipa/transcription { transcribe }

fn pose(text: Str) -> Pose {
  pose_of(transcribe(text).sounds[0].phones[0]) else panic("this needs a known letter")
}

// The drawing's y grows downward, so the tongue's highest point has the least.
fn peak(text: Str) -> Point {
  pose(text).tongue.min_by(point => point.y) else panic("no tongue")
}

fn is_rising(values: [F64]) -> Bool {
  List.filled_by(values.size - 1, i => values[i] < values[i + 1]).all(holds => holds)
}

test "the narrowing moves back through the mouth as the chart's columns do" {
  expect is_rising(
    ["p", "f", "θ", "t", "ʃ", "ʈ", "ɕ", "c", "k", "q", "ħ"].map(it => pose(it).narrowings[0].x)
  )
  expect is_rising(["t", "ʈ", "c", "k"].map(it => peak(it).x))
}

test "the tongue drops as the sound opens" {
  expect is_rising(["c", "ç", "j"].map(it => peak(it).y))
  expect is_rising(["i", "e̝", "e", "ɛ", "a"].map(it => peak(it).y))
  expect peak("i").x < peak("u").x
}

test "the lips close for [p], and both places close for [k͡p]" {
  expect is_rising(["p", "ɸ", "t"].map(it => pose(it).lower_lip.y))
  expect pose("k͡p").lower_lip == pose("p").lower_lip and pose("k͡p").tongue == pose("k").tongue
}
