import ./transcription { transcribe }

fn steps(text: Str) -> List<Step> { steps_of(transcribe(text).sounds[0]) }

test "a letter's step explains that very letter, and all of it" {
  expect steps("ç").map(step => (step.detail, step.name)) == [
    (
      "The body of the tongue rises to the hard palate, and the air hisses through a narrow gap.",
      "",
    ),
    ("This is part of the letter ç.", "voiceless palatal fricative"),
  ]
  expect steps("w")[0].detail
    == "The lips come together. The back of the tongue rises to the soft palate, and the air flows "
      + "through without a hiss."
  expect steps("ɚ")[0].detail.ends_with("The tongue bunches or curls, as in American “bird”.")
}
