import ./letters { letters }
import ./transcription { transcribe }

fn steps(text: Str) -> List<Step> { steps_of(transcribe(text).sounds[0]) }

test "a letter's step explains that very letter, and all of it" {
  expect steps("ç").map(step => (step.detail, step.name)) == [
    (
      "The body of the tongue rises to the hard palate, and the air hisses through a narrow gap.",
      "",
    ),
    ("This is part of the letter ç.", "voiceless palatal fricative"),
  ]
  expect steps("w")[0].detail
    == "The lips come together. The back of the tongue rises to the soft palate, and the air flows "
      + "through without a hiss."
  expect steps("ɚ")[0].detail.ends_with("The tongue bunches or curls, as in American “bird”.")
}

test "the steps of any letter give each place, the manner and each mark that its name has" {
  compounds = "ɚɝɫᵬᵭᵮᵯᵰᵱᵲᵳᵴᵵᵶʦʣʧʤʨʥ".char_list()
  for letter in letters.map(it => it.symbol) + compounds {
    sound = transcribe("{letter}").sounds[0]
    (phone, explained) = (sound.phones[0], steps_of(sound).map(step => step.detail).join(" "))
    for mark in phone.marks { expect explained.contains(effect(mark)) }
    for step in steps_of(sound) { expect step.name.is_empty() or step.name == sound.name() }
    consonant = phone.consonant() else continue
    for place in consonant.places() { expect explained.contains(place.gesture) }
    expect explained.contains(consonant.manner.airflow)
  }
}
