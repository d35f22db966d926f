import ./letters { letters }
import ./marks { Mark }
import ./transcription { transcribe }

fn steps(text: Str) -> List<Step> { steps_of(transcribe(text).sounds[0]) }

test "a letter's step explains that very letter, and all of it" {
  expect steps("ç").map(step => (step.detail, step.name)) == [
    (
      "The body of the tongue rises to the hard palate, and the air hisses through a narrow gap.",
      "",
    ),
    ("This is part of the letter ç.", "voiceless palatal fricative"),
  ]
  expect steps("w")[0].detail
    == "The lips come together. The back of the tongue rises to the soft palate, and the air flows "
      + "through without a hiss."
  expect steps("ɚ")[0].detail.ends_with("The tongue bunches or curls, as in American “bird”.")
}

test "the steps of any letter give each place, the manner and each mark that its name has" {
  compounds = "ɚɝɫᵬᵭᵮᵯᵰᵱᵲᵳᵴᵵᵶʦʣʧʤʨʥ".char_list()
  for letter in letters.map(it => it.symbol) + compounds {
    sound = transcribe("{letter}").sounds[0]
    (phone, explained) = (sound.phones[0], steps_of(sound).map(step => step.detail).join(" "))
    for mark in phone.marks { expect explained.contains(effect(mark)) }
    for step in steps_of(sound) { expect step.name.is_empty() or step.name == sound.name() }
    consonant = phone.consonant() else continue
    for place in consonant.places() { expect explained.contains(place.gesture) }
    expect explained.contains(consonant.manner.airflow)
  }
}

expect steps("u̟")[1].detail == "The sound is made a little further forward."
expect steps("e̝")[1].detail == "The gap is narrower than the letter says."

// No rule can tell whether a sentence is true, so each stands beside its title, to be checked by
// eye.
const lessons = """
  long: Hold the sound for longer.
  overlong: A second length sign holds the sound for longer still.
  half-long: Hold the sound a little longer.
  extra-short: Cut the sound very short.
  syllabic: The sound carries a syllable by itself, like the n of “button”.
  non-syllabic: The sound glides by, and carries no syllable of its own.
  prenasalized: A brief hum through the nose leads into the consonant.
  preaspirated: A puff of breath comes before the consonant.
  preglottalized: The vocal folds shut just before the sound.
  aspirated: A puff of breath follows the release.
  breathy-aspirated: A voiced sigh follows the release.
  unaspirated: No puff of breath follows the release.
  unreleased: The closure is made, but isn’t heard to open.
  nasally released: The air is let out through the nose.
  laterally released: The air is let out past the sides of the tongue.
  schwa-released: The release passes through a very short [ə].
  θ-released: The release passes through a brief [θ].
  x-released: The release passes through a brief [x].
  nasalized: The soft palate drops, so that air also leaves through the nose.
  r-colored: The tongue bunches or curls, as in American “bird”.
  glottalized: The vocal folds tighten or shut during the sound.
  labialized: The lips round during the sound, as for [w].
  more rounded: The lips are rounder than the letter says.
  less rounded: The lips are less round than the letter says.
  palatalized: The tongue also rises toward the hard palate, as for [j].
  velarized: The back of the tongue also rises toward the soft palate.
  pharyngealized: The root of the tongue also narrows the throat.
  velarized or pharyngealized: The tongue also pulls back, as in the dark l of “full”.
  root-advanced: The root of the tongue moves forward, and widens the throat.
  root-retracted: The root of the tongue moves back, and narrows the throat.
  raised: The gap is narrower than the letter says.
  lowered: The gap is wider than the letter says.
  advanced: The sound is made a little further forward.
  retracted: The sound is made a little further back.
  centralized: The tongue moves toward the center of the mouth.
  mid-centralized: The tongue moves toward where it is for [ə].
  apical: The very tip of the tongue makes the contact.
  laminal: The blade of the tongue, just behind its tip, makes the contact.
  dental: The contact moves to the upper teeth.
  linguolabial: The tongue reaches out to the upper lip.
  voiceless: The vocal folds stop vibrating.
  voiced: The vocal folds vibrate.
  breathy-voiced: The vocal folds vibrate loosely, and leak breath.
  creaky-voiced: The vocal folds vibrate slowly and tightly.
  ejective: The shut larynx pushes the air out, in place of the lungs.
  extra-high tone: The pitch is at the top of the speaker’s range.
  high tone: The pitch is high and level.
  mid tone: The pitch is level, in the middle of the speaker’s range.
  low tone: The pitch is low and level.
  extra-low tone: The pitch is at the bottom of the speaker’s range.
  rising tone: The pitch goes up.
  falling tone: The pitch goes down.
  high-rising tone: The pitch goes up, from mid to high.
  low-rising tone: The pitch goes up, from low to mid.
  rising-falling tone: The pitch goes up, and then down.
  """

// Any mark suits a letter that isn't in the IPA.
fn step_for(mark: Mark) -> Step {
  if mark == :overlong { return steps("Qːː")[2] }
  symbol = mark.spellings.first_chars(1)
  if mark.goes_before() { steps("{symbol}Q")[0] } else { steps("Q{symbol}")[1] }
}

test "each mark's step explains that mark" {
  expected = lessons.lines()
  expect expected.size == Mark.all.size
  for at, step in Mark.all.map(step_for) { expect "{step.title}: {step.detail}" == expected[at] }
}
