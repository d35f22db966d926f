// What the tests of the rules ask of a text.
import ./problem { apply }
import ./review { review }
import ./transcription { Sound, transcribe }

pub fn only_sound(text: Str) -> Sound {
  [sound] = transcribe(text).sounds else panic("this needs one sound")
  sound
}

pub fn names_in(text: Str) -> List<Text> { transcribe(text).sounds.map(sound => sound.name()) }

pub fn problems_in(text: Str) -> List<Text> {
  review(transcribe(text)).map(problem => "{problem.severity.name}: {problem.title}")
}

pub fn has_contradiction_in(text: Str) -> Bool {
  review(transcribe(text)).any(problem => problem.severity == :contradiction)
}

// What each fix of the first problem makes of the text.
pub fn fixed(text: Str) -> List<Text> {
  transcription = transcribe(text)
  review(transcription)[0].fixes.map(fix => apply(fix, transcription.characters()))
}
