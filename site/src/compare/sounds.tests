import ../ipa/transcription { Sound, transcribe }

pub fn only_sound(text: Str) -> Sound {
  [sound] = transcribe(text).sounds else panic("this needs one sound")
  sound
}
