import ../ipa/transcription { Sound, transcribe }
import ./comparison { Column, compare }

pub fn only_sound(text: Str) -> Sound {
  [sound] = transcribe(text).sounds else panic("this needs one sound")
  sound
}

pub fn columns_of(reference: Str, mine: Str, is_broad: Bool = false) -> List<Column> {
  :lined_up(columns) =
    compare(transcribe(reference), transcribe(mine), is_broad) else panic("not compared")
  columns
}
