// The helper that the tests of the comparison share.
import ../ipa/transcription { transcribe }
import ./comparison { Column, compare }

pub fn columns_of(reference: Str, mine: Str, is_broad: Bool = false) -> List<Column> {
  :lined_up(columns) =
    compare(transcribe(reference), transcribe(mine), is_broad) else panic("not compared")
  columns
}
