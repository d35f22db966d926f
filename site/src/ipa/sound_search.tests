import ./sound_list { lines_for }
import ./transcription { transcribe }

fn numbers_found(text: Str, query: Str) -> Text {
  search(lines_for(transcribe(text).sounds), query).map(line => "{line.number}").join(" ")
}

test numbers_found {
  "p a", " "                        => "1 2"
  "p b", "PLOS\u{A0}voiced"         => "2"
  "c ç c\u{327}\u{301}", "c"        => "1"
  "c ç c\u{327}\u{301}", "ç"        => "2 3"
  "ç\u{327} ş", "ç"                 => "1"
  "ə ɚ", "ə"                        => "1"
  "ʃ ŋ", "Ŋ"                        => ""
  "tʰ h", "h"                       => "2"
  "tʰ t̪ʰ t", "tʰ"                   => "1"
  "aː ãː", "aː"                     => "1"
  "t͡ʃ t ʃ", "t͡ʃ"                    => "1"
  "i(ː) iː", "optional"             => "1"
  "k\u{200B} k\u{200C}", "\u{200B}" => "1"
  "k\u{200B} k", "▯"                => "1"
  "t͈ t", "u+0348"                   => "1"
  "p a", "1"                        => ""
}

// Every order of these characters.
fn orders_of(symbols: [Char]) -> List<Text> {
  if symbols.is_empty() { return [""] }
  var orders = List<Text>()
  for at, first in symbols {
    orders += orders_of(symbols[..at] + symbols[at + 1..]).map(rest => "{first}{rest}")
  }

  orders
}

test "a letter with marks is found just when it's in some spelling of the sound" {
  marks = ["", "\u{303}", "\u{301}", "\u{330}", "\u{31E}", "ː"]
  sound = "ɛ{each(marks)}{each(marks)}{each(marks)}"
  spellings = orders_of(sound.char_list()).filter(it => unicode.nfd(it) == unicode.nfd(sound))
  for first in marks {
    for second in marks {
      word = "ɛ{first}{second}"
      expect (word, numbers_found(sound, word) == "1")
        == (word, spellings.any(it => it.contains(word)))
    }
  }
}
