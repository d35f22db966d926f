// How characters are shown, so that none of them goes unseen.
import unicode
import ./characters { Character }
import ./marks { is_tie }

pub fn code_point(symbol: Char) -> Text { "U+{Int(symbol).hex(4).upper_ascii()}" }

pub fn is_invisible(symbol: Char) -> Bool {
  unicode.is_default_ignorable(symbol) or not unicode.is_printable(symbol)
}

// A combining mark needs something to sit on, and by custom that's a dotted circle.
pub fn glyph(symbol: Char) -> Text {
  if is_tie(symbol) { return "◌{symbol}◌" }
  if is_invisible(symbol) { return "▯" }
  if unicode.mark_category(symbol) is none { "{symbol}" } else { "◌{symbol}" }
}

pub fn spelling(characters: [Character]) -> Text {
  var text = ""
  for at, character in characters {
    symbol = character.typed
    text.add(if at == 0 or is_invisible(symbol) { glyph(symbol) } else { "{symbol}" })
  }

  unicode.nfc(text)
}
