// Ordinary characters that are mistaken for IPA symbols.

// The symbols that it may stand for are in `resembles`, with the likeliest first.
pub data Lookalike { name: Text, resembles: Text }

fn like(name: Str, resembles: Str) -> Lookalike { Lookalike { name, resembles } }

// Letters that can't be told from Latin ones in the source are written as code points.
pub table lookalike_of(typed: Char) -> Lookalike? {
  ':'       => like("colon", "ː")
  '：'      => like("wide colon", "ː")
  '꞉'       => like("modifier colon", "ː")
  '∶'       => like("ratio sign", "ː")
  '·'       => like("middle dot", "ˑ.")
  '\''      => like("apostrophe", "ˈʼ")
  '’'       => like("curly apostrophe", "ˈʼ")
  '‘'       => like("opening quotation mark", "ˈ")
  '′'       => like("prime", "ˈʼ")
  'ʹ'       => like("modifier prime", "ˈʼ")
  '´'       => like("acute accent", "ˈʼ")
  '`'       => like("backtick", "ˈ")
  ','       => like("comma", "ˌ")
  '?'       => like("question mark", "ʔ")
  'ɂ'       => like("small glottal stop", "ʔ")
  '!'       => like("exclamation mark", "ǃ")
  '|'       => like("vertical bar", "ǀ")
  '‡'       => like("double dagger", "ǂ")
  '⊙'       => like("circled dot", "ʘ")
  '~'       => like("keyboard tilde", "\u{303}")
  '˜'       => like("spacing tilde", "\u{303}")
  '°'       => like("degree sign", "\u{30A}")
  '˚'       => like("spacing ring", "\u{30A}")
  '⁀'       => like("character tie", "\u{361}")
  '3'       => like("digit three", "ɜʒ")
  'g'       => like("keyboard g", "ɡ")
  'ǝ'       => like("turned e", "ə")
  'ß'       => like("German sharp s", "β")
  'ꞵ'       => like("Latin beta", "β")
  'ꭓ'       => like("Latin chi", "χ")
  'đ'       => like("d with a stroke", "ð")
  'ł'       => like("Polish l", "ɫɬ")
  'ı'       => like("dotless i", "ɪi")
  'ȝ'       => like("yogh", "ʒ")
  '∫'       => like("integral sign", "ʃ")
  '∂'       => like("partial derivative sign", "ð")
  '∅'       => like("empty set sign", "ø")
  'ℏ'       => like("Planck constant", "ħ")
  'B'       => like("capital B", "ʙb")
  'G'       => like("capital G", "ɢɡ")
  'H'       => like("capital H", "ʜh")
  'I'       => like("capital I", "ɪi")
  'L'       => like("capital L", "ʟl")
  'N'       => like("capital N", "ɴn")
  'R'       => like("capital R", "ʀr")
  'Y'       => like("capital Y", "ʏy")
  'Ø'       => like("capital Ø", "ø")
  'α'       => like("Greek alpha", "ɑ")
  'γ'       => like("Greek gamma", "ɣɤ")
  'δ'       => like("Greek delta", "ð")
  'ε'       => like("Greek epsilon", "ɛ")
  'η'       => like("Greek eta", "ŋɳ")
  'ι'       => like("Greek iota", "ɪ")
  'λ'       => like("Greek lambda", "ʎ")
  'Λ'       => like("Greek capital lambda", "ʌ")
  '\u{3BD}' => like("Greek nu", "v")
  '\u{3BF}' => like("Greek omicron", "o")
  'υ'       => like("Greek upsilon", "ʊʋ")
  'φ'       => like("Greek phi", "ɸ")
  'ϕ'       => like("mathematical phi", "ɸ")
  'ϑ'       => like("Greek script theta", "θ")
  'Θ'       => like("Greek capital theta", "θ")
  '\u{430}' => like("Cyrillic a", "a")
  '\u{432}' => like("Cyrillic ve", "ʙ")
  '\u{435}' => like("Cyrillic ie", "e")
  '\u{437}' => like("Cyrillic ze", "ɜ")
  '\u{456}' => like("Cyrillic i", "i")
  '\u{458}' => like("Cyrillic je", "j")
  '\u{43A}' => like("Cyrillic ka", "k")
  '\u{43D}' => like("Cyrillic en", "ʜ")
  '\u{43E}' => like("Cyrillic o", "o")
  '\u{440}' => like("Cyrillic er", "p")
  '\u{441}' => like("Cyrillic es", "c")
  '\u{455}' => like("Cyrillic dze", "s")
  '\u{443}' => like("Cyrillic u", "y")
  '\u{444}' => like("Cyrillic ef", "ɸ")
  '\u{445}' => like("Cyrillic ha", "x")
  '\u{45B}' => like("Cyrillic tshe", "ħ")
  '\u{454}' => like("Cyrillic ye", "ɛ")
  '\u{4D9}' => like("Cyrillic schwa", "ə")
  '\u{4E1}' => like("Cyrillic Abkhazian dze", "ʒ")
  '\u{4E9}' => like("Cyrillic barred o", "ɵ")
  else      => none
}
