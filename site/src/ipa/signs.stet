// The signs that stand between sounds, and belong to a syllable, a word or a phrase.

pub table Sign     | spellings: Str   | label: Str {
  primary_stress   | "ˈ"              | "primary stress"
  secondary_stress | "ˌ"              | "secondary stress"
  syllable_break   | "."              | "syllable break"
  word_break       | " "              | "word break"
  minor_break      | "|"              | "minor break"
  major_break      | "‖"              | "major break"
  link             | "‿"              | "link, with no break"
  bracket          | "[]/()\{}⟨⟩⟦⟧<>" | "bracket"
  punctuation      | ",;-–—…!~“”‘’\"" | "punctuation"
  rise             | "↗"              | "rising intonation"
  fall             | "↘"              | "falling intonation"
  upstep           | "ꜛ↑"             | "upstep"
  downstep         | "ꜜ↓"             | "downstep"
}

pub fn sign_of(symbol: Char) -> Sign? {
  if symbol.is_space() { return :word_break }
  Sign.all.first_where(sign => sign.spellings.chars.any(spelling => spelling == symbol))
}

// The pitch that a tone letter shows, from 1 for the lowest to 5 for the highest.
table pitch_of(symbol: Char) -> Int? {
  '˥'  => 5
  '˦'  => 4
  '˧'  => 3
  '˨'  => 2
  '˩'  => 1
  else => none
}

pub fn is_tone_letter(symbol: Char) -> Bool { pitch_of(symbol) is not none }

pub fn is_tone(symbol: Char) -> Bool {
  is_tone_letter(symbol) or symbol is '0'..='9' | '⁰' | '¹' | '²' | '³' | '⁴'..='⁹'
}

table level_name(pitch: Int) -> Str {
  5    => "extra-high"
  4    => "high"
  3    => "mid"
  2    => "low"
  else => "extra-low"
}

pub fn tone_name(symbols: [Char]) -> Text {
  name = contour_name(symbols.filter(symbol => symbol != 'ˀ'))
  if symbols.has('ˀ') { "glottalized {name}" } else { name }
}

// Names a run of tone letters. What digits mean depends on the language, so they aren't read.
fn contour_name(symbols: [Char]) -> Text {
  pitches = symbols.filter_map(pitch_of)
  if pitches.is_empty() or pitches.size < symbols.size { return "tone number" }
  moves = List.filled_by(pitches.size - 1, i => pitches[i + 1] - pitches[i])
  shape = match (moves.find_where(move => move > 0), moves.find_where(move => move < 0)) {
    (none, none) => level_name(pitches[0])
    (some(_), none) => "rising"
    (none, some(_)) => "falling"
    (some(rise), some(fall)) => if rise < fall { "rising-falling" } else { "falling-rising" }
  }

  "{shape} tone"
}

expect tone_name(['˥', '˥']) == "extra-high tone"
expect tone_name(['˧', '˥']) == "rising tone"
expect tone_name(['˥', '˩']) == "falling tone"
expect tone_name(['˨', '˩', '˦']) == "falling-rising tone"
expect tone_name(['˨', '˦', '˩']) == "rising-falling tone"
expect tone_name(['²', '¹']) == "tone number"
expect sign_of('\n') == Sign.word_break and sign_of('ː') is none
