// The letters of the IPA chart, as revised to 2020.
import unicode
import ./articulation {
  Articulation, Backness, Consonant, Height, Manner, Place, Rounding, Voicing, Vowel,
}

pub data Letter { symbol: Char, articulation: Articulation }

pub const letters: List<Letter> = [
  consonant('p', :voiceless, :bilabial, :plosive),
  consonant('b', :voiced, :bilabial, :plosive),
  consonant('t', :voiceless, :alveolar, :plosive),
  consonant('d', :voiced, :alveolar, :plosive),
  consonant('ʈ', :voiceless, :retroflex, :plosive),
  consonant('ɖ', :voiced, :retroflex, :plosive),
  consonant('c', :voiceless, :palatal, :plosive),
  consonant('ɟ', :voiced, :palatal, :plosive),
  consonant('k', :voiceless, :velar, :plosive),
  consonant('ɡ', :voiced, :velar, :plosive),
  consonant('q', :voiceless, :uvular, :plosive),
  consonant('ɢ', :voiced, :uvular, :plosive),
  consonant('ʡ', :voiceless, :epiglottal, :plosive),
  consonant('ʔ', :voiceless, :glottal, :plosive),
  consonant('m', :voiced, :bilabial, :nasal),
  consonant('ɱ', :voiced, :labiodental, :nasal),
  consonant('n', :voiced, :alveolar, :nasal),
  consonant('ɳ', :voiced, :retroflex, :nasal),
  consonant('ɲ', :voiced, :palatal, :nasal),
  consonant('ŋ', :voiced, :velar, :nasal),
  consonant('ɴ', :voiced, :uvular, :nasal),
  consonant('ʙ', :voiced, :bilabial, :trill),
  consonant('r', :voiced, :alveolar, :trill),
  consonant('ʀ', :voiced, :uvular, :trill),
  consonant('ⱱ', :voiced, :labiodental, :tap),
  consonant('ɾ', :voiced, :alveolar, :tap),
  consonant('ɽ', :voiced, :retroflex, :tap),
  consonant('ɺ', :voiced, :alveolar, :lateral_flap),
  consonant('ɸ', :voiceless, :bilabial, :fricative),
  consonant('β', :voiced, :bilabial, :fricative),
  consonant('f', :voiceless, :labiodental, :fricative),
  consonant('v', :voiced, :labiodental, :fricative),
  consonant('θ', :voiceless, :dental, :fricative),
  consonant('ð', :voiced, :dental, :fricative),
  consonant('s', :voiceless, :alveolar, :fricative),
  consonant('z', :voiced, :alveolar, :fricative),
  consonant('ʃ', :voiceless, :postalveolar, :fricative),
  consonant('ʒ', :voiced, :postalveolar, :fricative),
  consonant('ʂ', :voiceless, :retroflex, :fricative),
  consonant('ʐ', :voiced, :retroflex, :fricative),
  consonant('ɕ', :voiceless, :alveolopalatal, :fricative),
  consonant('ʑ', :voiced, :alveolopalatal, :fricative),
  consonant('ç', :voiceless, :palatal, :fricative),
  consonant('ʝ', :voiced, :palatal, :fricative),
  consonant('x', :voiceless, :velar, :fricative),
  consonant('ɣ', :voiced, :velar, :fricative),
  consonant('χ', :voiceless, :uvular, :fricative),
  consonant('ʁ', :voiced, :uvular, :fricative),
  consonant('ħ', :voiceless, :pharyngeal, :fricative),
  consonant('ʕ', :voiced, :pharyngeal, :fricative),
  consonant('ʜ', :voiceless, :epiglottal, :fricative),
  consonant('ʢ', :voiced, :epiglottal, :fricative),
  consonant('h', :voiceless, :glottal, :fricative),
  consonant('ɦ', :voiced, :glottal, :fricative),
  consonant('ɬ', :voiceless, :alveolar, :lateral_fricative),
  consonant('ɮ', :voiced, :alveolar, :lateral_fricative),
  consonant('ʋ', :voiced, :labiodental, :approximant),
  consonant('ɹ', :voiced, :alveolar, :approximant),
  consonant('ɻ', :voiced, :retroflex, :approximant),
  consonant('j', :voiced, :palatal, :approximant),
  consonant('ɰ', :voiced, :velar, :approximant),
  consonant('l', :voiced, :alveolar, :lateral_approximant),
  consonant('ɭ', :voiced, :retroflex, :lateral_approximant),
  consonant('ʎ', :voiced, :palatal, :lateral_approximant),
  consonant('ʟ', :voiced, :velar, :lateral_approximant),
  consonant('ɓ', :voiced, :bilabial, :implosive),
  consonant('ɗ', :voiced, :alveolar, :implosive),
  consonant('ʄ', :voiced, :palatal, :implosive),
  consonant('ɠ', :voiced, :velar, :implosive),
  consonant('ʛ', :voiced, :uvular, :implosive),
  consonant('ʘ', :voiceless, :bilabial, :click),
  consonant('ǀ', :voiceless, :dental, :click),
  consonant('ǃ', :voiceless, :postalveolar, :click),
  consonant('ǂ', :voiceless, :palatal, :click),
  consonant('ǁ', :voiceless, :alveolar, :lateral_click),
  consonant('ʍ', :voiceless, :bilabial, :fricative, also: :velar),
  consonant('w', :voiced, :bilabial, :approximant, also: :velar),
  consonant('ɥ', :voiced, :bilabial, :approximant, also: :palatal),
  consonant('ɧ', :voiceless, :postalveolar, :fricative, also: :velar),
  vowel('i', :close, :front, :unrounded),
  vowel('y', :close, :front, :rounded),
  vowel('ɨ', :close, :central, :unrounded),
  vowel('ʉ', :close, :central, :rounded),
  vowel('ɯ', :close, :back, :unrounded),
  vowel('u', :close, :back, :rounded),
  vowel('ɪ', :near_close, :near_front, :unrounded),
  vowel('ʏ', :near_close, :near_front, :rounded),
  vowel('ʊ', :near_close, :near_back, :rounded),
  vowel('e', :close_mid, :front, :unrounded),
  vowel('ø', :close_mid, :front, :rounded),
  vowel('ɘ', :close_mid, :central, :unrounded),
  vowel('ɵ', :close_mid, :central, :rounded),
  vowel('ɤ', :close_mid, :back, :unrounded),
  vowel('o', :close_mid, :back, :rounded),
  vowel('ə', :mid, :central, :unrounded),
  vowel('ɛ', :open_mid, :front, :unrounded),
  vowel('œ', :open_mid, :front, :rounded),
  vowel('ɜ', :open_mid, :central, :unrounded),
  vowel('ɞ', :open_mid, :central, :rounded),
  vowel('ʌ', :open_mid, :back, :unrounded),
  vowel('ɔ', :open_mid, :back, :rounded),
  vowel('æ', :near_open, :front, :unrounded),
  vowel('ɐ', :near_open, :central, :unrounded),
  vowel('a', :open, :front, :unrounded),
  vowel('ɶ', :open, :front, :rounded),
  vowel('ɑ', :open, :back, :unrounded),
  vowel('ɒ', :open, :back, :rounded),
]

const by_symbol = Map.of(letters, letter => (letter.symbol, letter.articulation))

fn consonant(
  symbol: Char,
  voicing: Voicing,
  place: Place,
  manner: Manner,
  also: Place? = none,
) -> Letter {
  Letter {
    symbol,
    articulation: :consonant(Consonant { voicing, place, manner, second_place: also }),
  }
}

fn vowel(symbol: Char, height: Height, backness: Backness, rounding: Rounding) -> Letter {
  Letter { symbol, articulation: :vowel(Vowel { height, backness, rounding }) }
}

pub fn articulation_of(symbol: Char) -> Articulation? { by_symbol.get(symbol) }

// Returns the letter that stands for exactly this articulation, if there is one.
pub fn symbol_for(articulation: Articulation) -> Char? {
  letters.first_where(letter => letter.articulation == articulation)?.symbol
}

// This holds for the letters of any alphabet, but not for raised ones such as ʰ, which are marks.
pub fn is_letter(symbol: Char) -> Bool {
  unicode.is_letter(symbol) and unicode.category(symbol) != :modifier_letter
}

pub fn is_vowel(symbol: Char) -> Bool {
  articulation_of(symbol) is some(:vowel(_)) or symbol is 'ɚ' | 'ɝ'
}
