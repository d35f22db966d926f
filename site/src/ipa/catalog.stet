// The symbols that can be picked from a list, for people who have no IPA keyboard.
import ./letters { letters }
import ./marks { Mark }
import ./signs { Sign, tone_name }
import ./transcription { transcribe }

pub table Shelf | label: Str {
  consonants    | "Consonants"
  vowels        | "Vowels"
  marks         | "Marks"
  prosody       | "Stress and tone"
}

pub data Entry { key symbol: Char, name: Text, shelf: Shelf }

pub const catalog: List<Entry> = letter_entries() + mark_entries() + sign_entries()

fn letter_entries() -> List<Entry> {
  letters.map(letter => Entry {
    symbol: letter.symbol,
    name: transcribe("{letter.symbol}").sounds[0].name(),
    shelf: if letter.articulation is :vowel(_) { :vowels } else { :consonants },
  })
}

// A mark that goes before its letter is the same character as one that goes after.
fn mark_entries() -> List<Entry> {
  tie = Entry { symbol: '\u{361}', name: "tie bar", shelf: :marks }
  [tie][..] + Mark.all.filter(mark => not mark.goes_before()).filter_map(mark => Entry {
    symbol: try mark.spellings.chars.next(),
    name: mark.label,
    shelf: if mark.feature == :tone { :prosody } else { :marks },
  })
}

fn sign_entries() -> List<Entry> {
  signs = Sign.all.filter(sign => sign is not :word_break | :bracket | :punctuation)
  signs.map(sign => Entry {
    symbol: sign.spellings.char_list()[0],
    name: sign.label,
    shelf: :prosody,
  })
    + "˥˦˧˨˩".char_list()
      .map(symbol => Entry { symbol, name: "{tone_name([symbol])} letter", shelf: :prosody })
}

// Each word of the query has to begin a word of the name, so that "rounded" doesn't find
// "unrounded".
pub fn search(query: Str) -> List<Entry> {
  lower = query.lower_ascii().replace("-", " ")
  wanted = lower.words().list()
  catalog.filter(entry => {
    name = " {entry.name.replace("-", " ")}"
    wanted.all(word => name.contains(" {word}"))
  })
}

fn symbols_found(query: Str) -> Text { Text.from_chars(search(query).map(it => it.symbol)) }

expect symbols_found("Voiced velar fric") == "ɣ"
expect symbols_found("close-mid rounded") == "øɵo"
expect symbols_found("tie") == "\u{361}"
expect Set.of(catalog.map(entry => entry.symbol)).size == catalog.size
