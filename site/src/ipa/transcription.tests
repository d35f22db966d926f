import ../picking { one_of }
import ./glyphs { code_point }
import ./helpers { names_in, only_sound }
import ./letters { letters }
import ./marks { Mark, mark_after }
import ./parts { compound_of }
import ./samples { Sample, spell }

fn described(text: Str) -> Text { names_in(text).join("; ") }

expect described("ˈˌ. []") == ""
expect described("ˈwi") == "voiced labial-velar approximant; close front unrounded vowel"
expect described("Qʰ") == "aspirated unknown letter Q"
expect described("Q̥ʼ") == "voiceless ejective unknown letter Q"

test "marks add to a description, or move the sound on the chart" {
  expect described("t̪ʰː") == "long aspirated voiceless dental plosive"
  expect described("p̪") == "voiceless labiodental plosive"
  expect described("n̼") == "voiced linguolabial nasal"
  expect described("ŋ̊") == "voiceless velar nasal"
  expect described("b̤") == "breathy-voiced bilabial plosive"
  expect described("β̞") == "voiced bilabial approximant"
  expect described("ɹ̝̊") == "voiceless alveolar fricative"
  expect described("r̝") == "raised voiced alveolar trill"
  expect described("kʼ") == "voiceless velar ejective plosive"
  expect described("ɯ̥") == "voiceless close back unrounded vowel"
  expect described("ɔ̃́") == "nasalized open-mid back rounded vowel, with high tone"
  expect described("ᵐb") == "prenasalized voiced bilabial plosive"
}

test "tied letters are described as one sound" {
  expect described("t͡ʃʰ") == "aspirated voiceless postalveolar affricate"
  expect described("t̠͡ʃ") == "voiceless postalveolar affricate"
  expect described("d̪͡z") == "voiced dental affricate"
  expect described("t͡ɬʼ") == "voiceless alveolar ejective lateral affricate"
  expect described("c͡ç") == "voiceless palatal affricate"
  expect described("k͡p") == "voiceless labial-velar plosive"
  expect described("ŋ͡ǃ") == "nasalized voiced postalveolar click"
  expect described("n͡d͡ʒ") == "prenasalized voiced postalveolar affricate"
  expect described("a͡i̯")
    == "diphthong from open front unrounded vowel to non-syllabic close front unrounded vowel"
  expect described("k͡s") == "voiceless velar plosive, tied to voiceless alveolar fricative"
}

test "a mark that isn't known is named in its sound" {
  expect described("k͈") == "voiceless velar plosive, with unknown mark U+0348"
  expect described("t͈͡ɕ") == "voiceless alveolo-palatal affricate, with unknown mark U+0348"
  expect described("ş") == "voiceless alveolar fricative, with unknown mark U+0327"
}

test "precomposed and combining spellings are described alike" {
  expect described("\u{1EBD}") == "nasalized close-mid front unrounded vowel"
  expect described("e\u{303}") == described("\u{1EBD}")
  expect described("\u{E7}") == "voiceless palatal fricative"
  expect described("c\u{327}") == described("\u{E7}")
  expect described("\u{E7}\u{334}") == "velarized or pharyngealized voiceless palatal fricative"
  expect described("a\u{303}\u{325}") == described("\u{1E01}\u{303}")
  expect described("ɫɚɝʧ") == described("l\u{334}ə˞ɜ˞t͡ʃ")
}

test "each letter that Unicode doesn't decompose is named as its longer spelling is" {
  expect described("ᵬᵭᵮᵯᵰᵱᵲᵳᵴᵵᵶ") == described("b̴d̴f̴m̴n̴p̴r̴ɾ̴s̴t̴z̴")
  expect described("ʦʣʧʤʨʥ") == described("t͡sd͡zt͡ʃd͡ʒt͡ɕd͡ʑ")
  expect described("ⁿʤʷ͈ ˀɚː") == described("ⁿd͡ʒʷ͈ ˀə˞ː")
}

test "a letter in one piece takes the marks that follow as its longer spelling does" {
  expect described("ᵭⁿn") == described("d̴ⁿn")
  expect described("ᵵ'a") == described("t̴'a")
  expect described("çⁿd") == "voiceless palatal fricative; prenasalized voiced alveolar plosive"
}

// Each mark and each lookalike, with nothing after it, or a consonant, or a vowel.
fn continuations() -> List<Text> {
  symbols = Mark.all.flat_map(mark => mark.spellings.char_list()) + "':~,!|3?\u{361}".char_list()
  symbols.flat_map(symbol => ["{symbol}", "{symbol}d", "{symbol}a"][..])
}

test "whatever is round it, a letter that Unicode doesn't decompose reads as its longer spelling" {
  set_time_limit(120s)
  for code in 0..0x10000 {
    letter = Char.of(u32(code)) else continue
    longer = match compound_of(letter) else continue {
      :marked(base, mark) => "{base}{mark.spellings}"
      :tied(first, second) => "{first}\u{361}{second}"
    }

    for after in continuations() {
      expect described("{letter}{after}") == described("{longer}{after}")
    }

    for before in ["aʰ", "aⁿ", "tⁿ", "k'", "a,", "|", "3", "n\u{361}"] {
      expect described("{before}{letter}") == described("{before}{longer}")
    }
  }
}

fn sound_spellings(text: Str) -> Text {
  unicode.nfd(transcribe(text).sounds.map(sound => sound.spelling()).join(" "))
}

test "whatever follows it, ç is grouped as another fricative is" {
  for after in continuations() {
    expect sound_spellings("ç{after}").replace("\u{327}", "").replace("c", "x")
      == sound_spellings("x{after}")
  }
}

test "any letter with any marks reads the same composed and decomposed" (
  pick: u8,
  marks: List<Mark>,
) {
  letter = one_of(letters, pick).symbol
  text = "{letter}" + marks.map(mark => mark.spellings.first_chars(1)).join("")
  expect transcribe(unicode.nfc(text)) == transcribe(unicode.nfd(text))
  expect transcribe(text).sounds.size == 1
}

test "contradictory marks are left out, in either order, and the rest still apply" {
  expect described("s\u{325}\u{32C}ː") == "long voiceless alveolar fricative"
  expect described("z\u{32C}\u{325}") == "voiced alveolar fricative"
  expect described("z\u{325}\u{32C}") == "voiced alveolar fricative"
  expect described("t̚ʰ") == "voiceless alveolar plosive"
  expect described("ăː") == "open front unrounded vowel"
  expect described("á̀") == "open front unrounded vowel"
}

test "a mark that contradicts its letter is left out" {
  expect described("bʼ") == "voiced bilabial plosive"
  expect described("b̥ʼ") == "voiceless bilabial ejective plosive"
  expect described("d̥̰ʼ") == "voiced alveolar plosive"
  expect described("k̪") == "voiceless velar plosive"
  expect described("s̚") == "voiceless alveolar fricative"
  expect described("i̪") == "close front unrounded vowel"
}

expect described("aːː") == "overlong open front unrounded vowel"

expect described("t̟͡s̠")
  == "advanced voiceless alveolar plosive, tied to retracted voiceless alveolar fricative"

test "every combining mark in Unicode stays in its sound, and is named there if it isn't known" {
  set_time_limit(120s)
  for code in 0..0x110000 {
    mark = Char.of(u32(code)) else continue
    if unicode.mark_category(mark) is none or mark is '\u{361}' | '\u{35C}' { continue }
    [first, second] = transcribe("ʃ{mark}a").sounds else panic("U+{code.hex(4)} changed the count")
    expect first.spelling() == "ʃ▯" or unicode.nfd(first.spelling()) == unicode.nfd("ʃ{mark}")
    expect second.spelling() == "a"
    for character in first.piece.characters[1..] {
      is_named = first.name().contains(code_point(character.typed))
      expect is_named == (mark_after(character.typed) is none)
    }
  }
}

test "any two letters of the chart are two sounds, and one when they're tied" {
  for first in letters {
    for second in letters {
      expect transcribe("{first.symbol}{second.symbol}").sounds.size == 2
      expect transcribe("ˈ{first.symbol}\u{361}{second.symbol}").sounds.size == 1
    }
  }
}

test "an unknown mark is named once for each time that it's typed, on any letter of a tie" (
  sample: Sample,
) {
  text = spell(sample)
  sound = only_sound(text)
  for (mark, code) in [('\u{348}', "U+0348"), ('\u{327}', "U+0327")] {
    expect sound.name().split_text("unknown mark {code}").list().size - 1
      == text.char_list().count(it => it == mark)
  }
}

test "a cedilla is part of a letter only on a c, and only once" {
  expect described("c\u{327}\u{327}") == "voiceless palatal fricative, with unknown mark U+0327"
  expect described("c͡ş")
    == "voiceless palatal plosive, tied to voiceless alveolar fricative, with unknown mark U+0327"
}
