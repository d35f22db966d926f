import unicode
import ./characters { classify }
import ./letters { letters }
import ./marks { Mark }

// Writes the text as it's read, with a star after each guess that the page isn't sure of.
fn as_read(text: Str) -> Text {
  classify(text.char_list())
    .map(character => {
      is_guess = character.suspicion is some(suspicion) and not suspicion.is_sure
      if is_guess { "{character.meant}*" } else { "{character.meant}" }
    })
    .join("")
}

expect as_read("'gεtǝ:") == "ˈɡɛtəː"
expect as_read("\u{441}\u{430}\u{440}") == "cap"
expect as_read("bIt") == "bɪ*t"

test "an apostrophe is read as an ejective only after a voiceless plosive, fricative or click" {
  expect as_read("ə'baʊt") == "əˈbaʊt"
  expect as_read("k'a") == "kʼ*a"
  expect as_read("t̪’") == "t̪ʼ*"
  expect as_read("ɪk'sɛpt") == "ɪkˈ*sɛpt"
  expect as_read("ɪn'ʌf") == "ɪnˈʌf"
  expect as_read("k͡ǃ'a d̥͡ʒ'a") == "k͡ǃʼ*a d̥͡ʒʼ*a"
  expect as_read("l̥'a kʰ'a t̥ad'a 'ⁿda") == "l̥ˈ*a kʰˈa t̥adˈa ˈⁿda"
}

test "punctuation and tone numbers are left alone where they make sense" {
  expect as_read(",a, b!") == "ˌa, b!"
  expect as_read("!a?a a?") == "ǃaʔa aʔ*"
  expect as_read("‘a·b∅") == "ˈ*aˑ*bø*"
  expect as_read("a | a |a") == "a | a |*a"
  expect as_read("a~ a ~ e") == "a\u{303} a ~ e"
  expect as_read("ma3~ma3·ma") == "ma3~ma3ˑ*ma"
  expect as_read("b3:d ma3 ma35 ma13la") == "bɜ*ːd ma3 ma35 ma13la"
}

test "no letter or mark of the IPA is taken for a lookalike" {
  for letter in letters { expect lookalike_of(letter.symbol) is none }
  for mark in Mark.all {
    for symbol in mark.spellings.chars { expect lookalike_of(symbol) is none }
  }
}

test "each lookalike survives decomposing, and resembles something that isn't one" {
  for code in 0..0x10000 {
    typed = Char.of(u32(code)) else continue
    lookalike = lookalike_of(typed) else continue
    expect unicode.nfd("{typed}") == "{typed}"
    for symbol in lookalike.resembles.chars { expect lookalike_of(symbol) is none }
  }
}

test "anything that resembles a letter is suspected if it has a mark, a tie bar or a vowel" {
  marks = Mark.all.flat_map(mark => mark.spellings.char_list())
    + ":°˚˜⁀\u{361}\u{35C}\u{348}\u{327}".char_list()
  for code in 0..0x10000 {
    typed = Char.of(u32(code)) else continue
    if not is_letter(likeliest(typed)) or lookalike_of(typed) is none { continue }
    for after in marks + "aǝɚ".char_list() {
      expect classify(['a', typed, after])[1].suspicion is not none
    }

    for tie in ['\u{361}', '\u{35C}', '⁀'] {
      expect classify(['k', tie, typed])[2].suspicion is not none
    }
  }
}
