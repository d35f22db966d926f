import ../picking { text_from }
import ./characters { classify }
import ./helpers { has_contradiction_in, names_in }
import ./letters { letters }
import ./marks { Mark }
import ./problem { mend_lookalikes }
import ./samples { Sample, spell }
import ./transcription { transcribe }

// Writes the text as it's read, with a star after each guess that the page isn't sure of.
fn as_read(text: Str) -> Text {
  classify(text.char_list())
    .map(character => {
      is_guess = character.suspicion is some(suspicion) and not suspicion.is_sure
      if is_guess { "{character.meant}*" } else { "{character.meant}" }
    })
    .join("")
}

expect as_read("'gεtǝ:") == "ˈɡɛtəː"
expect as_read("\u{441}\u{430}\u{440}") == "cap"
expect as_read("bIt") == "bɪ*t"

test "an apostrophe is read as an ejective only after a voiceless plosive, fricative or click" {
  expect as_read("ə'baʊt") == "əˈbaʊt"
  expect as_read("k'a") == "kʼ*a"
  expect as_read("t̪’") == "t̪ʼ*"
  expect as_read("ɪk'sɛpt") == "ɪkˈ*sɛpt"
  expect as_read("ɪn'ʌf") == "ɪnˈʌf"
  expect as_read("k͡ǃ'a d̥͡ʒ'a") == "k͡ǃʼ*a d̥͡ʒʼ*a"
  expect as_read("l̥'a kʰ'a t̥ad'a 'ⁿda") == "l̥ˈ*a kʰˈa t̥adˈa ˈⁿda"
}

test "punctuation and tone numbers are left alone where they make sense" {
  expect as_read(",a, b!") == "ˌa, b!"
  expect as_read("!a?a a?") == "ǃaʔa aʔ*"
  expect as_read("‘a·b∅") == "ˈ*aˑ*bø*"
  expect as_read("a | a |a") == "a | a |*a"
  expect as_read("a~ a ~ e") == "a\u{303} a ~ e"
  expect as_read("ma3~ma3·ma") == "ma3~ma3ˑ*ma"
  expect as_read("b3:d ma3 ma35 ma13la") == "bɜ*ːd ma3 ma35 ma13la"
}

test "anything that resembles a letter is suspected if it has a mark, a tie bar or a vowel" {
  marks = Mark.all.flat_map(mark => mark.spellings.char_list())
    + ":°˚˜⁀\u{361}\u{35C}\u{348}\u{327}".char_list()
  for code in 0..0x10000 {
    typed = Char.of(u32(code)) else continue
    if not is_letter(likeliest(typed)) or lookalike_of(typed) is none { continue }
    for after in marks + "aǝɚ".char_list() {
      expect classify(['a', typed, after])[1].suspicion is not none
    }

    for tie in ['\u{361}', '\u{35C}', '⁀'] {
      expect classify(['k', tie, typed])[2].suspicion is not none
    }
  }
}

const fragments = "ak~,!ˈ.˥1-/‿ \nː:ⁿ\u{348}\u{361}".char_list().map(it => "{it}") + ["", "(ʰ)"]

// Gives the position of each flagged ~, comma and !, and whether the rule makes it a guess.
fn separators_in(text: Str) -> List<(Size, Bool)> {
  transcription = transcribe(text)
  characters = transcription.characters()
  characters.filter(it => it.typed is '~' | ',' | '!' and it.suspicion is not none).map(flagged => {
    word = characters.filter(it => {
      characters[min(it.at, flagged.at)..max(it.at, flagged.at)].all(c => c.typed is not ' ' | '\n')
    })

    sounds = word.filter(it => it.role == :letter)
    is_exception = flagged.typed == '!'
      and transcription.sounds.any(it => it.piece.characters.has(flagged) and it.spelling() != "!")
    is_inside = sounds.any(it => it.at < flagged.at) and sounds.any(it => it.at > flagged.at)
    (flagged.at, is_inside and not is_exception)
  })
}

fn expect_guesses_are_left(text: Str) {
  characters = transcribe(text).characters()
  for (at, is_guess) in separators_in(text) {
    // Before these, the page can't tell whether a sound follows, so it may guess at a word's edge.
    if not is_guess and characters[at].typed != '!' {
      if characters.get(at + 1)?.typed is some('ⁿ' | '(' | '!') { continue }
    }

    // Each character is mended by itself.
    is_left = mend_lookalikes([characters[at]]) == "{characters[at].typed}"
    expect (text, at, is_left) == (text, at, is_guess)
  }
}

test "Fix lookalikes leaves a ~, a comma or a bare ! just inside a word, whatever is beside it" {
  set_time_limit(120s)
  (start, separator, end) = (each("", "a"), each("~", ",", "!"), each("", "a"))
  for before in fragments {
    for after in fragments {
      expect_guesses_are_left("{start}{before}{separator}{after}{end}")
    }
  }
}

test "Fix lookalikes leaves a ~, a comma or a bare ! just inside a word of any text" (
  picks: List<u8>,
) {
  expect_guesses_are_left(text_from(fragments, picks))
}

// Whether an ejective mark after the sound would apply, and contradict nothing.
fn makes_ejective(sound: Str) -> Bool {
  names_in("{sound}ʼ")[0].contains("ejective") and not has_contradiction_in("{sound}ʼ")
}

fn expect_ejective_is_offered(sound: Str) {
  if not makes_ejective(sound) { return }
  for after in ["a", "t", ""] {
    apostrophe =
      transcribe("{sound}'{after}").characters().first_where(it => it.typed == '\'')?.suspicion
    expect apostrophe is some(suspicion) and not suspicion.is_sure and suspicion.options.has('ʼ')
  }
}

test "an apostrophe isn't surely stress after any letter that could be an ejective" {
  for letter in letters {
    for ring in ["", "\u{325}", "\u{30A}"] { expect_ejective_is_offered("{letter.symbol}{ring}") }
  }
}

test "an apostrophe isn't surely stress after any sound that could be an ejective" (
  sample: Sample,
) {
  // An ejective mark that's already there would answer for the new one.
  expect_ejective_is_offered(spell(sample).replace("ʼ", ""))
}
