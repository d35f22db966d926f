import ../picking { text_from }
import ./changes { changes_between, value_of }
import ./features { Feature }
import ./helpers { fixed, names_in, problems_in }
import ./marks { Mark }
import ./naming { name_of }
import ./problem { mend_lookalikes }
import ./review { review }
import ./samples { Sample, spell }
import ./steps { steps_of }
import ./tiles { words_of }
import ./transcription { Transcription, transcribe }

// Writes the tiles of the first word, signs among them, with a space between them.
fn tiles(text: Str) -> Text {
  transcription = transcribe(text)
  spellings = words_of(transcription)[0].map(tile => match tile {
    :sound(index) => transcription.sounds[index].spelling()
    :sign(spelling, _, _) | :stray(spelling) => spelling
  })

  spellings.join(" ")
}

test "a length sign in brackets is its vowel's, and is optional" {
  expect tiles("[bi(ː)n]") == "[ b i(ː) n ]" and problems_in("[bi(ː)n]").is_empty()
  expect names_in("[bi(ː)n]")[1] == "long close front unrounded vowel (optionally long)"
  expect names_in("[bi(:)n]") == names_in("[bi(ː)n]")
    and problems_in("[bi(:)n]") == ["lookalike: colon"]
  (optional, long) = (transcribe("[bi(ː)n]").sounds, transcribe("[biːn]").sounds)
  for at in 1..3 {
    expect changes_between(optional[at - 1], optional[at])
      == changes_between(long[at - 1], long[at])
  }
}

test "a raised letter takes its brackets to whichever sound it belongs to" {
  expect tiles("[t(ʰ)ɒp]") == "[ t(ʰ) ɒ p ]" and tiles("[a(ʰ)t]") == "[ a (ʰ)t ]"
  expect names_in("[t(ʰ)ɒp]")[0] == "aspirated voiceless alveolar plosive (optionally aspirated)"
  expect names_in("[a(ʰ)t]") == [
    "open front unrounded vowel",
    "preaspirated voiceless alveolar plosive (optionally preaspirated)",
  ]
  expect tiles("ˈ(ⁿ)da") == "ˈ (ⁿ)d a" and problems_in("ˈ(ⁿ)da").is_empty()
  expect tiles("a(ːʰ)t") == "a(ː ʰ)t"
}

test "brackets may be in a tie, side by side or inside others" {
  expect tiles("t(ʲ)\u{361}sa") == "t(ʲ)\u{361}s a" and tiles("t͡(ʲ)sa") == "t͡(ʲ)s a"
  expect tiles("k(ʷ)(ʰ)a") == "k(ʷ)(ʰ) a" and tiles("k(ʷ(ʰ))a") == "k(ʷ(ʰ)) a"
  expect tiles("(a(ː))") == "( a(ː) )"
}

test "a description says which of its marks are optional, and no others" {
  expect names_in("k(ʷ)ʰ")
    == ["aspirated labialized voiceless velar plosive (optionally labialized)"]
  expect names_in("k((ʷ)ʰ)ː")[0].ends_with("plosive (optionally aspirated, optionally labialized)")
  expect names_in("d͡ʒ(\u{30A})") == ["voiceless postalveolar affricate (optionally voiceless)"]
  expect names_in("a(\u{301})")
    == ["open front unrounded vowel, with high tone (optional high tone)"]
  expect names_in("t(\u{32A})\u{361}ʃ") == ["voiceless postalveolar affricate (optional mark ◌̪)"]
}

test "any mark is named as optional, by its sound and by its last step" {
  for mark in Mark.all {
    for symbol in mark.spellings.chars {
      sound = transcribe(if mark.goes_before() { "({symbol})Q" } else { "Q({symbol})" }).sounds[0]
      expect sound.name().replace("optionally", "optional").ends_with("(optional {mark.label})")
      expect steps_of(sound).last()?.name == sound.name()
    }
  }
}

test "an optional mark is checked as any other is" {
  for text in ["[\u{12D}(ː)]", "[i\u{306}(ː)]"] {
    expect problems_in(text) == ["contradiction: i is marked both extra-short and long"]
    expect names_in(text) == ["close front unrounded vowel (optional mark ː)"]
  }

  expect tiles("/fɑː(ʳ)/") == "/ f ɑː(ʳ) /" and problems_in("/fɑː(ʳ)/") == ["unknown: mark ʳ on ɑ"]
  expect review(transcribe("/fɑː(ʳ)/"))[0].detail.contains("U+02B3")
  expect names_in("/fɑː(ʳ)/")[1]
    == "long open back unrounded vowel, with unknown mark U+02B3 (optional mark ʳ)"
}

test "brackets that are empty or unclosed, or hold more than marks, are signs" {
  expect tiles("[ˈbʌt(ə)n]") == "[ ˈ b ʌ t ( ə ) n ]" and names_in("[ˈbʌt(ə)n]").size == 5
  expect names_in("[(ˌ)ʌn]").size == 2 and problems_in("[(ˌ)ʌn]").is_empty()
  for rest in "()ː;(ː;ː);(ː());(ːt);(\u{361})i;(⁀)i;(ː˥);(ː5);(ːˈ)t;(ː );[ː]".split(';') {
    for character in transcribe("a{rest}").characters() {
      expect not character.is_optional and not character.role.is_bracket()
    }
  }
}

test "an apostrophe in brackets is optional only where it's read as a mark" {
  expect tiles("k(')a") == "k(') a" and tiles("ɪk(')sɛ") == "ɪ k ( ' ) s ɛ"
  expect tiles("k(')(ʰ')a") == "k(') ( ʰ ' ) a"
  expect mend_lookalikes(transcribe("(')ʌ(:)n").characters()) == "(')ʌ(ː)n"
}

test "marks with no sound to go to are out of place" {
  expect tiles("[(ː)a]") == "[ ( ː ) a ]"
    and problems_in("[(ː)a]") == ["misplaced: ː has no letter"]
  expect problems_in("a (ː)") == problems_in("a˥(ː)") == ["misplaced: ː has no letter"]
}

test "a fix takes away the brackets that it empties in a sound, and no others" {
  expect fixed("t(˭)ʰa()") == ["tʰa()", "t(˭)a()"]
  expect fixed("t(˭ʰ)") == ["t(ʰ)", "t(˭)"]
  expect fixed("(d((ʼ))\u{361}z)") == ["(d͡z)"]
  expect fixed("bi(:)n") == ["bi(ː)n"] and fixed("(ː)a") == ["()a"]
}

test "mending a lookalike among optional marks leaves the sound as it was described" {
  text = "t(\u{31A}~)"
  expect names_in(mend_lookalikes(transcribe(text).characters())) == names_in(text)
}

// A problem's title is left out, since it may spell its sound.
fn features_and_checks(transcription: Transcription) -> List<Text> {
  transcription.sounds.map(sound => name_of(sound.phones))
    + transcription.sounds.flat_map(sound => Feature.all.map(it => value_of(sound, it) else ""))
    + review(transcription)
      .map(problem => "{problem.severity.name}, {problem.fixes.size} fixes")
      .sorted()
}

// Tries brackets round each run of marks that are in sounds.
fn expect_brackets_change_nothing(text: Str) {
  plain = transcribe(text)
  characters = plain.characters()
  typed = characters.map(character => "{character.typed}")
  for from in 0..characters.size {
    for last in from..characters.size {
      if characters[last].role is not :mark | :prefix or plain.sound_at(last) is none { break }
      marks = typed[from..last + 1].join("")
      bracketed = "{typed[..from].join("")}({marks}){typed[last + 1..].join("")}"
      read = transcribe(bracketed)
      expect (bracketed, features_and_checks(read)) == (bracketed, features_and_checks(plain))
      expect read.sound_at(from) == plain.sound_at(from)
      expect read.sound_at(last + 2) == plain.sound_at(last)
    }
  }
}

test "brackets round any marks of a sound leave its features and its checks alone" (
  sample: Sample,
) {
  expect_brackets_change_nothing(spell(sample))
}

// How most of these are read depends on what's beside them.
const fragments = "tkdacɚʧ3!|?,'~:· ˈ˥ʰⁿˀːʳ\u{361}\u{325}\u{327}()".char_list().map(it => "{it}")
  + ["(ː)", "(ʰ)", "(')", "(ə)", "(ʰ')"]

type Picks = List<u8> where it.size <= 10

test "brackets round any marks of a word leave its sounds and its checks alone" (picks: Picks) {
  expect_brackets_change_nothing(text_from(fragments, picks))
}

test "brackets don't change how a mark and its neighbors are read" {
  set_time_limit(120s)
  for before in ["", "a", "k", "d\u{325}", "t\u{361}", "c", "a3", "a!", "a|", "a,", "k'", "a˥"] {
    for mark in "ʰⁿˀː'~\u{327}".chars {
      for after in fragments { expect_brackets_change_nothing("{before}{mark}{after}") }
    }
  }
}
