import ../picking { text_from }
import ./changes { value_of }
import ./features { Feature }
import ./naming { name_of }
import ./review { review }
import ./samples { Sample, spell }
import ./transcription { Transcription, transcribe }

// A problem's title is left out, since it may spell its sound.
fn features_and_checks(transcription: Transcription) -> List<Text> {
  transcription.sounds.map(sound => name_of(sound.phones))
    + transcription.sounds.flat_map(sound => Feature.all.map(it => value_of(sound, it) else ""))
    + review(transcription)
      .map(problem => "{problem.severity.name}, {problem.fixes.size} fixes")
      .sorted()
}

// Tries brackets round each run of marks that are in sounds.
fn expect_brackets_change_nothing(text: Str) {
  plain = transcribe(text)
  characters = plain.characters()
  typed = characters.map(character => "{character.typed}")
  for from in 0..characters.size {
    for last in from..characters.size {
      if characters[last].role is not :mark | :prefix or plain.sound_at(last) is none { break }
      marks = typed[from..last + 1].join("")
      bracketed = "{typed[..from].join("")}({marks}){typed[last + 1..].join("")}"
      read = transcribe(bracketed)
      expect (bracketed, features_and_checks(read)) == (bracketed, features_and_checks(plain))
      expect read.sound_at(from) == plain.sound_at(from)
      expect read.sound_at(last + 2) == plain.sound_at(last)
    }
  }
}

test "brackets round any marks of a sound leave its features and its checks alone" (
  sample: Sample,
) {
  expect_brackets_change_nothing(spell(sample))
}

// How most of these are read depends on what's beside them.
const fragments = "tkdacɚʧ3!|?,'~:· ˈ˥ʰⁿˀːʳ\u{361}\u{325}\u{327}()".char_list().map(it => "{it}")
  + ["(ː)", "(ʰ)", "(')", "(ə)", "(ʰ')"]

type Picks = List<u8> where it.size <= 10

test "brackets round any marks of a word leave its sounds and its checks alone" (picks: Picks) {
  expect_brackets_change_nothing(text_from(fragments, picks))
}

test "brackets don't change how a mark and its neighbors are read" {
  set_time_limit(120s)
  for before in ["", "a", "k", "d\u{325}", "t\u{361}", "c", "a3", "a!", "a|", "a,", "k'", "a˥"] {
    for mark in "ʰⁿˀː'~\u{327}".chars {
      for after in fragments { expect_brackets_change_nothing("{before}{mark}{after}") }
    }
  }
}
