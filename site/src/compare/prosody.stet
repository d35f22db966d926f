// Gives each stress mark and tone to the sound that it belongs to, and says how two sounds differ
// in them.
import ../ipa/signs { sign_of }
import ../ipa/transcription { Sound, Transcription }

pub data Prosody { stress: List<Char> = [], tone: List<Char> = [] }

// Whether it's a vowel or a syllabic consonant.
pub fn takes_prosody(sound: Sound) -> Bool {
  sound.has_vowel() or sound.phones.any(phone => phone.marks.has(:syllabic))
}

// Gives a Prosody for each sound. `takers` says which of them can have stress or a tone.
pub fn prosody_of(transcription: Transcription, takers: [Bool]) -> List<Prosody> {
  var found = List<Prosody>(), waiting_stress = List<Char>(), last_taker: Size? = none
  for piece in transcription.pieces {
    first = piece.characters[0]
    if piece.is_sound() and takers[found.size] {
      last_taker = found.size
      found.push(Prosody { stress: replace(edit waiting_stress, []) })
    } else if piece.is_sound() {
      found.push(Prosody {})
    } else if first.role == :stress {
      waiting_stress.push(first.meant)
    } else if first.role == :tone and last_taker is some(index) {
      found[index].tone += piece.characters.map(character => character.typed)
    } else if first.typed.is_space() {
      waiting_stress.clear()
      last_taker = none
    }
  }

  found
}

pub data Note { reference: Prosody, mine: Prosody }

pub fn note_between(reference: Prosody, mine: Prosody) -> Note? {
  if reference.stress == mine.stress and is_same_tone(reference, mine) { return none }
  Note { reference, mine }
}

fn is_same_tone(a: Prosody, b: Prosody) -> Bool { a.tone.map(lowered) == b.tone.map(lowered) }

// A tone number is the same whether or not it's raised.
fn lowered(symbol: Char) -> Char {
  digit = "⁰¹²³⁴⁵⁶⁷⁸⁹".char_list().find(symbol) else return symbol
  "0123456789".char_list()[digit]
}

pub fn Note.text(self) -> Text {
  var clauses = List<Text>()
  if @reference.stress != @mine.stress {
    clauses.push(contrast(stress_phrase(@reference), stress_phrase(@mine)))
  }

  if not is_same_tone(@reference, @mine) {
    clauses.push(contrast(tone_phrase(@reference), tone_phrase(@mine)))
  }

  clauses.join("; ")
}

fn contrast(reference: Str, mine: Str) -> Text {
  if mine.is_empty() { return "{reference} only in the reference" }
  if reference.is_empty() { return "{mine} only in mine" }
  "{reference} in the reference, {mine} in mine"
}

fn stress_phrase(prosody: Prosody) -> Text {
  prosody.stress.filter_map(sign_of).map(sign => "{sign.label}").join(" and ")
}

fn tone_phrase(prosody: Prosody) -> Text {
  if prosody.tone.is_empty() { "" } else { "tone {Text.from_chars(prosody.tone)}" }
}
