// Builds a sound up one character at a time, to show what each of them adds.
import ./characters { Character }
import ./conflicts { usable_marks }
import ./glyphs { code_point, is_invisible }
import ./marks { effect }
import ./naming { name_of }
import ./parts { Part, parts_of }
import ./transcription { Sound, phones_of }

const set_aside = "This contradicts the rest of the sound, so it’s left out of the description."

pub data Step {
  character: Character,
  title: Text,
  detail: Text,
  // What the sound is called so far. It's empty until there's a letter.
  name: Text,
}

pub fn steps_of(sound: Sound) -> List<Step> {
  // Every character gets a step, whether or not the page knows it.
  claim result.map(step => step.character) == sound.piece.characters

  characters = sound.piece.characters
  parts = parts_of(characters)
  var steps = List<Step>()
  for at, character in characters {
    (title, detail) = explain(character, parts)
    steps.push(Step { character, title, detail, name: name_of(phones_of(characters[..at + 1])) })
  }

  steps
}

fn explain(character: Character, parts: [Part]) -> (Text, Text) {
  if character.role == :letter { return ("letter", explain_letter(character)) }
  if character.role == :tie {
    return ("tie bar", "The letters on either side make one sound.")
  }

  for part in parts {
    if part.markings.first_where(marking => marking.source == character) is some(marking) {
      is_used = usable_marks(part.articulation(), part.marks()).has(marking.mark)
      return (marking.mark.label, if is_used { effect(marking.mark) } else { set_aside })
    }

    if part.unknown.has(character) { return explain_unknown(character.typed) }
  }

  ("cedilla", "This is part of the letter ç, and not a separate mark.")
}

fn explain_letter(character: Character) -> Text {
  match phones_of([character]).last()?.articulation {
    some(:consonant(consonant)) => "{consonant.place.gesture}, and {consonant.manner.airflow}."
    some(:vowel(vowel)) => "The tongue is {vowel.height.gesture} and {vowel.backness.gesture}, and the lips are {vowel.rounding.name}."
    none => "This letter isn’t on the IPA chart. It still counts as a sound."
  }
}

fn explain_unknown(symbol: Char) -> (Text, Text) {
  title = if is_invisible(symbol) { "invisible character" } else { "unknown mark" }
  (
    "{title} {code_point(symbol)}",
    "This page doesn’t know what it means, so it keeps it with its sound.",
  )
}
