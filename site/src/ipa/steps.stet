// Builds a sound up one character at a time, to show what each of them adds.
import ./articulation { Articulation }
import ./characters { Character }
import ./glyphs { code_point, is_invisible }
import ./letters { articulation_of }
import ./lookalikes { lookalike_of }
import ./marks { effect }
import ./parts { cedilla }
import ./ties { Segment }
import ./transcription { Sound, name_so_far, phones_of }

const set_aside = "This contradicts the rest of the sound, so it’s left out of the description."
const decided_elsewhere = "Another letter of the tie decides this, so it isn’t in the description."

// Each name is worked out afresh, which would take too long on a pile of thousands of marks.
const most_names = 40

pub data Step {
  character: Character,
  title: Text,
  detail: Text,
  // What the sound is called so far. It's empty before its letter is whole, and deep in a pile of
  // marks.
  name: Text,
}

pub fn steps_of(sound: Sound) -> List<Step> {
  // Every character gets a step, whether or not the page knows it.
  claim result.map(step => step.character) == sound.piece.characters

  characters = sound.piece.characters
  marks = explain_marks(sound.segments)
  parts = sound.segments.flat_map(segment => segment.parts)
  letters = Map.of(parts, part => (part.at, part.letter))
  var steps = List<Step>(), awaits_cedilla = false
  for at, character in characters {
    // Decomposing splits ç in two, and its c isn't the letter c.
    if letters.get(character.at) == 'ç' { awaits_cedilla = true }
    if character.meant == cedilla { awaits_cedilla = false }

    explained: (Text, Text) = match character.role {
      :letter if awaits_cedilla => ("letter", explain_articulation(articulation_of('ç')))
      :letter => ("letter", explain_letter(character))
      :tie => ("tie bar", "The letters on either side make one sound.")
      :prefix_bracket | :mark_bracket => explain_bracket(character.typed)
      else => marks.get(character.at) else ("cedilla", "This is part of the letter ç.")
    }

    is_named = not awaits_cedilla and (at < most_names or at == characters.size - 1)
    name = if is_named { name_so_far(characters[..at + 1]) } else { "" }
    steps.push(Step { character, title: titled(explained.0, character), detail: explained.1, name })
  }

  steps
}

// Gives a title and a detail for each mark, by its position.
fn explain_marks(segments: [Segment]) -> Map<Size, (Text, Text)> {
  var explained = Map<Size, (Text, Text)>()
  for segment in segments {
    for part in segment.parts {
      (usable, overruled) = (part.usable_marks(), segment.overruled(part))
      for marking in part.markings {
        detail = match marking.mark {
          mark if not usable.has(mark) => set_aside
          mark if overruled.has(mark) => decided_elsewhere
          mark => effect(mark)
        }

        explained[marking.source.at] = (marking.mark.label, detail)
      }

      for character in part.unknown { explained[character.at] = explain_unknown(character.typed) }
    }
  }

  explained
}

// A letter such as ɚ has a mark built in.
fn explain_letter(character: Character) -> Text {
  phone = phones_of([character])[0]
  explain_articulation(phone.articulation) + phone.marks.map(mark => " {effect(mark)}").join("")
}

fn explain_articulation(articulation: Articulation?) -> Text {
  match articulation {
    some(:consonant(consonant)) => {
      gestures = consonant.places().map(place => "{place.gesture}").join(". ")
      "{gestures}, and {consonant.manner.airflow}."
    }
    some(:vowel(vowel)) => "The tongue is {vowel.height.gesture} and {vowel.backness.gesture}, and the lips are {vowel.rounding.name}."
    none => "This letter isn’t on the IPA chart. It still counts as a sound."
  }
}

table explain_bracket(symbol: Char) -> (Text, Text) {
  '('  => ("opening bracket", "Marks in round brackets are optional, so a speaker may go without them.")
  else => ("closing bracket", "The optional marks end here.")
}

fn explain_unknown(symbol: Char) -> (Text, Text) {
  title = if is_invisible(symbol) { "invisible character" } else { "unknown mark" }
  (
    "{title} {code_point(symbol)}",
    "This page doesn’t know what it means, so it keeps it with its sound.",
  )
}

fn titled(title: Str, character: Character) -> Text {
  if character.meant == character.typed { return title }
  name = lookalike_of(character.typed)?.name else "lookalike"
  if character.role == :letter {
    "{name}, read as {character.meant}"
  } else {
    "{name}, read as {title}"
  }
}
