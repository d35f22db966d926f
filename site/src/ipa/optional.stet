// Says which of a sound's marks were typed in round brackets.
import ./characters { Character }
import ./glyphs { glyph }
import ./marks { Mark }
import ./ties { Segment }

// What follows the sound's name, as in " (optionally long)".
pub fn optional_note(characters: [Character], segments: [Segment]) -> Text {
  claim result.is_empty() == not characters.any(character => character.is_optional)

  optional = characters.filter(character => character.is_optional)
  if optional.is_empty() { return "" }
  shown = shown_marks(segments)
  terms = optional.map(character => optional_term(character, shown.get(character.at)))

  // Unicode reorders marks when a lookalike between them is mended, so the terms are sorted.
  " ({terms.sorted().join(", ")})"
}

// A mark that's unknown or left out is only pointed to, since the sound isn't what its label says.
fn optional_term(character: Character, shown: Mark?) -> Text {
  match shown {
    none => "optional mark {glyph(character.meant)}"
    some(mark) if mark.feature == :tone => "optional {mark.label}"
    some(mark) => "optionally {mark.label}"
  }
}

// Gives the marks that the description shows, by their positions.
fn shown_marks(segments: [Segment]) -> Map<Size, Mark> {
  var shown = Map<Size, Mark>()
  for segment in segments {
    for part in segment.parts {
      marks = part.usable_marks().filter(mark => segment.bears_out(part, mark))
      for marking in part.markings {
        if marks.has(marking.mark) { shown[marking.source.at] = marking.mark }
      }
    }
  }

  shown
}
