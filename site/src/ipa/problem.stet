// Something to point out in a transcription, and the ways to mend it.
import unicode
import ./characters { Character }
import ./glyphs { glyph }
import ./grouping { group }

// The worst come first.
pub table Severity | label: Str {
  contradiction    | "Contradiction"
  lookalike        | "Lookalike"
  misplaced        | "Out of place"
  unknown          | "Unknown"
  note             | "Note"
}

// Puts `replacement` in place of the character at each of the positions.
pub data Fix { label: Text, positions: List<Size>, replacement: Text = "" }

pub data Problem {
  severity: Severity,
  title: Text,
  detail: Text,
  positions: List<Size>,
  fixes: List<Fix> = [],
}

pub fn problem_at(
  character: Character,
  severity: Severity,
  title: Str,
  detail: Str,
  fixes: List<Fix> = [],
) -> Problem {
  Problem { severity, title, detail, positions: [character.at], fixes }
}

pub fn removal(character: Character) -> Fix {
  Fix { label: "Remove {glyph(character.typed)}", positions: [character.at] }
}

pub fn replacement(character: Character, by: Str) -> Fix {
  Fix { label: "Use {by}", positions: [character.at], replacement: by }
}

pub fn apply(fix: Fix, characters: [Character]) -> Text {
  positions = Set.of(fix.positions)
  var kept = List<Char>()
  for piece in group(characters) {
    for character in piece.characters {
      if positions.has(character.at) {
        kept += fix.replacement.char_list()
      } else if character.typed == ')' and kept.last() == '(' and piece.is_sound() {
        // Brackets that the fix has emptied would cut their sound in two.
        _ = kept.pop()
      } else {
        kept.push(character.typed)
      }
    }
  }

  composed(kept)
}

fn composed(symbols: [Char]) -> Text { unicode.nfc(Text.from_chars(symbols)) }

pub fn is_sure_lookalike(character: Character) -> Bool {
  character.suspicion is some(suspicion) and suspicion.is_sure
}

pub fn mend_lookalikes(characters: [Character]) -> Text { composed(mended(characters)) }

fn mended(characters: [Character]) -> List<Char> {
  // Nothing is added or removed, and nothing changes that wasn't flagged as a sure lookalike.
  claim result.size == characters.size
  claim every i, character in characters {
    result[i]
      == if character.suspicion?.is_sure == true { character.meant } else { character.typed }
  }

  characters.map(it => if is_sure_lookalike(it) { it.meant } else { it.typed })
}
