// Finds the lines of Every sound that have each word of a search.
import unicode
import ./parts { cedilla }
import ./sound_list { Line }

pub fn search(lines: [Line], query: Str) -> List<Line> {
  sought = unicode.nfd(query)
  words = unicode.words(sought)
  lines.filter(line => words.all(word => is_in_sound(word, line) or begins_term(word, line)))
}

fn is_in_sound(word: Str, line: Line) -> Bool {
  line.sound.contains(word) or is_part_of(word, line.decomposed)
}

// Decomposing puts the marks below a letter before those above it. So the word's last marks may
// come after others in the sound, as the tilde of ã does in ã̰.
fn is_part_of(word: Str, sound: Str) -> Bool {
  if not word.chars.all(symbol => sound.contains("{symbol}")) { return false }
  (head, marks) = unicode.split_suffix_where(word, is_combining)
  for (at, _) in unicode.char_indices(sound) {
    after = sound[at..].strip_prefix(head) else continue
    others = other_marks(unicode.split_prefix_where(after, is_combining).0, marks) else continue

    // In the IPA, ç is a letter of its own, and not a c.
    splits_letter = head.ends_with("c") and others.has(cedilla) and not marks.contains("{cedilla}")
    if not splits_letter { return true }
  }

  false
}

// Gives the rest of a letter's marks, if they can be spelled with these ones first.
fn other_marks(all: Str, first: Str) -> List<Char>? {
  var others = all.char_list()
  for mark in first.chars { _ = others.remove(try others.find(mark)) }
  if unicode.nfd(first + Text.from_chars(others)) == all { others } else { none }
}

fn is_combining(symbol: Char) -> Bool { unicode.mark_category(symbol) is not none }

// A word begins after a space, a hyphen, or the bracket of "(optionally long)".
fn begins_term(word: Str, line: Line) -> Bool {
  terms = unicode.lower_simple(" {line.name} {line.voicing} {line.place} {line.manner}")
  start = unicode.lower_simple(word)
  " -(".chars.any(before => terms.contains("{before}{start}"))
}
