// Finds what's contradictory, needless or unknown within one sound.
import unicode
import ./characters { Character }
import ./conflicts { clash, misfit }
import ./glyphs { code_point, glyph, is_invisible }
import ./letters { articulation_of }
import ./marks { Mark }
import ./parts { Marking, Part, parts_of }
import ./phone { Phone }
import ./problem { Fix, Problem, Severity, problem_at, removal, replacement }
import ./ties { have_clashing_marks }
import ./transcription { Sound }

pub fn check_sound(sound: Sound) -> List<Problem> {
  var problems = List<Problem>()
  for segment in sound.segments {
    for part in segment.parts {
      problems += check_markings(part)
      problems += segment.overruled(part).filter_map(mark => overruled_mark(mark, part))
      problems += part.unknown.map(character => unknown_mark(character, part))
    }
  }

  problems += sound.piece.characters.filter_map(check_letter)
  if check_tie(sound) is some(found) { problems.push(found) }
  problems
}

fn check_markings(part: Part) -> List<Problem> {
  var problems = List<Problem>(), seen = List<Marking>(), repeats = List<Marking>()
  for marking in part.markings {
    if not seen.any(other => other.mark == marking.mark) {
      if check_marking(marking, seen, part) is some(found) { problems.push(found) }
      seen.push(marking)
    } else if not repeats.any(other => other.mark == marking.mark) {
      repeats.push(marking)
    }
  }

  problems + repeats.map(marking => {
    title = "{part.letter} is marked {marking.mark.label} twice"
    problem_at(marking.source, :note, title, "Once is enough.", fixes: removals([marking]))
  })
}

fn check_marking(marking: Marking, earlier: [Marking], part: Part) -> Problem? {
  (mark, source) = (marking.mark, marking.source)
  for other in earlier {
    reason = clash(other.mark, mark) else continue
    title = "{part.letter} is marked both {other.mark.label} and {mark.label}"
    return problem_at(source, :contradiction, title, reason, fixes: removals([other, marking]))
  }

  fixes = removals([marking])
  if misfit(mark, part.articulation(), part.marks()) is some(reason) {
    title = "{part.letter} can’t be {mark.label}"
    return problem_at(source, :contradiction, title, reason, fixes: fixes)
  }

  // A mark that a later one contradicts is reported with that one.
  if part.marks().any(other => clash(mark, other) is not none) { return none }
  reason = try oddity(marking, part)
  problem_at(source, :note, "{mark.label} mark on {part.letter}", reason, fixes: fixes)
}

// A mark that's built into its letter, as in ɚ, can't be removed by itself.
fn removals(markings: [Marking]) -> List<Fix> {
  separate = markings.filter(it => it.source.role != :letter)
  separate.map(it => Fix {
    ..removal(it.source),
    label: "Remove {it.mark.label} {glyph(it.source.typed)}",
  })
}

// Says why a mark that's possible is unlikely to be what the writer wanted.
fn oddity(marking: Marking, part: Part) -> Str? {
  articulation = try part.articulation()
  match (marking.mark, part.letter, articulation) {
    (:rising_tone, 's' | 'z' | 'c' | 'j', _) =>
      "In the IPA this is a tone. Other notations write š, ž, č and ǰ for [ʃ], [ʒ], [t͡ʃ] and [d͡ʒ]."
    (:nasalized, 'n', _) => "The letter is already nasal. The ñ of Spanish spelling is [ɲ]."
    (:nasalized, _, :consonant(consonant)) if consonant.manner == :nasal =>
      "The letter is already nasal."
    (:syllabic, _, :vowel(_)) => "A vowel is already syllabic."
    (:voiceless, _, _) if articulation.voicing() == :voiceless => "The letter is already voiceless."
    (:voiced, _, _) if articulation.voicing() == :voiced => "The letter is already voiced."
    else => none
  }
}

// A mark that's only shared is reported on the letter that it was typed on.
fn overruled_mark(mark: Mark, part: Part) -> Problem? {
  marking = try part.markings.first_where(it => it.mark == mark)
  title = "{mark.label} mark on {part.letter} isn’t in the description"
  detail = "The tied letters are described as one sound, and another of them decides this."
  problem_at(marking.source, :note, title, detail, fixes: removals([marking]))
}

fn unknown_mark(character: Character, part: Part) -> Problem {
  symbol = character.typed
  if is_invisible(symbol) {
    title = "invisible character {code_point(symbol)} after {part.letter}"
    detail = "It’s shown here as ▯. It probably came along with the paste."
    return problem_at(character, :unknown, title, detail, fixes: [removal(character)])
  }

  detail = "This page doesn’t know {code_point(symbol)}. It stays with its sound."
  problem_at(character, :unknown, "mark {glyph(symbol)} on {part.letter}", detail)
}

fn check_letter(character: Character) -> Problem? {
  if character.role != :letter { return none }
  if parts_of([character]).all(part => part.articulation() is not none) { return none }
  lower = unicode.lower_char(character.typed)
  title = "letter {glyph(character.typed)}"
  if articulation_of(lower) is none {
    return problem_at(
      character,
      :unknown,
      title,
      "{code_point(character.typed)} isn’t on the IPA chart.",
    )
  }

  problem_at(character, :unknown, title, "The IPA has no capitals.", fixes: [
    replacement(character, "{lower}"),
  ])
}

fn check_tie(sound: Sound) -> Problem? {
  unmarked = sound.piece.characters.filter(character => character.role != :mark)
  tie = try unmarked.last_where(character => character.role == :tie)
  fixes = [removal(tie)]
  if unmarked.last() == tie {
    detail = "A tie bar is typed between the two letters that it joins."
    return problem_at(tie, :misplaced, "tie bar with no second letter", detail, fixes: fixes)
  }

  [first, second, ..] = sound.phones else return none
  detail = try tie_oddity(first, second)
  severity: Severity = if have_clashing_marks(first, second) and first.vowel() is none {
    :contradiction
  } else {
    :note
  }

  problem_at(tie, severity, "unusual tie in {sound.spelling()}", detail, fixes: fixes)
}

fn tie_oddity(first: Phone, second: Phone) -> Str? {
  match (try first.articulation, try second.articulation) {
    (:vowel(_), :vowel(_)) => none
    (:consonant(_), :consonant(_)) if have_clashing_marks(first, second) =>
      "The marks on the two letters contradict each other."
    (:consonant(a), :consonant(b)) if a.voicing != b.voicing =>
      "One letter is voiced and the other isn’t."
    (:consonant(_), :consonant(_)) =>
      "These don’t make an affricate or a double articulation, but they count as one sound."
    else =>
      "It joins a consonant and a vowel. A tie bar is typed between the two letters that it joins."
  }
}
