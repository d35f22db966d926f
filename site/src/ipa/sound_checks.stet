// Finds what's contradictory, needless or unknown within one sound.
import unicode
import ./characters { Character }
import ./conflicts { clash, misfit }
import ./glyphs { code_point, glyph, is_invisible }
import ./letters { articulation_of }
import ./marks { Mark }
import ./parts { Marking, Part, parts_of }
import ./phone { Phone }
import ./problem { Fix, Problem, Severity, problem_at, removal, replacement }
import ./reporting {
  has_contradiction, has_contradictory_tie, has_no_false_alarm, has_unusable_mark,
  is_fully_reported, is_in_sound, joining_keeps_reports, reports, reports_clash,
  reports_contradictions, reports_part, reports_segment,
}
import ./ties { Segment, have_clashing_marks, is_contradictory_tie }
import ./transcription { Sound }

pub fn check_sound(sound: Sound) -> List<Problem> {
  claim is_fully_reported(sound, result)
  claim has_no_false_alarm(result, has_contradiction(sound))

  var problems = List<Problem>()
  for at, segment in sound.segments {
    invariant every earlier in sound.segments[..at] { reports_segment(problems, earlier) }
    invariant has_no_false_alarm(problems, has_contradiction(sound))

    found = check_segment(segment)
    proof joining_keeps_reports(problems, found)
    problems += found
  }

  rest = sound.piece.characters.filter_map(check_letter) + check_ties(sound)
  proof joining_keeps_reports(problems, rest)
  problems + rest
}

fn check_segment(segment: Segment) -> List<Problem> {
  claim reports_segment(result, segment)
  claim has_no_false_alarm(result, segment.parts.any(has_unusable_mark))

  var problems = List<Problem>()
  for at, part in segment.parts {
    invariant every earlier in segment.parts[..at] { reports_part(problems, segment, earlier) }

    problems += check_part(segment, part)
  }

  problems
}

fn check_part(segment: Segment, part: Part) -> List<Problem> {
  proved require segment.parts.has(part)
  claim reports_part(result, segment, part)
  claim has_no_false_alarm(result, has_unusable_mark(part))

  check_known_marks(part)
    + segment.overruled(part).filter_map(mark => overruled_mark(mark, part))
    + part.unknown.map(character => unknown_mark(character, part))
}

fn check_known_marks(part: Part) -> List<Problem> {
  claim reports_contradictions(result, part)
  claim every problem in result {
    problem.severity == :note or (problem.severity == :contradiction and has_unusable_mark(part))
  }

  (firsts, repeats) = firsts_and_repeats(part.markings)
  var problems = List<Problem>()
  for at, marking in firsts {
    invariant every later in 0..at {
      every earlier in 0..later {
        clash(firsts[earlier].mark, firsts[later].mark) is none
          or reports_clash(problems, part, firsts[earlier].mark, firsts[later].mark)
      }
    }

    invariant every i in 0..at {
      misfit(firsts[i].mark, part.articulation(), part.marks()) is none
        or reports(
          problems,
          :contradiction,
          misfit_title(part, firsts[i].mark),
          part,
          firsts[i].mark,
        )
    }

    problems += check_clashes(firsts[..at], marking, part)
    if check_fit(marking, part) is some(found) { problems.push(found) }
  }

  problems + repeats.map(marking => {
    title = "{part.letter} is marked {marking.mark.label} twice"
    problem_at(marking.source, :note, title, "Once is enough.", fixes: removals([marking]))
  })
}

// Gives the first time that each mark was typed, and the second time for those that have one.
fn firsts_and_repeats(markings: [Marking]) -> (List<Marking>, List<Marking>) {
  claim every marking in result.0 { markings.has(marking) }
  claim every marking in markings { result.0.any(first => first.mark == marking.mark) }

  var firsts = List<Marking>(), repeats = List<Marking>()
  for marking in markings {
    if not firsts.any(other => other.mark == marking.mark) {
      firsts.push(marking)
    } else if not repeats.any(other => other.mark == marking.mark) {
      repeats.push(marking)
    }
  }

  (firsts, repeats)
}

fn check_clashes(earlier: [Marking], later: Marking, part: Part) -> List<Problem> {
  proved require part.markings.has(later) and every other in earlier { part.markings.has(other) }
  claim every problem in result {
    problem.severity == :contradiction and has_unusable_mark(part)
  }

  claim every other in earlier {
    clash(other.mark, later.mark) is none or reports_clash(result, part, other.mark, later.mark)
  }

  var problems = List<Problem>()
  for other in earlier {
    reason = clash(other.mark, later.mark) else continue
    title = clash_title(part, other.mark, later.mark)
    fixes = removals([other, copy later])
    problems.push(problem_at(later.source, :contradiction, title, reason, fixes: fixes))
  }

  problems
}

// Says whether a mark doesn't suit its letter, or is an odd one for it.
fn check_fit(marking: Marking, part: Part) -> Problem? {
  proved require part.markings.has(marking)
  claim if misfit(marking.mark, part.articulation(), part.marks()) is none {
    result is none or result?.severity == Severity.note
  } else {
    has_unusable_mark(part)
      and result is some(found)
      and found.severity == :contradiction
      and found.title == misfit_title(part, marking.mark)
      and found.positions == [marking.source.at]
  }

  (mark, source) = (marking.mark, marking.source)
  fixes = removals([marking])
  if misfit(mark, part.articulation(), part.marks()) is some(reason) {
    return problem_at(source, :contradiction, misfit_title(part, mark), reason, fixes: fixes)
  }

  // A mark that another contradicts is reported with that one.
  if part.marks().any(other => clash(mark, other) is not none) { return none }
  reason = try oddity(marking, part)
  problem_at(source, :note, "{mark.label} mark on {part.letter}", reason, fixes: fixes)
}

pub fn clash_title(part: Part, earlier: Mark, later: Mark) -> Text {
  "{part.letter} is marked both {earlier.label} and {later.label}"
}

pub fn misfit_title(part: Part, mark: Mark) -> Text { "{part.letter} can’t be {mark.label}" }

pub fn overruled_title(part: Part, mark: Mark) -> Text {
  "{mark.label} mark on {part.letter} isn’t in the description"
}

// A mark that's built into its letter, as in ɚ, can't be removed by itself.
fn removals(markings: [Marking]) -> List<Fix> {
  separate = markings.filter(it => it.source.role != :letter)
  separate.map(it => Fix {
    ..removal(it.source),
    label: "Remove {it.mark.label} {glyph(it.source.typed)}",
  })
}

// Says why a mark that's possible is unlikely to be what the writer wanted.
fn oddity(marking: Marking, part: Part) -> Str? {
  articulation = try part.articulation()
  match (marking.mark, part.letter, articulation) {
    (:rising_tone, 's' | 'z' | 'c' | 'j', _) =>
      "In the IPA this is a tone. Other notations write š, ž, č and ǰ for [ʃ], [ʒ], [t͡ʃ] and [d͡ʒ]."
    (:nasalized, 'n', _) => "The letter is already nasal. The ñ of Spanish spelling is [ɲ]."
    (:nasalized, _, :consonant(consonant)) if consonant.manner == :nasal =>
      "The letter is already nasal."
    (:syllabic, _, :vowel(_)) => "A vowel is already syllabic."
    (:voiceless, _, _) if articulation.voicing() == :voiceless => "The letter is already voiceless."
    (:voiced, _, _) if articulation.voicing() == :voiced => "The letter is already voiced."
    else => none
  }
}

// A mark that's only shared is reported on the letter that it was typed on.
fn overruled_mark(mark: Mark, part: Part) -> Problem? {
  marking = try part.markings.first_where(it => it.mark == mark)
  detail = "The tied letters are described as one sound, and another of them decides this."
  problem_at(marking.source, :note, overruled_title(part, mark), detail, fixes: removals([marking]))
}

fn unknown_mark(character: Character, part: Part) -> Problem {
  symbol = character.typed
  if is_invisible(symbol) {
    title = "invisible character {code_point(symbol)} after {part.letter}"
    detail = "It’s shown here as ▯. It probably came along with the paste."
    return problem_at(character, :unknown, title, detail, fixes: [removal(character)])
  }

  detail = "This page doesn’t know {code_point(symbol)}. It stays with its sound."
  problem_at(character, :unknown, "mark {glyph(symbol)} on {part.letter}", detail)
}

fn check_letter(character: Character) -> Problem? {
  claim if result is some(found) { found.severity == :unknown }

  if character.role != :letter { return none }
  if parts_of([character]).all(part => part.articulation() is not none) { return none }
  lower = unicode.lower_char(character.typed)
  title = "letter {glyph(character.typed)}"
  if articulation_of(lower) is none {
    return problem_at(
      character,
      :unknown,
      title,
      "{code_point(character.typed)} isn’t on the IPA chart.",
    )
  }

  problem_at(character, :unknown, title, "The IPA has no capitals.", fixes: [
    replacement(character, "{lower}"),
  ])
}

fn check_ties(sound: Sound) -> List<Problem> {
  claim result.any(problem => problem.severity == :contradiction) == has_contradictory_tie(sound)
  claim every problem in result {
    problem.severity != :lookalike and is_in_sound(problem, sound)
  }

  characters = sound.piece.characters
  last_letter = characters.find_last_where(it => it.role == :letter) else return []
  var problems = List<Problem>()
  if characters[last_letter..].last_where(it => it.role == :tie) is some(tie) {
    detail = "A tie bar is typed between the two letters that it joins."
    problems.push(problem_at(tie, :misplaced, "tie bar with no second letter", detail, fixes: [
      removal(tie),
    ]))
  }

  (severity, detail, index) = worst_tie(sound) else return problems
  joint = joint_before(sound, index)

  // A ligature such as ʧ has no tie bar to remove.
  fixes: List<Fix> = if joint.role == :tie { [removal(joint)] } else { [] }
  title = "unusual tie in {sound.spelling()}"
  problems + [problem_at(joint, severity, title, detail, fixes: fixes)]
}

// Gives what's wrong, and the index of the phone that comes after that tie.
fn worst_tie(sound: Sound) -> (Severity, Str, Size)? {
  claim (result is some((:contradiction, _, _))) == has_contradictory_tie(sound)

  phones = sound.phones
  for at in 1..phones.size {
    (first, second) = (phones[at - 1], phones[at])
    if is_contradictory_tie(first, second) and tie_oddity(first, second) is some(detail) {
      return (:contradiction, detail, at)
    }
  }

  for at in 1..phones.size {
    if tie_oddity(phones[at - 1], phones[at]) is some(detail) { return (:note, detail, at) }
  }

  none
}

// The tie bar or the ligature that joins a segment to the one before it.
fn joint_before(sound: Sound, index: Size) -> Character {
  letter_at = sound.segments[index].parts[0].at
  is_ligature = sound.segments[index - 1].parts.any(part => part.at == letter_at)
  sound.piece.characters.last_where(it => it.at <= letter_at and (is_ligature or it.role == :tie))
    else panic("only a tie bar or a ligature puts two letters in one sound")
}

fn tie_oddity(first: Phone, second: Phone) -> Str? {
  match (try first.articulation, try second.articulation) {
    (:vowel(_), :vowel(_)) => none
    (:consonant(_), :consonant(_)) if have_clashing_marks(first, second) =>
      "The marks on the two letters contradict each other."
    (:consonant(a), :consonant(b)) if a.voicing != b.voicing =>
      "One letter is voiced and the other isn’t."
    (:consonant(_), :consonant(_)) =>
      "These don’t make an affricate or a double articulation, but they count as one sound."
    else =>
      "It joins a consonant and a vowel. A tie bar is typed between the two letters that it joins."
  }
}
