// What the list of things to check has to say about a sound. Only claims use this.
import ./conflicts { clash, misfit }
import ./marks { Mark }
import ./parts { Marking, Part }
import ./problem { Problem, Severity }
import ./sound_checks { clash_title, misfit_title, overruled_title }
import ./ties { Segment }
import ./transcription { Sound }

pub spec fn is_fully_reported(sound: Sound, problems: [Problem]) -> Bool {
  (every segment in sound.segments { reports_segment(problems, segment) })
    and if has_contradictory_tie(sound) {
      problems.any(problem => problem.severity == :contradiction and is_in_sound(problem, sound))
    }
}

pub spec fn is_in_sound(problem: Problem, sound: Sound) -> Bool {
  sound.piece.characters.any(character => problem.positions == [character.at])
}

pub spec fn reports_segment(problems: [Problem], segment: Segment) -> Bool {
  every part in segment.parts { reports_part(problems, segment, part) }
}

pub spec fn reports_part(problems: [Problem], segment: Segment, part: Part) -> Bool {
  opaque
  reports_contradictions(problems, part)
    and (every marking in part.markings {
      if part.can_use(marking.mark) and not segment.bears_out(part, marking.mark) {
        reports(problems, :note, overruled_title(part, marking.mark), part, marking.mark)
      }
    })
    and every character in part.unknown {
      problems.any(problem => problem.severity == :unknown and problem.positions == [character.at])
    }
}

// Whether every two marks that clash are named together, and every mark that doesn't suit the
// letter.
pub spec fn reports_contradictions(problems: [Problem], part: Part) -> Bool {
  (every a in part.markings {
    every b in part.markings {
      if clash(a.mark, b.mark) is not none {
        reports_clash(problems, part, a.mark, b.mark)
          or reports_clash(problems, part, b.mark, a.mark)
      }
    }
  })
    and every marking in part.markings {
      if misfit(marking.mark, part.articulation(), part.marks()) is not none {
        reports(problems, :contradiction, misfit_title(part, marking.mark), part, marking.mark)
      }
    }
}

pub spec fn reports_clash(problems: [Problem], part: Part, earlier: Mark, later: Mark) -> Bool {
  reports(problems, :contradiction, clash_title(part, earlier, later), part, later)
}

// Whether there's such a problem, at a place where the mark was typed on that letter.
pub spec fn reports(
  problems: [Problem],
  severity: Severity,
  title: Str,
  part: Part,
  mark: Mark,
) -> Bool {
  problems.any(
    problem => problem.severity == severity
      and problem.title == title
      and part.markings.any(it => it.mark == mark and problem.positions == [it.source.at])
  )
}

pub spec fn names_mark(problems: [Problem], part: Part, mark: Mark) -> Bool {
  reports(problems, :note, overruled_title(part, mark), part, mark)
    or reports(problems, :contradiction, misfit_title(part, mark), part, mark)
    or any other in part.markings {
      reports_clash(problems, part, mark, other.mark)
        or reports_clash(problems, part, other.mark, mark)
    }
}

pub spec fn accounts_for(problems: [Problem], segment: Segment, part: Part) -> Bool {
  every marking in part.markings {
    segment.bears_out(part, marking.mark) or names_mark(problems, part, marking.mark)
  }
}

// Whether no problem is called a lookalike, nor a contradiction unless there is one.
pub spec fn has_no_false_alarm(problems: [Problem], is_contradictory: Bool) -> Bool {
  every problem in problems {
    problem.severity != :lookalike and (problem.severity != :contradiction or is_contradictory)
  }
}

pub spec fn has_contradiction(sound: Sound) -> Bool {
  has_contradictory_tie(sound)
    or sound.segments.any(segment => segment.parts.any(has_unusable_mark))
}

pub spec fn has_unusable_mark(part: Part) -> Bool {
  part.markings.any(it => not part.can_use(it.mark))
}

// The halves of a diphthong may differ, but a consonant's marks mustn't clash with the next
// letter's.
pub spec fn has_contradictory_tie(sound: Sound) -> Bool {
  phones = sound.phones
  any at in 1..phones.size {
    phones[at - 1].consonant() is not none
      and phones[at].articulation is not none
      and phones[at - 1].marks.any(a => phones[at].marks.any(b => clash(a, b) is not none))
  }
}

pub proof fn joining_keeps_reports(a: [Problem], b: [Problem]) {
  claim every segment: Segment {
    every part: Part {
      if reports_part(a, segment, part) or reports_part(b, segment, part) {
        reports_part(a + b, segment, part)
      }
    }
  }
}

pub proof fn more_keeps_reports(fewer: [Problem], more: [Problem]) {
  require every problem in fewer { more.has(problem) }
  claim every segment: Segment {
    every part: Part {
      if reports_part(fewer, segment, part) { reports_part(more, segment, part) }
    }
  }
}

pub proof fn reports_account_for_marks(problems: [Problem], segment: Segment) {
  require reports_segment(problems, segment)
  require every part in segment.parts { part.welcomes_shared_marks() }
  claim every part in segment.parts { accounts_for(problems, segment, part) }

  prove every part in segment.parts { accounts_for(problems, segment, part) } by {
    reports_account_for_part(problems, segment, part)
  }
}

proof fn reports_account_for_part(problems: [Problem], segment: Segment, part: Part) {
  require reports_part(problems, segment, part) and part.welcomes_shared_marks()
  claim accounts_for(problems, segment, part)

  prove every marking in part.markings {
    part.can_use(marking.mark) or names_mark(problems, part, marking.mark)
  } by {
    unusable_mark_is_named(problems, part, marking)
  }
}

proof fn unusable_mark_is_named(problems: [Problem], part: Part, marking: Marking) {
  require reports_contradictions(problems, part)
    and part.welcomes_shared_marks()
    and part.markings.has(marking)
  claim part.can_use(marking.mark) or names_mark(problems, part, marking.mark)

  prove part.marks().has(marking.mark)
  prove every other in part.shared { clash(marking.mark, other) is none }
  prove every other in part.marks() { part.has(other) }
  prove part.can_use(marking.mark)
    or misfit(marking.mark, part.articulation(), part.marks()) is not none
    or part.markings.any(other => clash(marking.mark, other.mark) is not none)
}
