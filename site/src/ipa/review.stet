// Gathers everything that there is to point out in a transcription.
import ./characters { Character }
import ./grouping { Piece }
import ./parts { is_known_mark, sources_in }
import ./problem { Fix, Problem, is_sure_lookalike }
import ./reporting {
  accounts_for, is_fully_reported, more_keeps_reports, names_mark, reports_account_for_marks,
}
import ./sound_checks { check_sound }
import ./spelling_checks { are_opposite_stresses, check_ligature, check_lookalike, check_placement }
import ./transcription { Sound, Transcription }

pub fn review(transcription: Transcription) -> List<Problem> {
  // Each lookalike is listed, and nothing else is called one.
  claim every character in transcription.characters() {
    character.suspicion is none or lists_lookalike(result, character.at)
  }

  claim every problem in result {
    if problem.severity == :lookalike {
      every at in problem.positions { is_suspect(transcription.characters(), at) }
    }
  }

  // Each contradiction in a sound is listed, as is each unknown mark and each that a blend
  // overrules.
  claim every sound in transcription.sounds { is_fully_reported(sound, result) }

  // So are two different stress marks in a row.
  claim every at in 1..transcription.pieces.size {
    (first, second) =
      (transcription.pieces[at - 1].characters[0], transcription.pieces[at].characters[0])
    if are_opposite_stresses(first, second) {
      result.any(problem => problem.severity == :contradiction and problem.positions == [first.at])
    }
  }

  // The page shows the start of the list, so no note keeps a contradiction or a lookalike off it.
  claim every at in 1..result.size { Int(result[at - 1].severity) <= Int(result[at].severity) }

  characters = transcription.characters()
  problems = check_lookalikes(characters)
    + gather(characters.filter_map(check_ligature))
    + transcription.sounds.flat_map(check_sound)
    + check_placements(transcription.pieces)
  spec unsorted = problems
  sorted = problems.sorted_by(problem => (Int(problem.severity), problem.positions[0]))
  prove every problem in unsorted { sorted.has(problem) }
  prove every sound in transcription.sounds { is_fully_reported(sound, sorted) } by {
    prove every problem in check_sound(sound) { sorted.has(problem) }
    more_keeps_reports(check_sound(sound), sorted)
  }

  sorted
}

// No mark goes missing in silence. Wherever it's typed in a sound, either the description says what
// it says, or there's something to check that names it.
pub proof fn no_mark_is_lost(transcription: Transcription, sound: Sound, character: Character) {
  require transcription.sounds.has(sound) and sound.piece.characters.has(character)
  require is_known_mark(character)
  claim if review(transcription) returns problems {
    any segment in sound.segments {
      any part in segment.parts {
        any marking in part.markings {
          marking.source == character
            and (segment.bears_out(part, marking.mark) or names_mark(problems, part, marking.mark))
        }
      }
    }
  }

  if review(transcription) returns problems {
    prove every segment in sound.segments {
      every part in segment.parts { accounts_for(problems, segment, part) }
    } by {
      reports_account_for_marks(problems, segment)
    }
  }

  prove sources_in(sound.segments.flat_map(segment => segment.parts)).has(character)
}

spec fn lists_lookalike(problems: [Problem], at: Size) -> Bool {
  problems.any(problem => problem.severity == :lookalike and problem.positions.has(at))
}

spec fn is_suspect(characters: [Character], at: Size) -> Bool {
  characters.any(character => character.at == at and character.suspicion is not none)
}

fn check_lookalikes(characters: [Character]) -> List<Problem> {
  claim every character in characters {
    character.suspicion is none or lists_lookalike(result, character.at)
  }

  claim every problem in result {
    every at in problem.positions { is_suspect(characters, at) }
  }

  sure = characters.filter(is_sure_lookalike).filter_map(check_lookalike)

  // A doubtful lookalike gets a line of its own, since each may need a different answer.
  doubtful = characters.filter(it => not is_sure_lookalike(it)).filter_map(check_lookalike)
  prove every problem in sure {
    problem.severity == :lookalike and every at in problem.positions { is_suspect(characters, at) }
  }

  prove every problem in doubtful {
    every at in problem.positions { is_suspect(characters, at) }
  }

  prove every character in characters {
    if is_sure_lookalike(character) { lists_lookalike(sure, character.at) }
  }

  prove every character in characters {
    if character.suspicion is not none and not is_sure_lookalike(character) {
      lists_lookalike(doubtful, character.at)
    }
  }

  gather(sure) + doubtful
}

fn check_placements(pieces: [Piece]) -> List<Problem> {
  claim every problem in result { problem.severity != :lookalike }
  claim every at in 1..pieces.size {
    if are_opposite_stresses(pieces[at - 1].characters[0], pieces[at].characters[0]) {
      result.any(
        problem => problem.severity == :contradiction
          and problem.positions == [pieces[at - 1].characters[0].at]
      )
    }
  }

  var problems = List<Problem>()
  for i, piece in pieces {
    invariant every at in 1..min(i + 1, pieces.size) {
      if are_opposite_stresses(pieces[at - 1].characters[0], pieces[at].characters[0]) {
        problems.any(
          problem => problem.severity == :contradiction
            and problem.positions == [pieces[at - 1].characters[0].at]
        )
      }
    }

    if piece.is_sound() { continue }
    if check_placement(piece, pieces[i + 1..]) is some(found) { problems.push(found) }
  }

  problems
}

// Makes one problem of all those that have the same title, with fixes that mend them all.
fn gather(problems: [Problem]) -> List<Problem> {
  claim every problem in problems {
    every at in problem.positions {
      result.any(whole => whole.title == problem.title and whole.positions.has(at))
    }
  }

  claim every whole in result {
    problems.any(problem => problem.severity == whole.severity)
      and every at in whole.positions { problems.any(problem => problem.positions.has(at)) }
  }

  var by_title = Map<Text, Problem>()
  for i, problem in problems {
    invariant every earlier in problems[..i] {
      by_title.get(earlier.title) is some(whole)
        and every at in earlier.positions { whole.positions.has(at) }
    }

    invariant every title, whole in by_title {
      whole.title == title
        and problems.any(it => it.severity == whole.severity)
        and every at in whole.positions { problems.any(it => it.positions.has(at)) }
    }

    edit gathered = by_title.get_or_insert(problem.title, Problem { ..problem, positions: [] })
    gathered.positions += problem.positions
  }

  by_title.values().map(problem => Problem {
    ..problem,
    fixes: problem.fixes.map(fix => Fix { ..fix, positions: problem.positions }),
  })
}

// The positions of the characters that have more than a note against them.
pub fn flagged_positions(problems: [Problem]) -> Set<Size> {
  Set.of(
    problems.filter(problem => problem.severity != :note).flat_map(problem => problem.positions)
  )
}
