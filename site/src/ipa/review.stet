// Gathers everything that there is to point out in a transcription.
import ./problem { Fix, Problem, is_sure_lookalike }
import ./sound_checks { check_sound }
import ./spelling_checks { check_ligature, check_lookalike, check_placement }
import ./transcription { Transcription }

pub fn review(transcription: Transcription) -> List<Problem> {
  characters = transcription.characters()
  var problems = gather(characters.filter(is_sure_lookalike).filter_map(check_lookalike))

  // A doubtful lookalike gets a line of its own, since each may need a different answer.
  problems += characters.filter(it => not is_sure_lookalike(it)).filter_map(check_lookalike)
  problems += gather(characters.filter_map(check_ligature))
  problems += transcription.sounds.flat_map(check_sound)
  for i, piece in transcription.pieces {
    if piece.is_sound() { continue }
    if check_placement(piece, transcription.pieces[i + 1..]) is some(found) { problems.push(found) }
  }

  problems.sorted_by(problem => (Int(problem.severity), problem.positions[0]))
}

// Makes one problem of all those that have the same title, with fixes that mend them all.
fn gather(problems: [Problem]) -> List<Problem> {
  var by_title = Map<Text, Problem>()
  for problem in problems {
    edit gathered = by_title.get_or_insert(problem.title, Problem { ..problem, positions: [] })
    gathered.positions += problem.positions
  }

  by_title.values().map(problem => Problem {
    ..problem,
    fixes: problem.fixes.map(fix => Fix { ..fix, positions: problem.positions }),
  })
}

// The positions of the characters that have more than a note against them.
pub fn flagged_positions(problems: [Problem]) -> Set<Size> {
  Set.of(
    problems.filter(problem => problem.severity != :note).flat_map(problem => problem.positions)
  )
}
