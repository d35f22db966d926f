// Finds characters that are wrong, or in the wrong place, whatever sound they belong to.
import ./characters { Character }
import ./glyphs { code_point, glyph }
import ./grouping { Piece }
import ./lookalikes { lookalike_of }
import ./marks { mark_after }
import ./parts { compound_of }
import ./problem { Fix, Problem, problem_at, removal, replacement }
import ./signs { sign_of }

pub fn check_lookalike(character: Character) -> Problem? {
  claim (result is none) == (character.suspicion is none)
  claim if result is some(found) {
    found.severity == :lookalike and found.positions == [character.at]
  }

  suspicion = try character.suspicion
  typed = character.typed
  name = lookalike_of(typed)?.name else "character"
  choices = suspicion.options.map(option => "the {symbol_name(option)} ({code_point(option)})")
  looks = "This is {code_point(typed)}, which only looks like {choices.join(" or ")}."
  detail = match typed {
    'g' =>
      "The IPA allows either shape, but software treats U+0067 and U+0261 as different letters."
    '|' => "It’s read here as a minor break, but it also looks like {choices[0]}."
    _ if suspicion.is_sure => "{looks} It’s read as that here."
    else => "{looks} The page’s guess is the {symbol_name(character.meant)}."
  }

  fixes = suspicion.options.map(option => Fix {
    label: "Use {symbol_name(option)}",
    positions: [character.at],
    replacement: "{option}",
  })

  problem_at(character, :lookalike, name, detail, fixes: fixes)
}

// A lookalike can't be told from the real thing by eye, so a small sign is named as well as shown.
fn symbol_name(symbol: Char) -> Text {
  name = match symbol {
    'ː' => "length sign"
    '\u{361}' => "tie bar"
    _ if mark_after(symbol) is some(mark) => "{mark.label} mark"
    else => "{sign_of(symbol)?.label else "IPA letter"}"
  }

  "{name} {glyph(symbol)}"
}

pub fn check_ligature(character: Character) -> Problem? {
  some(:tied(first, second)) = compound_of(character.typed) else return none
  detail = "The IPA withdrew it in 1989, in favor of two letters and a tie bar."
  problem_at(character, :note, "old ligature {character.typed}", detail, fixes: [
    replacement(character, "{first}\u{361}{second}"),
  ])
}

// `later` has the pieces that follow this one, which isn't a sound.
pub fn check_placement(piece: Piece, later: [Piece]) -> Problem? {
  claim if result is some(found) { found.severity != :lookalike }
  claim if later.first() is some(next)
      and are_opposite_stresses(piece.characters[0], next.characters[0]) {
    result is some(found)
      and found.severity == :contradiction
      and found.positions == [piece.characters[0].at]
  }

  first = piece.characters[0]
  match first.role {
    :mark | :tie | :prefix => {
      detail = "A mark goes straight after its letter, with no space or stress mark between."
      problem_at(first, :misplaced, "{glyph(first.typed)} has no letter", detail, fixes: [
        removal(first),
      ])
    }
    :stress => check_stress(first, later)
    :letter | :prefix_bracket | :mark_bracket | :tone | :sign => none
  }
}

pub spec fn are_opposite_stresses(first: Character, second: Character) -> Bool {
  (first.meant, second.meant) is ('ˈ', 'ˌ') | ('ˌ', 'ˈ')
}

fn check_stress(stress: Character, later: [Piece]) -> Problem? {
  if later.find_where(piece => not may_follow_stress(piece)) is some(next) {
    piece = later[next]
    following = piece.characters[0]
    if piece.is_sound() or following.meant == stress.meant { return none }
    if following.role == :stress {
      detail = "A syllable has either primary or secondary stress."
      title = "ˈ and ˌ on one syllable"
      return problem_at(stress, :contradiction, title, detail, fixes: [
        removal(stress),
        removal(following),
      ])
    }
  }

  detail = "A stress mark goes just before the syllable that it stresses."
  problem_at(stress, :misplaced, "stress with no syllable", detail, fixes: [removal(stress)])
}

fn may_follow_stress(piece: Piece) -> Bool {
  first = piece.characters[0]
  first.role == :sign
    and sign_of(first.meant)
      is some(:bracket | :syllable_break | :upstep | :downstep | :rise | :fall)
}
