// Groups characters into sounds, and into the signs that stand between them.
import ./characters { Character, Role }

// A sound, a stress mark, a run of tone letters, another sign, or a mark that has no letter.
pub type Piece { pub readonly characters: List<Character> }
  claim not @characters.is_empty()
  // A stress mark stands alone, so it's never a sound, nor part of one.
  claim every character in @characters { character.role != :stress or @characters.size == 1 }
  // Nothing but a tie bar puts two letters in one sound.
  claim count_letters(@characters) <= count_ties(@characters) + 1
  claim if @characters.any(it => it.role == :letter) { has_letter_for_each_mark(@characters) }

// A sound begins with a letter, or with a raised mark, any brackets of that, and then its letter.
pub spec fn has_letter_for_each_mark(sound: [Character]) -> Bool {
  starts_with_letter(sound)
    and every at in lead_size(sound)..sound.size { not sound[at].role.leads() }
}

spec fn count_letters(characters: [Character]) -> Int { characters.count(it => it.role == :letter) }
spec fn count_ties(characters: [Character]) -> Int { characters.count(it => it.role == :tie) }

pub fn Piece.start(self) -> Size { @characters[0].at }
pub fn Piece.is_sound(self) -> Bool { @characters.any(character => character.role == :letter) }

// Whether there's a tie bar with nothing after it but marks and their brackets.
pub spec fn ends_in_tie(characters: [Character]) -> Bool {
  any tie in 0..characters.size {
    characters[tie].role == :tie
      and every later in tie + 1..characters.size { characters[later].role.trails() }
  }
}

// A sound takes in the marks that follow it, their brackets, its tie bars, and the letter that
// follows a tie bar.
spec fn is_needed(sound: [Character], next: Character) -> Bool {
  next.role.trails() or next.role == :tie or (next.role == :letter and ends_in_tie(sound))
}

pub spec fn may_end_before(piece: Piece, next: Character) -> Bool {
  if piece.is_sound() { not is_needed(piece.characters, next) }
}

pub fn group(characters: [Character]) -> List<Piece> {
  claim result.flat_map(piece => piece.characters) == characters
  claim every i in 1..result.size { may_end_before(result[i - 1], result[i].characters[0]) }

  var pieces = List<Piece>(), start = 0
  while start < characters.size {
    piece = first_piece(characters[start..])
    start += piece.characters.size
    pieces.push(piece)
  }

  pieces
}

fn first_piece(characters: [Character]) -> Piece {
  require not characters.is_empty()
  claim result.characters.size <= characters.size
  claim result.characters == characters[..result.characters.size]
  claim if characters.get(result.characters.size) is some(next) { may_end_before(result, next) }

  size = match characters[0].role {
    _ if starts_with_letter(characters) => sound_size(characters)
    :tone => characters.find_where(character => character.role != :tone) else characters.size
    else => 1
  }

  Piece { characters: characters[..size] }
}

fn starts_with_letter(characters: [Character]) -> Bool {
  characters.get(lead_size(characters))?.role == Role.letter
}

// Counts the characters at the start that belong to a letter after them.
pub fn lead_size(characters: [Character]) -> Size {
  characters.find_where(character => not character.role.leads()) else characters.size
}

// Counts the characters of the sound that `characters` begins with.
fn sound_size(characters: [Character]) -> Size {
  require starts_with_letter(characters)
  claim 1 <= result <= characters.size
  claim has_letter_for_each_mark(characters[..result])
  claim every character in characters[..result] { character.role != :stress }
  claim count_letters(characters[..result]) <= count_ties(characters[..result]) + 1
  claim if characters.get(result) is some(next) { not is_needed(characters[..result], next) }

  lead = lead_size(characters)
  var wants_letter = true
  for at, character in characters {
    invariant if at <= lead or ends_in_tie(characters[..at]) { wants_letter }
    invariant count_letters(characters[..at])
      <= count_ties(characters[..at]) + if wants_letter { 0 } else { 1 }

    match character.role {
      :letter if wants_letter => wants_letter = false
      :prefix | :prefix_bracket if at < lead => {}
      :tie => wants_letter = true
      :mark | :mark_bracket => {}
      else => return at
    }
  }

  characters.size
}
