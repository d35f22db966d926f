// Decides what part each character of a transcription plays. `classify` takes these steps in turn:
// 1. `find_brackets` finds the brackets that make marks optional, and they're taken out.
// 2. `assign_roles` reads each of the other characters by its neighbors.
// 3. `settle_guesses` says which lookalikes are sure, now that the words are known.
// 4. `read_around_brackets` puts the brackets back.
import ./brackets { Scanned, find_brackets }
import ./grouping { ends_in_tie }
import ./letters { articulation_of, is_letter, is_vowel }
import ./lookalikes { lookalike_of }
import ./marks { Mark, is_tie, mark_after, mark_before }
import ./parts { cedilla, compound_of }
import ./signs { is_tone, is_tone_letter, sign_of }
import ./suspicion { Neighbors, Suspicion, is_bare, is_guess, suspect }

// A prefix is a mark that belongs to the letter after it. A bracket round optional marks goes with
// the nearest of them, and any other bracket is a sign.
pub type Role = letter | prefix | prefix_bracket | mark | mark_bracket | tie | stress | tone | sign

pub fn Role.leads(self) -> Bool { self is :prefix | :prefix_bracket }
pub fn Role.trails(self) -> Bool { self is :mark | :mark_bracket }
pub fn Role.is_bracket(self) -> Bool { self is :prefix_bracket | :mark_bracket }

pub type Character {
  // The position in the decomposed text, counted in characters.
  pub readonly at: Size,
  pub readonly typed: Char,
  // What it's read as, which differs from what was typed only for a lookalike.
  pub readonly meant: Char,
  pub readonly suspicion: Suspicion?,
  pub readonly role: Role,
  // Whether it's a mark in round brackets.
  pub readonly is_optional: Bool = false,
}
  // Nothing is read as something else without being flagged.
  claim @meant == @typed or @suspicion is not none
  // A lookalike is always flagged, unless it has a use of its own in a transcription.
  claim lookalike_of(@typed) is none
    or @suspicion is not none
    or @typed is ',' | '!' | '~' | '|' | '3'
  claim if @typed == ':' { @meant == 'ː' }
  claim if @meant is 'ˈ' | 'ˌ' { @role == :stress }
  claim if @typed is 'ˈ' | 'ˌ' { @role == :stress }
  claim if @typed is '\u{361}' | '\u{35C}' { @role == :tie }
  claim if @role == :prefix { mark_before(@meant) is not none }
  claim if @role.is_bracket() { @typed is '(' | ')' }

// What's left once its mark is taken off, which is nothing unless that's built into a letter.
pub fn Character.without_mark(self) -> Character? {
  :marked(letter, _) = try compound_of(@meant) else return none
  Character { ..classify([letter])[0], at: @at }
}

// Anything that isn't a letter or a known sign is a mark, so that it stays with the sound before
// it.
pub fn role_of(symbol: Char) -> Role {
  if symbol is 'ˈ' | 'ˌ' { return :stress }
  if is_tie(symbol) { return :tie }
  if is_tone(symbol) { return :tone }
  if sign_of(symbol) is not none { return :sign }
  if is_letter(symbol) { :letter } else { :mark }
}

pub fn classify(symbols: [Char]) -> List<Character> {
  claim result.map(character => character.typed) == symbols
  claim every at, character in result { character.at == at }

  read_around_brackets(find_brackets(symbols))
}

// Reads the text as if the brackets that hold marks weren't there, and then puts them back.
pub fn read_around_brackets(text: [Scanned]) -> List<Character> {
  claim result.map(character => character.typed) == text.map(it => it.typed)
  claim every at, character in result { character.at == at }
  claim if read_unbracketed(without_brackets(text)) returns plain {
    result.filter(it => not it.role.is_bracket()).map(reading) == plain.map(reading)
  }

  unbracketed = read_unbracketed(without_brackets(text))
  var characters = List<Character>(), next = 0, depth = 0
  for at, scanned in text {
    invariant next == text[..at].filter(it => not it.holds_marks).size
    invariant characters.map(character => character.typed) == text[..at].map(it => it.typed)
    invariant characters.filter(it => not it.role.is_bracket()).map(reading)
      == unbracketed[..next].map(reading)

    if not scanned.holds_marks {
      characters.push(Character { ..unbracketed[next], at, is_optional: depth > 0 })
      next += 1
    } else if scanned.typed == '(' {
      characters.push(bracket_of(unbracketed.get(next)?.role, at, '('))
      depth += 1
    } else {
      characters.push(bracket_of(unbracketed.get(next - 1)?.role, at, ')'))
      depth -= 1
    }
  }

  characters
}

fn without_brackets(text: [Scanned]) -> List<Char> {
  text.filter(it => not it.holds_marks).map(it => it.typed)
}

spec fn reading(character: Character) -> (Char, Role, Suspicion?) {
  (character.meant, character.role, character.suspicion)
}

fn bracket_of(nearest: Role?, at: Size, typed: Char) -> Character {
  proved require typed is '(' | ')'

  role: Role = if nearest == Role.prefix { :prefix_bracket } else { :mark_bracket }
  Character { at, typed, meant: typed, suspicion: none, role }
}

fn read_unbracketed(symbols: [Char]) -> List<Character> {
  claim result.map(character => character.typed) == symbols
  claim every character in result { not character.role.is_bracket() }
  claim prefixes_lead_letters(result)

  // Inside a word, Fix lookalikes never mends a ~, a comma or a bare !.
  claim every at, character in result {
    if character.suspicion is some(suspicion) and suspicion.is_sure and is_inside_word(result, at) {
      character.typed is not '~' | ',' and (character.typed != '!' or not is_bare(result, at))
    }
  }

  settle_guesses(assign_roles(symbols))
}

// A raised mark is only taken from the sound before it to be given to a letter, and never from
// between a tie bar and its second letter.
spec fn prefixes_lead_letters(characters: [Character]) -> Bool {
  every at, character in characters {
    if character.role == :prefix {
      characters.get(at + 1)?.role == Role.letter and not ends_in_tie(characters[..at])
    }
  }
}

// Whether there's a sound before this position and another after it, with no space between them.
spec fn is_inside_word(characters: [Character], at: Size) -> Bool {
  any first in 0..at {
    any last in at + 1..characters.size {
      characters[first].role == :letter
        and characters[last].role == :letter
        and every between in first..=last { not characters[between].typed.is_space() }
    }
  }
}

// Reads each character by its neighbors. Every lookalike is still taken for a guess.
fn assign_roles(symbols: [Char]) -> List<Character> {
  claim result.map(character => character.typed) == symbols
  claim every character in result { not character.role.is_bracket() }
  claim prefixes_lead_letters(result)

  var characters = List<Character>(), previous: Char? = none, marks = List<Mark>()
  for at, typed in symbols {
    invariant if ends_in_tie(characters) { previous is some(tie) and is_tie(tie) }
    invariant if characters.last() is some(last) and glottalizes_tone(last) {
      at >= 2 and characters[at - 2].role == :tone
    }

    around = Neighbors { previous, marks, later: symbols[at + 1..] }
    character = character_among(at, typed, around, characters.last())
    if characters.last() is some(raised) and is_prefix(raised, previous, character) {
      characters[at - 1] = Character { ..raised, role: :prefix }
    }

    track_marks(edit marks, character, previous)
    previous = latest_symbol(character, previous)
    characters.push(character)
  }

  characters
}

fn character_among(at: Size, typed: Char, around: Neighbors, last: Character?) -> Character {
  suspicion = suspect(typed, around)
  meant = suspicion?.meant else typed
  follows_tone_letter = last is some(it) and it.role == :tone and is_tone_letter(it.typed)

  // Such a ˀ is part of the tone, unless a letter comes next and takes it as a prefix.
  role: Role = if typed == 'ˀ' and follows_tone_letter { :tone } else { role_of(meant) }
  Character { at, typed, meant, suspicion, role }
}

// The last letter or sign so far. It's the same however a letter is spelled: d for both ᵭ and d̴,
// and ç for a c with a cedilla.
fn latest_symbol(character: Character, previous: Char?) -> Char? {
  match (character.role, compound_of(character.meant)) {
    (:letter, some(:marked(letter, _) | :tied(_, letter))) => letter
    (:mark, _) => if previous == 'c' and character.meant == cedilla { 'ç' } else { previous }
    else => character.meant
  }
}

// Keeps a list of the last letter's marks. A ring may count for a letter that's tied to it too.
fn track_marks(edit marks: List<Mark>, character: Character, previous: Char?) {
  is_tied = previous is some(symbol) and is_tie(symbol)
  match character.role {
    :mark => if mark_after(character.meant) is some(mark) and not marks.has(mark) {
      marks.push(mark)
    }
    :tie => {}
    else => marks.retain(mark => is_tied and mark == :voiceless)
  }
}

// A raised letter such as ʰ belongs to the next letter if there's no sound before it. It also does
// before a consonant, as in [aʰt] and [lⁿd], unless it could be the last sound's own release.
fn is_prefix(raised: Character, before: Char?, next: Character) -> Bool {
  if raised.role != :mark and not glottalizes_tone(raised) { return false }
  if mark_before(raised.meant) is none or next.role != :letter { return false }

  previous = before else return true
  match role_of(previous) {
    :letter => not is_vowel(next.meant) and not could_release(raised.meant, previous)
    :tie => false
    else => true
  }
}

fn glottalizes_tone(character: Character) -> Bool {
  character.role == :tone and character.typed == 'ˀ'
}

fn could_release(symbol: Char, letter: Char) -> Bool {
  match symbol {
    'ˀ' => true
    'ʰ' => not is_vowel(letter)
    else => articulation_of(letter) is some(:consonant(it)) and it.manner == :plosive
  }
}

fn settle_guesses(characters: [Character]) -> List<Character> {
  List.filled_by(characters.size, at => settled(characters, at))
}

// The character at this position, with any suspicion of it found to be sure or a guess.
fn settled(characters: [Character], at: Size) -> Character {
  require at < characters.size
  claim result.typed == characters[at].typed and result.role == characters[at].role

  character = characters[at]
  suspicion = character.suspicion else return character
  is_sure = not is_guess(suspicion, characters, at)
  Character { ..character, suspicion: Suspicion { ..suspicion, is_sure } }
}
