// Decides what part each character of a transcription plays.
import unicode
import ./letters { articulation_of }
import ./marks { mark_before }
import ./signs { is_tone, sign_of }

// A prefix is a mark that belongs to the letter after it.
pub type Role = letter | prefix | mark | tie | stress | tone | sign

pub type Character {
  // The position in the decomposed text, counted in characters.
  pub readonly at: Size,
  pub readonly typed: Char,
  pub readonly role: Role,
}
  claim if @typed is 'ˈ' | 'ˌ' { @role == :stress }
  claim if @typed is '\u{361}' | '\u{35C}' { @role == :tie }

// Anything that isn't a letter or a known sign is a mark, so that it stays with the sound before
// it.
pub fn role_of(symbol: Char) -> Role {
  if symbol is 'ˈ' | 'ˌ' { return :stress }
  if symbol is '\u{361}' | '\u{35C}' { return :tie }
  if is_tone(symbol) { return :tone }
  if sign_of(symbol) is not none { return :sign }
  if unicode.is_letter(symbol) and unicode.category(symbol) != :modifier_letter { return :letter }
  :mark
}

pub fn classify(symbols: [Char]) -> List<Character> {
  claim result.map(character => character.typed) == symbols

  var characters = List<Character>()
  for at, typed in symbols {
    role = role_of(typed)
    is_early = role == :mark and is_prefix(typed, characters, symbols.get(at + 1))
    characters.push(Character { at, typed, role: if is_early { :prefix } else { role } })
  }

  characters
}

// A raised letter such as ʰ belongs to the next letter if there's no sound before it, or if it's
// between a vowel and a consonant, as in [aʰt] and [aⁿd].
fn is_prefix(symbol: Char, before: [Character], next: Char?) -> Bool {
  if mark_before(symbol) is none { return false }
  following = next else return false
  if role_of(following) != :letter { return false }
  previous = before.last_where(character => character.role != :mark) else return true
  match previous.role {
    :letter => is_vowel(previous.typed) and not is_vowel(following) and symbol != 'ˀ'
    :tie => false
    else => true
  }
}

fn is_vowel(symbol: Char) -> Bool { articulation_of(symbol) is some(:vowel(_)) }
