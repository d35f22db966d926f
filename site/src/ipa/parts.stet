// Shares out a sound's marks among its letters. A sound has several letters only if they're tied.
import ./articulation { Articulation }
import ./characters { Character, Role, role_of }
import ./letters { articulation_of }
import ./marks { Mark, mark_after, mark_before }
import ./shared_voicing { share_voicing }

pub const cedilla = '\u{327}'

// A mark, with the character that it came from.
pub data Marking { mark: Mark, source: Character }

pub data Part {
  letter: Char,
  markings: List<Marking> = [],
  // Marks that were typed on the other letter of a tie, and count for this one too.
  shared: List<Mark> = [],
  unknown: List<Character> = [],
}

pub fn Part.articulation(self) -> Articulation? { articulation_of(@letter) }

// Lists each mark once, however often it was typed.
pub fn Part.marks(self) -> List<Mark> {
  var marks = @shared
  for marking in @markings {
    if not marks.has(marking.mark) { marks.push(marking.mark) }
  }

  marks
}

// Unicode doesn't decompose these letters, though each means the same as a longer spelling.
pub table spelled_out(letter: Char) -> Str? {
  'ɚ'  => "ə˞"
  'ɝ'  => "ɜ˞"
  'ɫ'  => "l\u{334}"
  'ᵬ'  => "b\u{334}"
  'ᵭ'  => "d\u{334}"
  'ᵮ'  => "f\u{334}"
  'ᵯ'  => "m\u{334}"
  'ᵰ'  => "n\u{334}"
  'ᵱ'  => "p\u{334}"
  'ᵲ'  => "r\u{334}"
  'ᵳ'  => "ɾ\u{334}"
  'ᵴ'  => "s\u{334}"
  'ᵵ'  => "t\u{334}"
  'ᵶ'  => "z\u{334}"
  'ʦ'  => "t͡s"
  'ʣ'  => "d͡z"
  'ʧ'  => "t͡ʃ"
  'ʤ'  => "d͡ʒ"
  'ʨ'  => "t͡ɕ"
  'ʥ'  => "d͡ʑ"
  else => none
}

type Reader { parts: List<Part> = [], prefixes: List<Marking> = [] }

pub fn parts_of(characters: [Character]) -> List<Part> {
  var reader = Reader {}
  for character in characters {
    if spelled_out(character.meant) is some(spelling) {
      for symbol in spelling.chars { reader.add(symbol, role_of(symbol), character) }
    } else {
      reader.add(character.meant, character.role, character)
    }
  }

  share_voicing(edit reader.parts)
  reader.parts
}

fn Reader.add(edit self, symbol: Char, role: Role, source: Character) {
  match role {
    :letter => @parts.push(Part { letter: symbol, markings: replace(edit @prefixes, []) })
    :prefix => if mark_before(symbol) is some(mark) { @prefixes.push(Marking { mark, source }) }
    :mark => if not @parts.is_empty() { @parts[@parts.size - 1].add_mark(symbol, source) }
    :tie | :stress | :tone | :sign => {}
  }
}

fn Part.add_mark(edit self, symbol: Char, source: Character) {
  // Decomposing splits ç in two, but in the IPA it's a letter of its own.
  if @letter == 'c' and symbol == cedilla {
    @letter = 'ç'
  } else if symbol == 'ː' and @markings.any(marking => marking.mark == :long) {
    @markings.push(Marking { mark: :overlong, source })
  } else if mark_after(symbol) is some(mark) {
    @markings.push(Marking { mark, source })
  } else {
    @unknown.push(source)
  }
}
