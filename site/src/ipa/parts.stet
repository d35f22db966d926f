// Shares out a sound's marks among its letters. A sound has several letters only if they're tied.
import ./articulation { Articulation }
import ./characters { Character }
import ./conflicts { clash, usable_marks }
import ./grouping { has_letter_for_each_mark, lead_size }
import ./letters { articulation_of }
import ./marks { Mark, mark_after, mark_before }
import ./shared_voicing { is_in, share_voicing }

pub const cedilla = '\u{327}'

// A mark, with the character that it came from.
pub type Marking { pub readonly mark: Mark, pub readonly source: Character }
  claim stands_for(@source, @mark)

spec fn stands_for(source: Character, mark: Mark) -> Bool {
  match source.role {
    :prefix => mark_before(source.meant) == mark
    :mark => mark_after(source.meant) == mark or (source.meant == 'ː' and mark == :overlong)
    :letter => compound_of(source.meant) is some(:marked(_, built_in)) and built_in == mark
    :prefix_bracket | :mark_bracket | :tie | :stress | :tone | :sign => false
  }
}

pub data Part {
  letter: Char,
  // The position of the letter, which the two parts of a ligature share.
  at: Size,
  markings: List<Marking> = [],
  // Marks that were typed on the other letter of a tie, and count for this one too.
  shared: List<Mark> = [],
  unknown: List<Character> = [],
}

pub fn Part.articulation(self) -> Articulation? { articulation_of(@letter) }

// Lists each mark once, however often it was typed.
pub fn Part.marks(self) -> List<Mark> {
  claim every mark: Mark { result.has(mark) == @has(mark) }

  if @shared.is_empty() and @markings.is_empty() { return [] }
  Mark.all.filter(mark => @shared.has(mark) or @markings.any(marking => marking.mark == mark))
}

pub spec fn Part.has(self, mark: Mark) -> Bool {
  @shared.has(mark) or @markings.any(marking => marking.mark == mark)
}

// Whether the letter has the mark, and neither it nor another of its marks contradicts that.
pub spec fn Part.can_use(self, mark: Mark) -> Bool { @usable_marks().has(mark) }

pub fn Part.usable_marks(self) -> List<Mark> { usable_marks(@articulation(), @marks()) }

pub type Compound = marked(letter: Char, mark: Mark) | tied(first: Char, second: Char)

// Unicode doesn't decompose these letters, though each means the same as a longer spelling.
pub table compound_of(letter: Char) -> Compound? {
  'ɚ'  => :marked('ə', :rhotic)
  'ɝ'  => :marked('ɜ', :rhotic)
  'ɫ'  => :marked('l', :dark)
  'ᵬ'  => :marked('b', :dark)
  'ᵭ'  => :marked('d', :dark)
  'ᵮ'  => :marked('f', :dark)
  'ᵯ'  => :marked('m', :dark)
  'ᵰ'  => :marked('n', :dark)
  'ᵱ'  => :marked('p', :dark)
  'ᵲ'  => :marked('r', :dark)
  'ᵳ'  => :marked('ɾ', :dark)
  'ᵴ'  => :marked('s', :dark)
  'ᵵ'  => :marked('t', :dark)
  'ᵶ'  => :marked('z', :dark)
  'ʦ'  => :tied('t', 's')
  'ʣ'  => :tied('d', 'z')
  'ʧ'  => :tied('t', 'ʃ')
  'ʤ'  => :tied('d', 'ʒ')
  'ʨ'  => :tied('t', 'ɕ')
  'ʥ'  => :tied('d', 'ʑ')
  else => none
}

pub spec fn is_known_mark(character: Character) -> Bool {
  character.role == :prefix or (character.role == :mark and mark_after(character.meant) is not none)
}

// A cedilla that has a c to go on is part of the letter ç.
pub spec fn is_unknown_mark(character: Character, sound: [Character]) -> Bool {
  character.role == :mark
    and mark_after(character.meant) is none
    and not (character.meant == cedilla and sound.any(other => other.meant == 'c'))
}

pub spec fn sources_in(parts: [Part]) -> [Character] {
  parts.flat_map(part => part.markings.map(it => it.source))
}

pub spec fn unknown_in(parts: [Part]) -> [Character] { parts.flat_map(part => part.unknown) }

// Whether the parts have the sound's marks, with none dropped and none made up.
pub spec fn holds_marks(parts: [Part], sound: [Character]) -> Bool {
  (if has_letter_for_each_mark(sound) {
    every character in sound {
      (if is_unknown_mark(character, sound) { unknown_in(parts).has(character) })
        and (if is_known_mark(character) { sources_in(parts).has(character) })
    }
  })
    and every source in sources_in(parts) { sound.has(source) }
    and every character in unknown_in(parts) {
      sound.has(character) and character.role == :mark and mark_after(character.meant) is none
    }
}

pub spec fn Part.welcomes_shared_marks(self) -> Bool {
  every mark in @shared {
    every own in @markings { clash(mark, own.mark) is none }
  }
}

pub fn parts_of(characters: [Character]) -> List<Part> {
  claim holds_marks(result, characters)
  claim every part in result { part.welcomes_shared_marks() }

  var parts = read_parts(characters)
  spec typed = parts
  share_voicing(edit parts)
  proof keeps_sources(typed, parts)
  proof keeps_sources(parts, typed)
  parts
}

// Gives each mark to the letter that it was typed on.
fn read_parts(characters: [Character]) -> List<Part> {
  claim holds_marks(result, characters)
  claim every part in result { part.shared.is_empty() }

  spec is_whole = has_letter_for_each_mark(characters)
  spec lead = lead_size(characters)
  var parts = List<Part>(), prefixes = List<Marking>()
  for at, source in characters {
    invariant every part in parts {
      if part.letter == 'c' { characters.any(it => it.meant == 'c') }
    }

    invariant every marking in prefixes { characters.has(marking.source) }
    invariant every earlier in sources_in(parts) { characters.has(earlier) }
    invariant if is_whole and at > lead { not parts.is_empty() }
    invariant if at <= lead {
      every i in 0..at {
        if is_known_mark(characters[i]) { prefixes.any(it => it.source == characters[i]) }
      }
    }

    invariant if is_whole {
      every i in 0..at {
        if is_unknown_mark(characters[i], characters) { unknown_in(parts).has(characters[i]) }
      }
    }

    invariant if is_whole and at > lead {
      every i in 0..at {
        if is_known_mark(characters[i]) { sources_in(parts).has(characters[i]) }
      }
    }

    match source.role {
      :letter => parts += parts_for(source, replace(edit prefixes, []))
      :prefix => if mark_before(source.meant) is some(mark) {
        prefixes.push(Marking { mark, source })
      }
      :mark => if parts.pop() is some(last) { parts.push(with_mark(last, source)) }
      :prefix_bracket | :mark_bracket | :tie | :stress | :tone | :sign => {}
    }
  }

  parts
}

fn parts_for(source: Character, take prefixes: List<Marking>) -> List<Part> {
  require source.role == :letter

  at = source.at
  match compound_of(source.meant) {
    none => [Part { letter: source.meant, at, markings: prefixes }]
    some(:marked(letter, mark)) => [
      Part { letter, at, markings: prefixes + [Marking { mark, source }] },
    ]
    some(:tied(first, second)) => [
      Part { letter: first, at, markings: prefixes },
      Part { letter: second, at },
    ]
  }
}

fn with_mark(take part: Part, source: Character) -> Part {
  require source.role == :mark
  claim result.shared == part.shared and (result.letter == part.letter or result.letter == 'ç')
  claim result.markings.map(it => it.source)
    == part.markings.map(it => it.source) + if is_known_mark(source) { [source] } else { [] }
  claim result.unknown
    == part.unknown
      + if is_known_mark(source) or (part.letter == 'c' and source.meant == cedilla) {
        []
      } else {
        [source]
      }

  symbol = source.meant

  // Decomposing splits ç in two, but in the IPA it's a letter of its own.
  if part.letter == 'c' and symbol == cedilla {
    part.letter = 'ç'
  } else if symbol == 'ː' and part.markings.any(marking => marking.mark == :long) {
    part.markings.push(Marking { mark: :overlong, source })
  } else if mark_after(symbol) is some(mark) {
    part.markings.push(Marking { mark, source })
  } else {
    part.unknown.push(source)
  }

  part
}

proof fn keeps_sources(before: [Part], after: [Part]) {
  require every marking: Marking { is_in(before, marking) == is_in(after, marking) }
  claim every source in sources_in(before) { sources_in(after).has(source) }

  prove every part in before {
    every marking in part.markings {
      is_in(before, marking) and is_in(after, marking) and sources_in(after).has(marking.source)
    }
  }
}
