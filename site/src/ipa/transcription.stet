// Reads a whole transcription.
import unicode
import ./characters { Character, classify }
import ./glyphs { spelling }
import ./grouping { Piece, group, may_end_before }
import ./naming { name_of, names_all_of, unknown_term }
import ./optional { optional_note }
import ./parts { holds_marks, is_unknown_mark, parts_of, unknown_in }
import ./phone { Phone }
import ./ties { Segment, blend_all }

pub type Sound {
  pub readonly piece: Piece,
  pub readonly segments: List<Segment>,
  pub readonly phones: List<Phone>,
}
  claim @piece.is_sound() and @phones == @segments.map(segment => segment.phone)
  claim holds_marks(@segments.flat_map(segment => segment.parts), @piece.characters)
  claim every segment in @segments {
    every part in segment.parts { part.welcomes_shared_marks() }
  }

fn sound_of(piece: Piece) -> Sound {
  proved require piece.is_sound()
  claim result.piece == piece

  segments = blend_all(parts_of(piece.characters))
  Sound { piece, segments, phones: segments.map(segment => segment.phone) }
}

// The sound that it would be without the marks at these positions. One may be built into a letter.
pub fn Sound.without(self, positions: [Size]) -> Sound {
  if positions.is_empty() { return self }
  kept =
    @piece.characters.filter_map(it => if positions.has(it.at) { it.without_mark() } else { it })
  sound_of(group(kept).first_where(piece => piece.is_sound()) else panic("its letters are kept"))
}

pub fn Sound.name(self) -> Text {
  // Each mark that the page doesn't know is named by its code point.
  claim every character in @piece.characters {
    if is_unknown_mark(character, @piece.characters) {
      result.contains(unknown_term(character.typed))
    }
  }

  claim every phone in @phones { names_all_of(result, phone) }

  proof unknown_marks_reach_phones(self)
  name_of(@phones) + optional_note(@piece.characters, @segments)
}

proof fn unknown_marks_reach_phones(sound: Sound) {
  claim every character in sound.piece.characters {
    if is_unknown_mark(character, sound.piece.characters) {
      sound.phones.any(phone => phone.unknown.has(character.typed))
    }
  }

  parts = sound.segments.flat_map(segment => segment.parts)
  prove every segment in sound.segments {
    every part in segment.parts {
      every character in part.unknown {
        unknown_in(segment.parts).has(character) and segment.phone.unknown.has(character.typed)
      }
    }
  }

  prove every part in parts {
    every character in part.unknown {
      sound.phones.any(phone => phone.unknown.has(character.typed))
    }
  }

  prove every character in unknown_in(parts) {
    sound.phones.any(phone => phone.unknown.has(character.typed))
  }
}

pub fn Sound.spelling(self) -> Text { spelling(@piece.characters) }

pub type Kind = consonant | vowel | unknown

pub fn Sound.kind(self) -> Kind {
  match @phones.first()?.articulation {
    some(:consonant(_)) => :consonant
    some(:vowel(_)) => :vowel
    none => :unknown
  }
}

pub fn Sound.has_vowel(self) -> Bool { @phones.any(phone => phone.vowel() is not none) }

pub fn phones_of(characters: [Character]) -> List<Phone> {
  blend_all(parts_of(characters)).map(segment => segment.phone)
}

// Names the start of a sound.
pub fn name_so_far(characters: [Character]) -> Text {
  segments = blend_all(parts_of(characters))
  if segments.is_empty() { return "" }
  name_of(segments.map(segment => segment.phone)) + optional_note(characters, segments)
}

pub type Transcription { pub readonly pieces: List<Piece>, pub readonly sounds: List<Sound> }
  claim @sounds.map(sound => sound.piece) == @pieces.filter(piece => piece.is_sound())
  claim every i in 1..@pieces.size { may_end_before(@pieces[i - 1], @pieces[i].characters[0]) }

pub fn Transcription.characters(self) -> List<Character> {
  @pieces.flat_map(piece => piece.characters)
}

// Returns the index of the sound that has the character at this position, if it's in one.
pub fn Transcription.sound_at(self, position: Int) -> Size? {
  index = @sounds_before(position + 1) - 1
  sound = try @sounds.get(index)
  if sound.piece.characters.any(character => character.at == position) { index } else { none }
}

// Counts the sounds that begin before this position.
pub fn Transcription.sounds_before(self, position: Int) -> Size {
  @sounds.partition_point(sound => sound.piece.start() < position)
}

pub fn transcribe(text: Str) -> Transcription {
  // Every character is kept, in order.
  claim result.characters().map(character => character.typed) == unicode.nfd(text).char_list()
  claim every at, character in result.characters() { character.at == at }

  // No sound is a stress mark, or has one in it.
  claim every sound in result.sounds {
    every character in sound.piece.characters { character.typed is not 'ˈ' | 'ˌ' }
  }

  pieces = group(classify(unicode.nfd(text).char_list()))
  sounds = pieces.filter(piece => piece.is_sound()).map(sound_of)
  Transcription { pieces, sounds }
}

// Spellings that Unicode counts as the same, such as ẽ in one character or in two, read the same.
pub proof fn equivalent_spellings_agree(a: Str, b: Str) {
  require unicode.nfd(a) == unicode.nfd(b)
  claim transcribe(a) == transcribe(b)
}
