// Lays a transcription out as words of tiles, with a tile for each piece.
import ./glyphs { spelling }
import ./grouping { Piece }
import ./signs { sign_of, tone_name }
import ./transcription { Sound, Transcription }

pub type Tile = sound(index: Size) | sign(text: Text, label: Text, at: Size) | stray(text: Text)

pub fn words_of(transcription: Transcription) -> List<List<Tile>> {
  var words = List<List<Tile>>(), word = List<Tile>(), sounds_seen = 0
  for piece in transcription.pieces {
    if piece.is_sound() {
      word.push(:sound(sounds_seen))
      sounds_seen += 1
    } else if not piece.characters[0].typed.is_space() {
      text = spelling(piece.characters)
      word.push(
        if sign_label(piece) is some(label) {
          :sign(text, label, piece.start())
        } else {
          :stray(text)
        }
      )
    } else if not word.is_empty() {
      words.push(replace(edit word, []))
    }
  }

  if not word.is_empty() { words.push(word) }
  words
}

// Gives the index of the first sound of each word that has one.
pub fn word_starts(transcription: Transcription) -> Set<Size> {
  Set.of(words_of(transcription).filter_map(word => word.filter_map(sound_on).first()))
}

fn sound_on(tile: Tile) -> Size? {
  if tile is :sound(index) { index } else { none }
}

// Names the signs that stand between two sounds, each of them once.
pub fn signs_between(transcription: Transcription, first: Sound, second: Sound) -> List<Text> {
  pieces = transcription.pieces
  from = pieces.partition_point(piece => piece.start() <= first.piece.start())
  to = pieces.partition_point(piece => piece.start() < second.piece.start())
  var labels = List<Text>()
  for label in pieces[from..to].filter_map(sign_label) {
    if not labels.has(label) { labels.push(label) }
  }

  labels
}

// Returns none for a piece that's neither a sign nor a tone.
pub fn sign_label(piece: Piece) -> Text? {
  first = piece.characters[0]
  match first.role {
    :stress | :sign | :prefix_bracket | :mark_bracket => (try sign_of(first.meant)).label
    :tone => tone_name(piece.characters.map(character => character.typed))
    :letter | :prefix | :mark | :tie => none
  }
}
