// A line for each sound, to read as a table or to copy into a lab report.
import fields
import ./changes { value_of }
import ./transcription { Sound }

pub data Line {
  number: Int,
  sound: Text,
  // The sound's characters, including any invisible one, which `sound` shows as a box.
  decomposed: Text,
  name: Text,
  voicing: Text,
  place: Text,
  manner: Text,
}

pub Line is fields.Fields

pub fn lines_for(sounds: [Sound]) -> List<Line> {
  List.filled_by(sounds.size, index => line_for(sounds[index], index + 1))
}

fn line_for(sound: Sound, number: Int) -> Line {
  Line {
    number,
    sound: sound.spelling(),
    decomposed: Text.from_chars(sound.piece.characters.map(it => it.typed)),
    name: sound.name(),
    voicing: value_of(sound, :voicing) else "unknown",
    place: value_of(sound, :place) else "unknown",
    manner: value_of(sound, :manner) else "unknown",
  }
}

// Tabs between the cells let a spreadsheet take them as columns.
pub fn as_text(lines: [Line]) -> Text {
  lines.map(line => "{line.number}\t{line.sound}\t{line.name}\n").join("")
}
