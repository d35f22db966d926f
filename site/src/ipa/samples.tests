// Generated sounds, from few enough letters and marks that they often blend or clash.
import ../picking { one_of }
import ./marks { Mark }

const sample_letters = "tdkɡpnŋmsʃʒɬθɹlwǃɓaiuɚʧQ".char_list()

const sample_marks: List<Mark> = [
  :voiceless, :voiced, :breathy, :creaky, :ejective, :dental, :advanced, :retracted, :raised,
  :lowered,
]

pub type SampleMark = common(u8) | known(Mark) | unknown | cedilla
pub data SampleLetter { pick: u8, marks: List<SampleMark> } where marks.size <= 3
pub type Sample = List<SampleLetter> where 1 <= it.size <= 3

pub fn spell(sample: [SampleLetter]) -> Text { sample.map(spell_letter).join("\u{361}") }

fn spell_letter(letter: SampleLetter) -> Text {
  "{one_of(sample_letters, letter.pick)}" + letter.marks.map(spell_mark).join("")
}

fn spell_mark(mark: SampleMark) -> Text {
  match mark {
    :common(pick) => one_of(sample_marks, pick).spellings.first_chars(1)
    :known(known) => known.spellings.first_chars(1)
    :unknown => "\u{348}"
    :cedilla => "\u{327}"
  }
}
