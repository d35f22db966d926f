import unicode
import ../picking { one_of, text_from }
import ./marks { Mark }
import ./review { review }
import ./transcription { transcribe }

const mixed = "taʧɚQc3 \nˈˌ.:'[()|˥ˀʰⁿː*\u{361}\u{325}\u{327}\u{348}\u{200B}".char_list()

fn text_on(tile: Tile, sounds: [Sound]) -> Text {
  match tile {
    :sound(index) => sounds[index].spelling()
    :sign(text, _, _) | :stray(text) => text
  }
}

test "every character but a space is on a tile, in its own word and in order" (picks: List<u8>) {
  text = text_from(mixed, picks)
  transcription = transcribe(text)
  drawn = words_of(transcription)
    .map(word => word.map(tile => unicode.nfd(text_on(tile, transcription.sounds))).join(""))
  expect drawn.join(" ").replace("◌", "")
    == unicode.nfd(text).words().list().join(" ").replace("\u{200B}", "▯")
}

data ToneLetter { pick: u8, is_glottalized: Bool }
type Tone = List<ToneLetter> where 1 <= it.size <= 4

fn tone_letter_text(letter: ToneLetter) -> Text {
  "{one_of("˥˦˧˨˩".char_list(), letter.pick)}{if letter.is_glottalized { "ˀ" } else { "" }}"
}

fn labels(text: Str) -> List<Text> { transcribe(text).pieces.filter_map(sign_label) }

test "a ˀ after any letters of a tone leaves it whole, and only adds to its name" (tone: Tone) {
  typed = tone.map(tone_letter_text).join("")
  plain = labels(typed.replace("ˀ", ""))[0]
  name = if typed.contains("ˀ") { "glottalized {plain}" } else { plain }
  for after in ["", "]", " ta", ".ta", "ˈta", "ⁿda", "(t)a", "!"] {
    transcription = transcribe("ma{typed}{after}")
    expect words_of(transcription)[0][..3] == [Tile.sound(0), :sound(1), :sign(typed, name, 2)]
    expect review(transcription).is_empty()
  }
}

test "any other mark after a tone letter is out of place" {
  for symbol in Mark.all.flat_map(mark => mark.spellings.char_list()).filter(it => it != 'ˀ') {
    expect review(transcribe("ma˥{symbol}")).map(it => it.severity.name) == ["misplaced"]
  }
}

test "a ˀ is in a tone only straight after a tone letter, and with no letter next" {
  expect labels("ma˧ˀ˥") == ["glottalized rising tone"]
  expect labels("ma˨˩ˀ") == ["glottalized falling tone"]
  expect labels("ma˥ˀta") == ["extra-high tone"]
  expect transcribe("ma˥ˀta").sounds[2].name() == "preglottalized voiceless alveolar plosive"
  expect transcribe("ma˥ˀa").sounds[2].spelling() == "ˀa"
  expect transcribe("ma˥(ˀ)ta").sounds[2].spelling() == "(ˀ)t"
  for text in ["ma˥ˀˀ", "ma2ˀ5", "ma˥ ˀ", "ma˧(ˀ)˥"] {
    expect review(transcribe(text)).map(problem => problem.title) == ["ˀ has no letter"]
  }
}
