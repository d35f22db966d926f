import unicode
import ./transcription { transcribe }

const mixed = "taʧɚQc3 \nˈˌ.:'[()|˥ʰⁿː*\u{361}\u{325}\u{327}\u{348}\u{200B}".char_list()

fn text_on(tile: Tile, sounds: [Sound]) -> Text {
  match tile {
    :sound(index) => sounds[index].spelling()
    :sign(text, _, _) | :stray(text) => text
  }
}

test "every character but a space is on a tile, in its own word and in order" (picks: List<u8>) {
  text = picks.map(pick => "{mixed[Int(pick) % mixed.size]}").join("")
  transcription = transcribe(text)
  drawn = words_of(transcription)
    .map(word => word.map(tile => unicode.nfd(text_on(tile, transcription.sounds))).join(""))
  expect drawn.join(" ").replace("◌", "")
    == unicode.nfd(text).words().list().join(" ").replace("\u{200B}", "▯")
}
