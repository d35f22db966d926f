import unicode
import ./characters { classify }

// Writes the pieces with a space between them, and brackets round those that aren't sounds.
fn grouped(text: Str) -> Text {
  pieces = group(classify(unicode.nfd(text).char_list()))
  unicode.nfc(
    pieces
      .map(piece => {
        spelling = piece.characters.map(character => "{character.typed}").join("")
        if piece.is_sound() { spelling } else { "({spelling})" }
      })
      .join(" ")
  )
}

expect grouped("") == ""
expect grouped("[ˈkʰæ̃ːn.t̚]") == "([) (ˈ) kʰ æ̃ː n (.) t̚ (])"
expect grouped("ma˨˩˦ma55") == "m a (˨˩˦) m a (55)"

test "a tie bar joins letters, above or below, and through their marks" {
  expect grouped("tʃ") == "t ʃ"
  expect grouped("t͡ʃa") == "t͡ʃ a"
  expect grouped("t͜ʃʰa") == "t͜ʃʰ a"
  expect grouped("t̪͡s̪a") == "t̪͡s̪ a"
  expect grouped("t͡ʲsa") == "t͡ʲs a"
  expect grouped("ŋ͡m͡ɡ͡ba") == "ŋ͡m͡ɡ͡b a"
}

test "a tie bar doesn't reach over a stress mark or a space" {
  expect grouped("t͡ˈsa") == "t͡ (ˈ) s a"
  expect grouped("t͡ s") == "t͡ ( ) s"
  expect grouped("\u{361}s") == "(\u{361}) s"
}

test "a mark that isn't known stays with its sound" {
  expect grouped("k͈at*a") == "k͈ a t* a"
  expect grouped("tˢ\u{200B}a") == "tˢ\u{200B} a"
  expect grouped("ˈːa") == "(ˈ) (ː) a"
}

test "a raised letter goes with the consonant that it leads into" {
  expect grouped("ⁿdaᵐba") == "ⁿd a ᵐb a"
  expect grouped("kʰaʰta") == "kʰ a ʰt a"
  expect grouped("alⁿda") == "a l ⁿd a"
  expect grouped("kʰl") == "kʰ l"
  expect grouped("dⁿn") == "dⁿ n"
  expect grouped("ˈˀaˀl") == "(ˈ) ˀaˀ l"
}

test "a raised letter stays with its sound before a break or punctuation" {
  expect grouped("aʰ|ta") == "aʰ (|) t a"
  expect grouped("aʰ!") == "aʰ (!)"
  expect grouped("aʰ!a") == "a ʰ! a"
}
