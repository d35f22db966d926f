fn symbols_where(is_wanted: fn(Articulation) -> Bool) -> Text {
  letters.filter(letter => is_wanted(letter.articulation)).map(letter => "{letter.symbol}").join("")
}

fn consonants_where(is_wanted: fn(Consonant) -> Bool) -> Text {
  symbols_where(articulation => articulation is :consonant(found) and is_wanted(found))
}

fn vowels_where(is_wanted: fn(Vowel) -> Bool) -> Text {
  symbols_where(articulation => articulation is :vowel(found) and is_wanted(found))
}

test "no two letters share a symbol or an articulation" {
  for letter in letters {
    expect articulation_of(letter.symbol) == letter.articulation
    expect symbol_for(letter.articulation) == letter.symbol
  }
}

// The table is written row by row, so reading it by columns checks it against the printed chart.
test "the consonants are in the chart's columns" {
  columns = Place.all.map(place => consonants_where(found => found.places().has(place)))
  expect columns.join(" ")
    == "pbmʙɸβɓʘʍwɥ ɱⱱfvʋ  θðǀ tdnrɾɺszɬɮɹlɗǁ ʃʒǃɧ ʈɖɳɽʂʐɻɭ ɕʑ cɟɲçʝjʎʄǂɥ kɡŋxɣɰʟɠʍwɧ qɢɴʀχʁʛ ħʕ ʡʜʢ ʔhɦ"
}

expect symbols_where(it => it.voicing() == :voiceless) == "ptʈckqʡʔɸfθsʃʂɕçxχħʜhɬʘǀǃǂǁʍɧ"
expect vowels_where(it => it.rounding == :rounded) == "yʉuʏʊøɵoœɞɔɶɒ"
expect vowels_where(it => it.backness == :front) == "iyeøɛœæaɶ"
expect vowels_where(it => it.backness == :central) == "ɨʉɘɵəɜɞɐ"
expect vowels_where(it => it.backness == :back) == "ɯuɤoʌɔɑɒ"
expect articulation_of('Q') is none

test "the letters are in the chart's rows" {
  manners = Manner.all.map(manner => consonants_where(found => found.manner == manner))
  expect manners.join(" ").words().list() == [
    "pbtdʈɖcɟkɡqɢʡʔ", "mɱnɳɲŋɴ", "ʙrʀ", "ⱱɾɽ", "ɺ", "ɸβfvθðszʃʒʂʐɕʑçʝxɣχʁħʕʜʢhɦʍɧ", "ɬɮ", "ʋɹɻjɰwɥ",
    "lɭʎʟ", "ɓɗʄɠʛ", "ʘǀǃǂ", "ǁ",
  ]
  heights = Height.all.map(height => vowels_where(found => found.height == height))
  expect heights.join(" ") == "iyɨʉɯu ɪʏʊ eøɘɵɤo ə ɛœɜɞʌɔ æɐ aɶɑɒ"
}
