import test_tabs { BoundingBox, BrowserTab, css, open_tab }
import ../helpers { NoScrolling, paste_over }
import ../ipa/transcription { transcribe }
import ../picking { index_in, one_of }
import ./chart_scrolling { ChartScrolling }

with test_tabs, ChartScrolling = NoScrolling {}

// The corners of the chart are at (110, 70), (450, 70), (275, 310) and (450, 310).
test "a vowel is beside its dot, and its marks move it" {
  tab = open_tab("/")
  plain = [("i", 89, 70), ("u", 471, 70), ("a", 254, 310), ("ɒ", 471, 310), ("ə", 321, 190)]
  moved = [
    ("u̞", 471, 98), ("u̝", 471, 42), ("i̟", 49, 70), ("u̠", 511, 70), ("ÿ", 188, 70), ("ɒ̽", 437, 270),
  ]
  for i, (text, x, y) in plain[..] + moved[..] {
    paste_over(tab, text)
    drawn =
      ["cx", "cy"].map(name => tab.attribute(css(".marker circle"), name)?.to_float()?.round())
    expect drawn == [some(F64(x)), some(F64(y))]
    expect tab.count(css(".shift")) == if i < plain.size { 0 } else { 1 }
  }
}

test "a vowel that would cover another letter stays on its own, and an arrow shows the way" {
  tab = open_tab("/")
  for (text, x, across, down) in [
    ("u̟", 471, -24, 0), ("i̠", 89, 24, 0), ("ü", 471, -24, 0), ("u̽", 471, -19, 15),
  ] {
    paste_over(tab, text)
    expect ["cx", "cy"].map(name => tab.attribute(css(".marker circle"), name) else "")
      == ["{x}", "70"]
    points = (tab.attribute(css(".arrow"), "points") else "").replace(",", " ")
    ends = points.words().list().filter_map(number => number.to_float())
    expect ((ends[2] - ends[0]).round(), (ends[3] - ends[1]).round()) == (F64(across), F64(down))
    expect tab.count(css(".shift")) == 0 and tab.has_text(css(".chart .legend"), "An arrow shows")
  }
}

test "a diphthong is drawn as a path from its first vowel to its second" {
  tab = open_tab("/")
  paste_over(tab, "a͡u")
  expect tab.texts(css(".marker")) == ["a͡u", "a͡u"]
  expect ["x1", "y1", "x2", "y2"].map(name => tab.attribute(css(".glide"), name) else "")
    == ["254", "310", "471", "70"]
}

test "the word's other vowels can be chosen on the chart" {
  tab = open_tab("/")
  paste_over(tab, "ipo")
  expect tab.texts(css(".letter.used")) == ["o"] and tab.texts(css(".marker")) == ["i"]
  tab.click(css(".letter.used", text: "o"))
  expect tab.texts(css(".counter")) == ["Sound 3 of 3"]
}

test "a vowel in color is spelled as on its tile" {
  tab = open_tab("/")
  tab.click("French")
  expect tab.texts(css(".marker")) == ["œ̃"]
  expect tab.texts(css(".letter.used")) == ["ɛ̃", "ɔ̃", "ɑ̃"]
  paste_over(tab, "ˈɝːli a͡ɪ")
  expect tab.texts(css(".marker")) == ["ɝː"]
  expect tab.texts(css(".letter.used")) == ["i", "a͡ɪ", "a͡ɪ"]
}

// There are few enough of these that sounds often share a letter.
const spellings = ["i", "e", "ə", "ɚ", "ǝ", "a", "ɪ", "a͡ɪ", "e͡ə", "i͡t", "t"]
const diacritics = ["", "\u{303}", "\u{325}", "\u{31E}", "ː", ":", "\u{301}", "\u{348}"]

type Picks = List<(u8, u8)> where it.size <= 6

fn marked_spelling(pick: (u8, u8)) -> Text {
  "{one_of(spellings, pick.0)}{one_of(diacritics, pick.1)}"
}

fn vowel_letters(sound: Sound) -> List<Char> {
  sound.phones.filter(phone => phone.vowel() is not none).map(phone => phone.letter)
}

test "every vowel in color is a sound as its tile has it, and goes to that very sound" (
  picks: Picks,
  choice: u8,
) {
  text = "{picks.map(marked_spelling).join(" ")} u"
  sounds = transcribe(text).sounds
  chosen = index_in(sounds, choice)
  if sounds[chosen].kind() != :vowel { return }

  tab = open_tab("/#ipa={text}")
  tiles = tab.texts(css(".tile"))
  tab.click(css("#sound-{chosen}"))
  own = vowel_letters(sounds[chosen])
  expect tab.texts(css(".marker")) == own.map(_ => tiles[chosen])

  // The chart draws its letters in the order of their table.
  others = letters
    .filter(letter => not own.has(letter.symbol))
    .filter_map(letter => sounds.find_where(sound => vowel_letters(sound).has(letter.symbol)))
  expect tab.texts(css(".letter.used")) == others.map(index => tiles[index])
  for at, index in others {
    tab.click(css("#sound-{chosen}"))
    symbol = css(".letter:nth-child({at + 1} of .used)")
    expect tab.attribute(symbol, "data-tip") == sounds[index].name()
    tab.click(symbol)
    expect tab.texts(css(".counter")) == ["Sound {index + 1} of {sounds.size}"]
  }
}

test "long spellings stay in their discs, and clear of each other" {
  tab = open_tab("/")
  paste_over(tab, "uː ɚː ɝ̃ːː ɞː ɘː ɵ̃ːˠ e͡iː øː ˀœːˤʷ a͡ʊ̯")
  discs = tab.bounding_boxes(css(".used circle, .marker circle"))
  texts = tab.bounding_boxes(css(".used text, .marker text"))
  expect texts.size == 12
  for i, text in texts {
    expect text.width <= discs[i].width
    expect not texts[..i].any(other => other.overlaps(text))
  }
}

// Whether the discs in these boxes at most touch.
fn are_apart(a: BoundingBox, b: BoundingBox) -> Bool {
  across = a.x + a.width / 2.0 - b.x - b.width / 2.0
  down = a.y + a.height / 2.0 - b.y - b.height / 2.0
  (across * across + down * down).sqrt() >= (a.width + b.width) / 2.0 - 0.01
}

test "a marked vowel leaves its partner to be read and pressed" {
  set_time_limit(120s)
  tab = open_tab("/")
  tab.resize(each(390, 1280), 800)
  for text in ["[ë ø]", "[ɛ̈ œ]", "[ö ɤ]", "[ɔ̈ ʌ]", "[u̟ ɯ]", "[ï y]", "[ɪ̈ ʏ]", "[e̠ ø]"] {
    tab.visit("/#ipa={text}")
    expect are_apart(tab.bounding_box(css(".marker circle")), tab.bounding_box(css(".used circle")))
    tab.click(css(".used"))
    expect tab.texts(css(".counter")) == ["Sound 2 of 2"]
  }
}

fn every_vowel(ending: Str) -> Text {
  letters.filter(it => it.articulation is :vowel(_)).map(it => "{it.symbol}{ending}").join(" ")
}

test "whichever vowel is chosen, and whatever moves it, it covers no other" {
  set_time_limit(120s)
  moves = each("\u{31D}", "\u{31E}", "\u{31F}", "\u{320}", "\u{308}", "\u{33D}", "\u{31E}\u{308}")
  tab = open_tab("/#ipa={every_vowel(moves + each("", "ː"))}")
  for tile in tab.texts(css(".tile")) {
    chosen = tab.bounding_box(css(".marker circle"))
    others = tab.bounding_boxes(css(".used circle"))
    expect (tile, others.count(other => are_apart(chosen, other))) == (tile, 27)
    tab.press("right")
  }
}

test "a vowel can be pressed where a line of the chosen sound crosses it" {
  set_time_limit(120s)
  tab = open_tab("/")
  for text in ["a͡i ɛ e", "ɒ͡u o ɔ", "ï̠ y", "ë͡ö ø ɘ ɵ ɤ"] {
    tab.visit("/#ipa={text}")
    tiles = tab.texts(css(".tile"))

    // This moves the test to Chromium, where a press goes to whatever is on top.
    _ = tab.bounding_boxes(css(".used"))
    for index in 1..tiles.size {
      tab.click(css("#sound-0"))
      tab.click(css(".used", text: tiles[index]))
      expect tab.texts(css(".counter")) == ["Sound {index + 1} of {tiles.size}"]
    }
  }
}
