import random
import test_tabs { BrowserTab, css, open_tab }
import ../helpers { NoScrolling, paste_over }
import ../ipa/articulation { Manner, Place }
import ../ipa/transcription { transcribe }
import ../picking { index_in, one_of }

with test_tabs

test "a consonant is in the column, row and half that its marks give it" {
  tab = open_tab("/")
  paste_over(tab, "d̪̥ʰ")
  expect tab.texts(css(".chart th.lit")) == ["dental", "plosive"]

  // The row's heading comes first, so the third column is the fourth child.
  expect tab.texts(css(".chart tbody tr:first-child td:nth-child(4) .slot:first-child .here"))
    == ["d̪̥ʰ"]
  expect tab.count(css(".here")) == 1
}

test "the chart grows for a sound that the usual one has no cell for" {
  tab = open_tab("/")
  paste_over(tab, "p")
  expect tab.count(css(".chart tbody tr")) == 8 and tab.count(css(".chart thead th")) == 11
  paste_over(tab, "t͡ɕ")
  expect tab.count(css(".chart tbody tr")) == 9 and tab.count(css(".chart thead th")) == 12
  expect tab.texts(css(".chart th.lit")) == ["alveolo-palatal", "affricate"]
}

test "a double articulation is in both of its columns" {
  tab = open_tab("/")
  paste_over(tab, "ɡ͡b")
  expect tab.texts(css(".chart th.lit")) == ["bilabial", "velar", "plosive"]
  expect tab.count(css(".slot:last-child .here")) == 2
}

test "the word's other consonants are on the chart, and can be chosen there" {
  tab = open_tab("/")
  paste_over(tab, "pasm̥")
  expect tab.texts(css(".used")) == ["m̥", "s"]
  tab.click("Go to voiceless alveolar fricative")
  expect tab.texts(css(".counter")) == ["Sound 3 of 4"]
}

// Selects a slot by the headings of its row and column.
fn slot_at(tab: BrowserTab, voicing: Voicing, place: Place, manner: Manner) -> Text {
  row = tab.texts(css(".chart tbody th")).find(manner.label) else panic("there's no such row")
  column = tab.texts(css(".chart thead th")).find(place.label) else panic("there's no such column")
  half = if voicing == :voiceless { "first" } else { "last" }
  ".chart tbody tr:nth-child({row + 1}) td:nth-child({column + 2}) .slot:{half}-child"
}

test "w is in color as itself in both of its columns, and each goes to it" {
  tab = open_tab("/")
  for place in [Place.bilabial, :velar] {
    paste_over(tab, "[twɪn]")
    expect tab.texts(css(".here")) == ["t"] and tab.texts(css(".used")) == ["n", "w", "w"]
    symbol = css("{slot_at(tab, :voiced, place, :approximant)} .used")
    expect tab.name_of(symbol) == "Go to voiced labial-velar approximant"
    expect tab.attribute(symbol, "data-tip") == "voiced labial-velar approximant"
    tab.click(symbol)
    expect tab.texts(css(".counter")) == ["Sound 2 of 4"]
  }
}

test "a sound that a mark has moved keeps its own spelling" {
  tab = open_tab("/")
  paste_over(tab, "[dɒɡz̥]")
  expect tab.texts(css(".used")) == ["ɡ", "z̥"]
  expect tab.texts(css(slot_at(tab, :voiceless, :alveolar, :fricative))) == ["z̥"]
  paste_over(tab, "[ˈbɛt̬ɚ]")
  expect tab.texts(css(".used")) == ["t̬"]
}

test "a shared slot shows the chosen sound, or else the first" {
  tab = open_tab("/")
  paste_over(tab, "[nz̥s]")
  slot = slot_at(tab, :voiceless, :alveolar, :fricative)
  expect tab.texts(css(slot)) == ["z̥"]
  tab.click(css("{slot} .used"))
  expect tab.texts(css(".counter")) == ["Sound 2 of 3"]
  tab.click("Next sound")
  expect tab.texts(css(slot)) == ["s"]
}

test "a double articulation is in color whole, in both of its columns" {
  tab = open_tab("/")
  for place in [Place.bilabial, :velar] {
    paste_over(tab, "[mak͡pa]")
    symbol = css("{slot_at(tab, :voiceless, place, :plosive)} .used")
    expect tab.texts(symbol) == ["k͡p"]
    tab.click(symbol)
    expect tab.texts(css(".counter")) == ["Sound 3 of 4"]
  }
}

// There are few enough of these that sounds often share a slot.
const spellings = [
  "t", "d", "s", "z", "k", "g", "p", "m", "w", "ɰ", "β", "ɫ", "ʧ", "t͡ʃ", "k͡p", "k͡s", "ⁿd", "a",
  "t͡a",
]

const diacritics = ["", "\u{325}", "\u{32C}", "\u{324}", "\u{32A}", "\u{31E}", "ʰ", ":", "\u{348}"]

type Picks = List<(u8, u8)> where it.size <= 6

test "every symbol in color is a sound as its tile has it, and goes to that very sound" (
  picks: Picks,
  choice: u8,
) with ChartScrolling = NoScrolling {} {
  words = picks.map(((letter, mark)) => one_of(spellings, letter) + one_of(diacritics, mark))
  text = "{words.join(" ")} n"
  sounds = transcribe(text).sounds
  chosen = index_in(sounds, choice)
  if sounds[chosen].kind() != :consonant { return }

  tab = open_tab("/#ipa={text}")
  tiles = tab.texts(css(".tile"))
  slots = Set.of(sounds.flat_map(slots_of))
  for slot in slots {
    tab.click(css("#sound-{chosen}"))
    expect tab.count(css(".chart .here, .chart .used")) == slots.size

    sharers = List.filled_by(sounds.size, i => i).filter(i => slots_of(sounds[i]).has(slot))
    shown = if sharers.has(chosen) { chosen } else { sharers[0] }
    symbol = css("{slot_at(tab, slot.voicing, slot.place, slot.manner)} > *")
    expect tab.texts(symbol) == [tiles[shown]]
    expect tab.attribute(symbol, "data-tip") == sounds[shown].name()
    expect tab.name_of(symbol).trim_prefix("Go to ") == sounds[shown].name()
    tab.click(symbol)
    expect tab.texts(css(".counter")) == ["Sound {shown + 1} of {sounds.size}"]
  }
}

test "symbols in color are whole, in view and clear of each other, on a phone too" {
  set_time_limit(120s)
  tab = open_tab("/")
  english = "ð θ pʰ b t d kʰ ɡ ʔ t͡ʃ d͡ʒ m n ŋ f v s z ʃ ʒ h ɹ j w ɫ"
  for text in ["t͡ʃʰ d͡ʒ s z̬ k͡p ɡ͡b w", english] {
    for width in [360, 1100, 1280] {
      tab.resize(width, 800)
      paste_over(tab, text)
      expect not tab.overflows_horizontally(css(".scroller, .taken, .here, .used"))
      symbols = tab.bounding_boxes(css(".here, .used"))
      letters = tab.bounding_boxes(css(".slot > span"))
      for i, symbol in symbols {
        expect symbol.height >= 16.0 and 0.0 <= symbol.x <= F64(width) - symbol.width
        expect not symbols[..i].any(other => other.overlaps(symbol))
        expect not letters.any(letter => letter.overlaps(symbol))
      }
    }
  }
}

test "a chart that's too wide for a phone scrolls by itself, and not with the page" {
  tab = open_tab("/")
  tab.resize(360, 800)
  paste_over(tab, "ᵐp͡fʷʰː ⁿt͡sʷʰː ⁿt͡ʃʷʰː ᵑk͡pʷʰː ᶰq͡χʷʰː ʔʷː")
  expect tab.overflows_horizontally(css(".scroller"))
  expect not tab.overflows_horizontally(css("html"))
  tab.click("Go to long labialized voiceless glottal plosive")
  expect tab.texts(css(".counter")) == ["Sound 6 of 6"]
}

const wide = "[p͡fʰ t̪ʰ d͡ʒʷ t͡ɕʰ ʈ͡ʂʰ kʷʰ qʷʼ ħ h]"

// The rows' headings stay put, and hide whatever scrolls under them.
fn shows_chosen(tab: BrowserTab) -> Bool {
  (frame, headings) = (tab.bounding_box(css(".scroller")), tab.bounding_box(css(".chart .corner")))
  tab.bounding_boxes(css(".here"))
    .any(it => headings.x + headings.width <= it.x and it.x + it.width <= frame.x + frame.width)
}

test "on a phone, a wide chart scrolls to the chosen sound" {
  tab = open_tab("/")
  tab.resize(390, 800)
  paste_over(tab, wide)
  expect tab.overflows_horizontally(css(".scroller"))
  tab.click(css("#sound-8"))
  expect tab.texts(css(".here")) == ["h"] and shows_chosen(tab)
  tab.click(css("#sound-0"))
  expect tab.texts(css(".here")) == ["p͡fʰ"] and shows_chosen(tab)
}

const additions = ["ʔʷː", "ᵐp͡fʷʰː", "k͡pʷʰ", "a", "."]

// Opening a tab in Chromium is slow, so the moves are drawn in one long run.
test "the chart follows each change of the choice or the text, and the page stays put" {
  set_time_limit(300s)
  tab = open_tab("/#ipa={wide}")

  // The controls are in view, and the chart is below the fold.
  tab.resize(390, 800)
  top = tab.bounding_box(css(".masthead"))
  var dice = random.new(1)
  for _ in 0..60 {
    match dice.below(4) {
      0 => tab.click(css("#sound-{dice.below(tab.count(css(".tile")))}"))
      1 => tab.press_in(css(".tile[aria-current]"), "right")
      2 => tab.paste("Transcription", additions[dice.below(additions.size)])
      else => if tab.is_enabled("Undo") { tab.click("Undo") }
    }

    expect tab.count(css(".scroller")) == 0 or shows_chosen(tab)
    expect tab.bounding_box(css(".masthead")) == top
  }
}

test "the chart follows a sound that an edit pushes out of view" {
  tab = open_tab("/#ipa=h{wide}")
  tab.resize(390, 800)
  tab.visit("/#ipa=h")
  tab.click("Undo")
  expect tab.texts(css(".counter")) == ["Sound 1 of 10"] and shows_chosen(tab)
}
