import test_tabs { BrowserTab, css, open_tab, wait }
import unicode
import ../helpers { NoScrolling, paste_over }
import ../ipa/letters { letters }
import ../ipa/marks { Mark }
import ../picking { one_of }
import ./chart_scrolling { ChartScrolling }

with test_tabs, ChartScrolling = NoScrolling {}

test "the table has a row for each sound, and copies those that are found" {
  tab = open_tab("/")
  paste_over(tab, "ˈt͡sã.m")
  expect tab.texts(css(".all-sounds tbody td:nth-child(2)")) == ["t͡s", "ã", "m"]
  expect tab.texts(css(".all-sounds tbody tr:first-child td"))
    == ["1", "t͡s", "voiceless alveolar affricate", "voiceless", "alveolar", "affricate"]
  tab.type("Search the sounds", "nasal")
  wait(1s)
  tab.click("Copy the list")
  expect tab.copied() == "2\tã\tnasalized open front unrounded vowel\n3\tm\tvoiced bilabial nasal\n"
  expect tab.is_visible("Copied 2 descriptions.")
  tab.click("Explain sound 3")
  expect tab.texts(css("#sound-name")) == ["voiced bilabial nasal"]
}

// Gives the numbers of the rows that the search lists.
fn rows_for(tab: BrowserTab, query: Str) -> Text {
  tab.type("Search the sounds", query)
  tab.texts(css(".all-sounds tbody tr:has(.link) td:first-child")).join(" ")
}

test "a search for an IPA letter lists and copies just the sounds that have it" {
  tab = open_tab("/#ipa=[ʃɪp ðə θɪŋ]")
  expect ["ð", "ə", "ŋ", "ɪ", "Voiceless fric", "ʃ"].map(query => rows_for(tab, query))
    == ["4", "5", "8", "2 7", "1 6", "1"]
  tab.click("Copy the list")
  expect tab.copied() == "1\tʃ\tvoiceless postalveolar fricative\n"
}

test "a search goes by the starts of words, and ignores no mark" {
  expect rows_for(open_tab("/#ipa=[i y]"), "front rounded") == "2"
  tab = open_tab("/#ipa=[ã a m]")
  expect ["\u{303}", "\u{E3}", "a\u{303}", "nasal"].map(query => rows_for(tab, query))
    == ["1", "1", "1", "1 3"]
  tab.visit("/#ipa=[e ɛ a]")
  expect rows_for(tab, "mid") == "1 2" and rows_for(tab, "close-mid") == "1"
}

// A row is listed if the word is in its sound, or begins a word of its other cells. This takes the
// row as the page shows it, and only suits a sound that's a letter with at most one mark.
fn should_list(cells: [Text], word: Str) -> Bool {
  (sound, sought) = (unicode.nfd(cells[1]), unicode.nfd(word))
  is_other_letter = sought == "c" and sound.contains("\u{327}")
  (described, start) = (unicode.lower(" " + cells[2..].join(" ")), unicode.lower(word))
  (sound.contains(sought) and not is_other_letter)
    or described.contains(" {start}")
    or described.contains("-{start}")
}

type Drawn = List<(u8, Mark?)> where 1 <= it.size <= 8
type Picks = List<(u8, u8?)> where 1 <= it.size <= 4

fn marked_letter(pick: u8, mark: Mark?) -> Text {
  "{one_of(letters, pick).symbol}{mark?.spellings.first_chars(1) else ""}"
}

test "a row is listed just when it has each word of the search" (sounds: Drawn, picks: Picks) {
  tab = open_tab("/#ipa={sounds.map(((pick, mark)) => marked_letter(pick, mark)).join(" ")}")
  cells = tab.texts(css(".all-sounds tbody td"))

  // The words are taken from the table, whole and in part, so that they often match or nearly do.
  var words = List<Text>()
  for word in cells.join(" ").words() {
    symbols = unicode.nfd(word).char_list().map(it => "{it}")
    words += [
      "{word}",
      word.first_chars(3).upper_ascii(),
      symbols[0],
      symbols[symbols.size / 2..].join(""),
    ]
  }

  for (first, second) in picks {
    sought = [first, second else first].map(pick => one_of(words, pick))
    wanted = cells.chunks(6).filter(row => sought.all(word => should_list(row, word)))
    expect rows_for(tab, sought.join(" ")) == wanted.map(row => row[0]).join(" ")
  }
}

test "no IPA letter finds another" {
  set_time_limit(120s)
  symbols = letters.map(letter => "{letter.symbol}")
  tab = open_tab("/#ipa={symbols.join(" ")}")
  for at, symbol in symbols {
    // The others begin words of the descriptions too.
    if not symbol.is_ascii() { expect rows_for(tab, symbol) == "{at + 1}" }
  }
}

test "the box keeps whatever is typed, and Clear filters empties it" {
  tab = open_tab("/#ipa=pa")
  for typed in [" a,b:c  50%2C ", " ", "zz"] {
    _ = rows_for(tab, typed)
    expect tab.value("Search the sounds") == typed
  }

  expect tab.is_visible("No results") and tab.is_disabled("Copy the list")
  tab.click("Clear filters")
  expect tab.is_focused("Search the sounds")
  expect tab.value("Search the sounds") == "" and tab.texts(css(".all-sounds .link")) == ["p", "a"]
}

test "a search starts at the first page, and Copy the list has every page of it" {
  tab = open_tab("/#ipa={"ʃə".repeat(30)}")
  tab.click("Next page")
  expect rows_for(tab, "ʃ").starts_with("1 3 5 ")
  tab.click("Copy the list")
  expect tab.is_visible("Copied 30 descriptions.")
}

test "Copy the list has the rows in the order that they're sorted in" {
  tab = open_tab("/#ipa=[ʃɪp ðə θɪŋ]")
  expect rows_for(tab, "fric") == "1 4 6"
  tab.click(css(".all-sounds th button", text: "Place"))
  tab.click("Copy the list")
  expect tab.copied()
    == "4\tð\tvoiced dental fricative\n"
      + "6\tθ\tvoiceless dental fricative\n"
      + "1\tʃ\tvoiceless postalveolar fricative\n"
}

test "a hyphen parts two words of a search in Symbols, but not in Every sound" {
  tab = open_tab("/#ipa=[e ø ɛ]")
  expect rows_for(tab, "mid-close rounded") == "" and rows_for(tab, "close-mid rounded") == "2"
  tab.click("Symbols")
  tab.type("Find a symbol", "mid-close rounded")
  expect tab.texts(css(".keys button")) == ["ø", "ɵ", "o"]
}
