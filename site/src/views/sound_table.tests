import test_tabs { BrowserTab, css, open_tab, wait }
import ../helpers { NoScrolling, paste_over }
import ./chart_scrolling { ChartScrolling }

with test_tabs, ChartScrolling = NoScrolling {}

test "the table has a row for each sound, and copies those that are found" {
  tab = open_tab("/")
  paste_over(tab, "ˈt͡sã.m")
  expect tab.texts(css(".all-sounds tbody td:nth-child(2)")) == ["t͡s", "ã", "m"]
  expect tab.texts(css(".all-sounds tbody tr:first-child td"))
    == ["1", "t͡s", "voiceless alveolar affricate", "voiceless", "alveolar", "affricate"]
  tab.type("Search the sounds", "nasal")
  wait(1s)
  tab.click("Copy the list")
  expect tab.copied() == "2\tã\tnasalized open front unrounded vowel\n3\tm\tvoiced bilabial nasal\n"
  expect tab.is_visible("Copied 2 descriptions.")
  tab.click("Explain sound 3")
  expect tab.texts(css("#sound-name")) == ["voiced bilabial nasal"]
}

// Gives the numbers of the rows that the search lists.
fn rows_for(tab: BrowserTab, query: Str) -> Text {
  tab.type("Search the sounds", query)
  wait(1s)
  tab.texts(css(".all-sounds tbody tr:has(.link) td:first-child")).join(" ")
}

test "a search for an IPA letter lists and copies just the sounds that have it" {
  tab = open_tab("/#ipa=[ʃɪp ðə θɪŋ]")
  expect ["ð", "ə", "ŋ", "ɪ", "Voiceless fric", "ʃ"].map(query => rows_for(tab, query))
    == ["4", "5", "8", "2 7", "1 6", "1"]
  tab.click("Copy the list")
  expect tab.copied() == "1\tʃ\tvoiceless postalveolar fricative\n"
}

test "a search goes by the starts of words, and ignores no mark" {
  expect rows_for(open_tab("/#ipa=[i y]"), "front rounded") == "2"
  tab = open_tab("/#ipa=[ã a m]")
  expect ["\u{303}", "\u{E3}", "a\u{303}", "nasal"].map(query => rows_for(tab, query))
    == ["1", "1", "1", "1 3"]
  tab.visit("/#ipa=[e ɛ a]")
  expect rows_for(tab, "mid") == "1 2" and rows_for(tab, "close-mid") == "1"
}
