import test_tabs { css, open_tab, wait }
import ../helpers { paste_over }

with test_tabs

test "the table has a row for each sound, and copies those that are found" {
  tab = open_tab("/")
  paste_over(tab, "ˈt͡sã.m")
  expect tab.texts(css(".all-sounds tbody td:nth-child(2)")) == ["t͡s", "ã", "m"]
  expect tab.texts(css(".all-sounds tbody tr:first-child td"))
    == ["1", "t͡s", "voiceless alveolar affricate", "voiceless", "alveolar", "affricate"]
  tab.type("Search the sounds", "nasal")
  wait(1s)
  tab.click("Copy the list")
  expect tab.copied() == "2\tã\tnasalized open front unrounded vowel\n3\tm\tvoiced bilabial nasal\n"
  expect tab.is_visible("Copied 2 descriptions.")
  tab.click("Explain sound 3")
  expect tab.texts(css("#sound-name")) == ["voiced bilabial nasal"]
}
