// The two worked examples of README.md, step by step.
import test_tabs { css, open_tab }
import ./helpers { NoScrolling }
import ./views/chart_scrolling { ChartScrolling }

with test_tabs, ChartScrolling = NoScrolling {}

test "a transcription is explained as README.md shows" {
  tab = open_tab("/")
  tab.click("Clear")
  tab.paste("Transcription", "[ˈt͡ʃʰi:z̥]")
  expect tab.texts(css(".tile")) == ["t͡ʃʰ", "i:", "z̥"]
  expect tab.texts(css(".all-sounds tbody td:nth-child(3)")) == [
    "aspirated voiceless postalveolar affricate",
    "long close front unrounded vowel",
    "voiceless alveolar fricative",
  ]
  tab.click(css("#sound-2"))
  expect tab.texts(css(".step-detail"))[1] == "The vocal folds stop vibrating."
  expect tab.texts(css(".changes dd"))
    == ["voiced → voiceless", "front → alveolar", "vowel → fricative", "long → normal"]
  expect tab.texts(css(".problem .title")) == ["colon"]
  tab.click("Fix 1 lookalike")
  expect tab.value("Transcription") == "[ˈt͡ʃʰiːz̥]"
}

test "two transcriptions are compared as README.md shows" {
  tab = open_tab("/")
  tab.click("Clear")
  tab.paste("Transcription", "[ˈkʰæ̃mpɪn]")
  tab.click("Compare")
  tab.paste("Reference", "/ˈkæmpɪŋ/")
  expect tab.texts(css(".above")) == ["k", "æ", "m", "p", "ɪ", "ŋ"]
  expect tab.texts(css(".below")) == ["kʰ", "æ̃", "m", "p", "ɪ", "n"]
  expect tab.texts(css(".verdict"))
    == ["different", "different", "same", "same", "same", "different"]
  expect tab.texts(css(".summary")) == ["3 of 6 sounds match: 3 different, 0 missing, 0 extra"]
  tab.click(css("#column-5"))
  expect tab.texts(css(".comparison dd")) == ["velar → alveolar"]
  tab.click("Broad reference")
  expect tab.texts(css(".verdict")) == ["narrower", "narrower", "same", "same", "same", "different"]
  expect tab.texts(css(".comparison header > *"))
    == ["5 of 6 sounds match: 1 different, 0 missing, 0 extra", "2 narrower"]
}
