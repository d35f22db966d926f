import test_tabs { css, open_tab }
import ../helpers { paste_over }

with test_tabs

test "the lanes give each feature of each sound, and mark where it changes" {
  tab = open_tab("/")
  paste_over(tab, "ˈmbit")
  expect tab.texts(css(".lanes tbody th")) == ["Voicing", "Place", "Manner", "Height", "Nasality"]
  expect tab.texts(css(".lanes tbody tr:nth-child(1) .bar"))
    == ["voiced", "voiced", "voiced", "voiceless"]
  expect tab.texts(css(".lanes tbody tr:nth-child(2) .change")) == ["front", "alveolar"]
  expect tab.texts(css(".lanes .near")) == ["plosive", "oral"]
  tab.click(css(".lanes button", text: "t"))
  expect tab.texts(css(".lanes .near")) == ["voiceless", "alveolar", "plosive"]
}

test "a long transcription is shown around the chosen sound" {
  tab = open_tab("/")
  paste_over(tab, "pataka bada mana lava sifu xo")
  expect tab.texts(css("#lanes")) == ["Along the word: sounds 1 to 10 of 24"]
  tab.click(css("#sound-10"))
  expect tab.texts(css("#lanes")) == ["Along the word: sounds 8 to 17 of 24"]
  expect tab.texts(css(".lanes button")).join("") == "adamanalav"
  expect tab.texts(css(".lanes button[aria-current]")) == ["m"]
}
