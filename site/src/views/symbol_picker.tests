import test_tabs { css, open_tab }

with test_tabs

test "a sound can be built from the picker, and the page follows along" {
  tab = open_tab("/")
  tab.type("Transcription", "at")
  tab.click("Symbols")
  tab.click("Marks")
  tab.click("Insert tie bar")
  tab.type("Find a symbol", "voiceless postalveolar fric")
  tab.click("Insert voiceless postalveolar fricative")
  expect tab.value("Transcription") == "at͡ʃ"
  expect tab.texts(css("#sound-name")) == ["voiceless postalveolar affricate"]
  tab.type("Find a symbol", "zzz")
  expect tab.is_visible("No symbol has that name.")
}

test "symbols go in at the caret, one after another" {
  tab = open_tab("/")
  tab.type("Transcription", "ŋa")
  tab.press("left")
  tab.click("Symbols")
  tab.click("Marks")
  tab.click("Insert labialized")
  tab.click("Insert long")
  expect tab.value("Transcription") == "ŋʷːa"
}

test "the arrow keys on the picker's tabs don't move along the word" {
  tab = open_tab("/")
  tab.click("Symbols")
  tab.press_in("Consonants", "right")
  expect tab.is_visible("Insert close front unrounded vowel")
  expect tab.texts(css(".counter")) == ["Sound 1 of 7"]
}

test "a symbol goes in at the caret after a link with CRLF line ends" {
  tab = open_tab("/#ipa=pa%0D%0Ata%0D%0Aka")
  tab.press_in("Transcription", "ctrl+end")
  tab.click("Symbols")
  tab.click("Insert voiced velar nasal")
  expect tab.value("Transcription") == "pa\nta\nkaŋ"
}

test "a symbol goes where a pasted one would, whatever line ends or odd characters a link has" {
  between = each("%0A", "%0D", "%0D%0A", "%0A%0D", "%0D%0D%0A", "%00%C2%85%E2%80%A8%F0%9D%BC%8A")
  tab = open_tab("/#ipa={between}pa{between}ka")
  tab.press_in("Transcription", "ctrl+end")
  tab.press("left")
  tab.click("Symbols")
  tab.click("Insert voiced velar nasal")

  other = open_tab("/#ipa={between}pa{between}ka")
  other.press_in("Transcription", "ctrl+end")
  other.press("left")
  other.paste("Transcription", "ŋ")
  expect tab.value("Transcription") == other.value("Transcription")
}
