import test_tabs { css, open_tab }
import ../helpers { NoScrolling, both }
import ./chart_scrolling { ChartScrolling }

with test_tabs, ChartScrolling = NoScrolling {}

test "an example starts at its first sound, and doesn't cost what was typed" {
  tab = open_tab("/")
  tab.type("Transcription", "pataka")
  tab.click(css("#sound-4"))
  tab.click("Georgian")
  expect tab.texts(css(".counter")) == ["Sound 1 of 5"]
  expect tab.texts(css(".gloss")) == ["ts’q’ali, “water”"]
  tab.click("Georgian")
  tab.click("Undo")
  expect tab.value("Transcription") == "pataka" and tab.count(css(".gloss")) == 0
}

test "Clear empties the field, ready for a paste" {
  tab = open_tab("/")
  tab.click("Clear")
  expect tab.count(css(".tile")) == 0 and tab.is_focused("Transcription")
  tab.paste("Transcription", "ˈpa")
  expect tab.texts(css(".counter")) == ["Sound 1 of 2"]
}

test "Compare opens the reference, and closing removes it until that's undone" {
  tab = open_tab("/#ipa=pa")
  expect tab.count(css("#reference")) == 0
  tab.click("Compare")
  expect tab.is_focused("Reference") and both(tab) == ("", "pa")
  tab.type("Reference", "ba")
  tab.click(each("Close comparison", "Compare"))
  expect tab.count(css("#reference")) == 0 and tab.value("Transcription") == "pa"
  tab.click("Undo")
  expect both(tab) == ("ba", "pa")
  tab.click("Redo")
  tab.click("Compare")
  expect both(tab) == ("", "pa")
}

test "Examples and Clear change only mine, and typing the reference leaves my chosen sound" {
  tab = open_tab("/#ipa=pata")
  tab.click(css("#sound-2"))
  tab.click("Compare")
  tab.type("Reference", "ba")
  expect tab.texts(css(".counter")) == ["Sound 3 of 4"]
  tab.click("Korean")
  expect both(tab) == ("ba", "[s͈aɭ]")
  tab.click("Clear")
  expect both(tab) == ("ba", "")
}

test "Symbols types at the caret of the field last used" {
  tab = open_tab("/#ipa=")
  tab.click("Symbols")
  tab.click("Compare")
  tab.type("Reference", "ba")
  tab.press("left")
  tab.click("Insert voiced velar nasal")
  tab.click("Insert voiced bilabial nasal")
  expect both(tab) == ("bŋma", "")
  tab.focus("Transcription")
  tab.click("Insert voiced velar nasal")
  expect both(tab) == ("bŋma", "ŋ")
  tab.focus("Reference")
  tab.click("Close comparison")
  tab.click("Insert voiced bilabial nasal")
  expect tab.value("Transcription") == "ŋm" and tab.count(css("#reference")) == 0
}
