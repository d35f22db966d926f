import test_tabs { BrowserTab, css, open_tab }
import ../helpers { NoScrolling }
import ./chart_scrolling { ChartScrolling }

with test_tabs, ChartScrolling = NoScrolling {}

fn both(tab: BrowserTab) -> (Text, Text) { (tab.value("Reference"), tab.value("Transcription")) }

test "Compare opens the reference, and closing removes it until that's undone" {
  tab = open_tab("/#ipa=pa")
  expect tab.count(css("#reference")) == 0
  tab.click("Compare")
  expect tab.is_focused("Reference") and both(tab) == ("", "pa")
  tab.type("Reference", "ba")
  tab.click(each("Close comparison", "Compare"))
  expect tab.count(css("#reference")) == 0 and tab.value("Transcription") == "pa"
  tab.click("Undo")
  expect both(tab) == ("ba", "pa")
  tab.click("Redo")
  tab.click("Compare")
  expect both(tab) == ("", "pa")
}

test "typing in the other field begins another step of Undo" {
  tab = open_tab("/#ipa=")
  tab.click("Compare")
  for (field, text) in [
    ("Reference", "b"), ("Reference", "a"), ("Transcription", "p"), ("Reference", "t"),
  ] {
    tab.paste(field, text)
  }

  for earlier in [("ba", "p"), ("ba", ""), ("", "")] {
    tab.click("Undo")
    expect both(tab) == earlier
  }

  tab.click("Undo")
  expect tab.count(css("#reference")) == 0 and tab.is_disabled("Undo")
}

test "Examples and Clear change only mine, and typing the reference leaves my chosen sound" {
  tab = open_tab("/#ipa=pata")
  tab.click(css("#sound-2"))
  tab.click("Compare")
  tab.type("Reference", "ba")
  expect tab.texts(css(".counter")) == ["Sound 3 of 4"]
  tab.click("Korean")
  expect both(tab) == ("ba", "[s͈aɭ]")
  tab.click("Clear")
  expect both(tab) == ("ba", "")
}

test "Symbols types at the caret of the field last used" {
  tab = open_tab("/#ipa=")
  tab.click("Symbols")
  tab.click("Compare")
  tab.type("Reference", "ba")
  tab.press("left")
  tab.click("Insert voiced velar nasal")
  tab.click("Insert voiced bilabial nasal")
  expect both(tab) == ("bŋma", "")
  tab.focus("Transcription")
  tab.click("Insert voiced velar nasal")
  expect both(tab) == ("bŋma", "ŋ")
  tab.focus("Reference")
  tab.click("Close comparison")
  tab.click("Insert voiced bilabial nasal")
  expect tab.value("Transcription") == "ŋm" and tab.count(css("#reference")) == 0
}
