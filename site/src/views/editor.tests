import test_tabs { BrowserTab, css, open_tab }
import ../helpers { NoScrolling }
import ./chart_scrolling { ChartScrolling }

with test_tabs, ChartScrolling = NoScrolling {}

fn both(tab: BrowserTab) -> (Text, Text) { (tab.value("Reference"), tab.value("Transcription")) }

test "Compare opens the reference, and closing removes it until that's undone" {
  tab = open_tab("/#ipa=pa")
  expect tab.count(css("#reference")) == 0
  tab.click("Compare")
  expect tab.is_focused("Reference") and both(tab) == ("", "pa")
  tab.type("Reference", "ba")
  tab.click(each("Close comparison", "Compare"))
  expect tab.count(css("#reference")) == 0 and tab.value("Transcription") == "pa"
  tab.click("Undo")
  expect both(tab) == ("ba", "pa")
  tab.click("Redo")
  tab.click("Compare")
  expect both(tab) == ("", "pa")
}

test "typing in the other field begins another step of Undo" {
  tab = open_tab("/#ipa=")
  tab.click("Compare")
  for (field, text) in [
    ("Reference", "b"), ("Reference", "a"), ("Transcription", "p"), ("Reference", "t"),
  ] {
    tab.paste(field, text)
  }

  for earlier in [("ba", "p"), ("ba", ""), ("", "")] {
    tab.click("Undo")
    expect both(tab) == earlier
  }

  tab.click("Undo")
  expect tab.count(css("#reference")) == 0 and tab.is_disabled("Undo")
}

test "Examples and Clear change only mine, and typing the reference leaves my chosen sound" {
  tab = open_tab("/#ipa=pata")
  tab.click(css("#sound-2"))
  tab.click("Compare")
  tab.type("Reference", "ba")
  expect tab.texts(css(".counter")) == ["Sound 3 of 4"]
  tab.click("Korean")
  expect both(tab) == ("ba", "[s͈aɭ]")
  tab.click("Clear")
  expect both(tab) == ("ba", "")
}

test "Symbols types at the caret of the field last used" {
  tab = open_tab("/#ipa=")
  tab.click("Symbols")
  tab.click("Compare")
  tab.type("Reference", "ba")
  tab.press("left")
  tab.click("Insert voiced velar nasal")
  tab.click("Insert voiced bilabial nasal")
  expect both(tab) == ("bŋma", "")
  tab.focus("Transcription")
  tab.click("Insert voiced velar nasal")
  expect both(tab) == ("bŋma", "ŋ")
  tab.focus("Reference")
  tab.click("Close comparison")
  tab.click("Insert voiced bilabial nasal")
  expect tab.value("Transcription") == "ŋm" and tab.count(css("#reference")) == 0
}

test "Ctrl+Z and Ctrl+Shift+Z go through the steps of Undo, an example among them" {
  tab = open_tab("/#ipa=pata")
  tab.press_in("Transcription", "ctrl+a")
  tab.press("backspace")
  tab.click("Czech")
  tab.press("ctrl+z")
  expect tab.value("Transcription") == ""
  tab.click("Czech")
  tab.press_in("Transcription", "end")
  tab.press("k")
  for earlier in ["[ˈdvor̝aːk]", "", "pata", "pata"] {
    tab.press("ctrl+z")
    expect tab.value("Transcription") == earlier
  }

  for later in ["", "[ˈdvor̝aːk]", "[ˈdvor̝aːk]k", "[ˈdvor̝aːk]k"] {
    tab.press("ctrl+shift+z")
    expect tab.value("Transcription") == later
  }
}

test "undoing and redoing by key brings back what was typed round a key of Symbols" {
  tab = open_tab("/#ipa=")
  tab.click("Symbols")
  tab.type("Transcription", "si")
  tab.click("Insert voiced velar nasal")
  tab.click("Transcription")
  tab.press("k")
  for _ in 0..3 { tab.press("ctrl+z") }
  expect tab.value("Transcription") == ""
  for _ in 0..3 { tab.press("ctrl+shift+z") }
  expect tab.value("Transcription") == "siŋk"
}

test "Ctrl+Z takes back the switch, and then what was typed in the reference" {
  tab = open_tab("/#ref=pata&ipa=pa")
  tab.press_in("Reference", "end")
  tab.press("k")
  tab.click("Broad reference")
  tab.press("ctrl+z")
  expect not tab.is_checked("Broad reference") and both(tab) == ("patak", "pa")
  tab.press("ctrl+z")
  expect both(tab) == ("pata", "pa")
}
