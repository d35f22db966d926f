// Undo and Redo, by their buttons and then by their keys.
import random
import test_tabs { BrowserTab, css, open_tab, wait }
import ./helpers { NoScrolling, both, is_broad_with }
import ./picking { one_of }
import ./texts { Field }
import ./views/chart_scrolling { ChartScrolling }

with test_tabs, ChartScrolling = NoScrolling {}

test "Undo brings back a transcription that was pasted over" {
  tab = open_tab("/")
  tab.type("Transcription", "pataka")
  tab.press("ctrl+a")
  tab.paste("Transcription", "mi")
  tab.click("Undo")
  expect tab.value("Transcription") == "pataka"
}

test "typing after an undo can itself be undone" {
  tab = open_tab("/")
  expect tab.is_disabled("Undo")
  first = tab.value("Transcription")
  tab.type("Transcription", "pa")
  tab.click("Undo")
  tab.type("Transcription", "ta")
  expect tab.is_disabled("Redo")
  tab.click("Undo")
  expect tab.value("Transcription") == first
}

test "typing in the other field begins another step of Undo" {
  tab = open_tab("/#ipa=")
  tab.click("Compare")
  for (field, text) in [
    ("Reference", "b"), ("Reference", "a"), ("Transcription", "p"), ("Reference", "t"),
  ] {
    tab.paste(field, text)
  }

  for earlier in [("ba", "p"), ("ba", ""), ("", "")] {
    tab.click("Undo")
    expect both(tab) == earlier
  }

  tab.click("Undo")
  expect tab.count(css("#reference")) == 0 and tab.is_disabled("Undo")
}

test "a fix can be undone and redone" {
  tab = open_tab("/")
  tab.type("Transcription", "si:")
  tab.click("Use length sign ː")
  tab.click("Undo")
  expect tab.value("Transcription") == "si:"
  tab.click("Redo")
  expect tab.value("Transcription") == "siː"
}

test "a symbol replaces what's selected in the reference, until that's undone" {
  tab = open_tab("/#ref=pata&ipa=pa")
  tab.click("Symbols")
  tab.press_in("Reference", "ctrl+a")
  tab.click("Insert voiced velar nasal")
  expect both(tab) == ("ŋ", "pa")
  tab.click("Undo")
  expect both(tab) == ("pata", "pa")
}

test "the switch is a step of Undo, is kept by the address, and is off in a new comparison" {
  tab = open_tab("/#ref=pa&ipa=pʰa")
  expect is_broad_with(tab, false, "1 of 2")
  tab.click("Broad reference")
  expect is_broad_with(tab, true, "2 of 2")
  tab.click("Undo")
  expect is_broad_with(tab, false, "1 of 2")
  tab.click("Redo")
  expect is_broad_with(tab, true, "2 of 2")
  wait(1s)
  tab.reload()
  expect is_broad_with(tab, true, "2 of 2")
  tab.click("Close comparison")
  tab.click("Undo")
  expect is_broad_with(tab, true, "2 of 2")
  tab.click("Close comparison")
  tab.click("Compare")
  expect not tab.is_checked("Broad reference")
}

type Edit = insert(u8) | paste_over(u8) | backspace | delete_all | clear
type Edits = List<Edit> where it.size <= 6

const pieces = ["pa", "ŋ", "ti", "ʃə"]

fn make(change: Edit, tab: BrowserTab) {
  if change is :paste_over(_) | :delete_all { tab.press_in("Transcription", "ctrl+a") }
  match change {
    :insert(pick) | :paste_over(pick) => tab.paste("Transcription", one_of(pieces, pick))
    :backspace | :delete_all => tab.press_in("Transcription", "backspace")
    :clear => if tab.is_enabled("Clear") { tab.click("Clear") }
  }
}

// Whether the whole has the part's characters in order, with or without others between them.
fn is_within(part: Str, whole: Str) -> Bool {
  sought = part.char_list()
  var found = 0
  for symbol in whole.chars {
    if sought.get(found) == symbol { found += 1 }
  }

  found == sought.size
}

test "whatever has been in the field is in some text that Undo goes back to" (edits: Edits) {
  tab = open_tab("/#ipa=mu")
  var written: List<Text> = ["mu"]
  for change in edits {
    make(change, tab)
    written.push(tab.value("Transcription"))
  }

  var reached: List<Text> = [tab.value("Transcription")]
  while tab.is_enabled("Undo") {
    tab.click("Undo")
    reached.push(tab.value("Transcription"))
  }

  expect written.filter(earlier => not reached.any(it => is_within(earlier, it))).is_empty()
}

test "Ctrl+Z and Ctrl+Shift+Z go through the steps of Undo, an example among them" {
  tab = open_tab("/#ipa=pata")
  tab.press_in("Transcription", "ctrl+a")
  tab.press("backspace")
  tab.click("Czech")
  tab.press("ctrl+z")
  expect tab.value("Transcription") == ""
  tab.click("Czech")
  tab.press_in("Transcription", "end")
  tab.press("k")
  for earlier in ["[ˈdvor̝aːk]", "", "pata", "pata"] {
    tab.press("ctrl+z")
    expect tab.value("Transcription") == earlier
  }

  for later in ["", "[ˈdvor̝aːk]", "[ˈdvor̝aːk]k", "[ˈdvor̝aːk]k"] {
    tab.press("ctrl+shift+z")
    expect tab.value("Transcription") == later
  }
}

test "undoing and redoing by key brings back what was typed round a key of Symbols" {
  tab = open_tab("/#ipa=")
  tab.click("Symbols")
  tab.type("Transcription", "si")
  tab.click("Insert voiced velar nasal")
  tab.click("Transcription")
  tab.press("k")
  for _ in 0..3 { tab.press("ctrl+z") }
  expect tab.value("Transcription") == ""
  for _ in 0..3 { tab.press("ctrl+shift+z") }
  expect tab.value("Transcription") == "siŋk"
}

test "Ctrl+Z takes back the switch, and then what was typed in the reference" {
  tab = open_tab("/#ref=pata&ipa=pa")
  tab.press_in("Reference", "end")
  tab.press("k")
  tab.click("Broad reference")
  tab.press("ctrl+z")
  expect not tab.is_checked("Broad reference") and both(tab) == ("patak", "pa")
  tab.press("ctrl+z")
  expect both(tab) == ("pata", "pa")
}

test "with nothing to redo, the key doesn't even end a run of typing" {
  tab = open_tab("/#ipa=")
  for key in ["p", "ctrl+y", "a", "ctrl+z"] { tab.press_in("Transcription", key) }
  expect tab.value("Transcription") == ""
}

// One of each kind of thing that can have the focus, but for the search boxes.
fn places() -> List<Text> {
  [
    "Transcription", "Reference", "Czech", "Broad reference", "Insert voiced velar nasal",
    css("[role=tab][aria-selected=true]"), css("#sound-0"), css("#column-0"), "Explain sound 1",
  ]
}

test "each key takes one step of Undo or Redo, wherever the focus is" {
  set_time_limit(120s)
  (undo, redo) = each(("ctrl+z", "ctrl+shift+z"), ("ctrl+z", "ctrl+y"), ("meta+z", "meta+shift+z"))
  tab = open_tab("/#ref=p&ipa=p")
  tab.visit("/#ref=p&ipa=pa")
  tab.click("Symbols")
  tab.type("Reference", "pi")
  for place in places() {
    for (key, reference, mine) in [
      (undo, "p", "pa"),
      (undo, "p", "p"),
      (redo, "p", "pa"),
      (redo, "pi", "pa"),
    ] {
      tab.press_in(place, key)
      expect (place, both(tab)) == (place, (reference, mine))
    }
  }
}

test "the keys go on working once what had the focus is disabled or gone" {
  tab = open_in_chromium("/#ipa=pa")
  tab.click("Compare")
  tab.press("ctrl+z")
  expect tab.count(css("#reference")) == 0
  tab.press("ctrl+y")
  tab.click("Undo")
  expect tab.is_disabled("Undo")
  tab.press("ctrl+y")
  expect both(tab) == ("", "pa")
}

// Only a real browser has a history of its own, and asking for layout moves a test to one.
fn open_in_chromium(address: Str) -> BrowserTab {
  tab = open_tab(address)
  _ = tab.bounding_box("Transcription")
  tab
}

test "in a search box the keys undo its own typing, and never reach a field" {
  box = each("Search the sounds", "Find a symbol")
  tab = open_in_chromium("/#ipa=pata")
  tab.press_in("Transcription", "ctrl+a")
  tab.press("backspace")
  tab.click("Czech")
  tab.press_in("Transcription", "end")
  tab.press("k")
  tab.click("Symbols")
  tab.press_in(box, "a")
  for (key, sought) in [
    ("ctrl+z", ""), ("ctrl+shift+z", "a"), ("ctrl+z", ""), ("ctrl+z", ""), ("ctrl+z", ""),
  ] {
    tab.press(key)
    expect tab.value(box) == sought and tab.value("Transcription") == "[ˈdvor̝aːk]k"
  }
}

type Step = letter | erase | symbol | example | switch | undo | redo

fn take_step(step: Step, field: Field, tab: BrowserTab, by_key: Bool) {
  match step {
    :letter => {
      tab.press_in(field.label, "end")
      tab.press("k")
    }
    :erase => {
      tab.press_in(field.label, "ctrl+a")
      tab.press("backspace")
    }
    :symbol => {
      tab.press_in("Transcription", "end")
      for button in ["Symbols", "Insert voiced velar nasal", "Symbols"] { tab.click(button) }
    }
    :example => tab.click("Korean")
    :switch => tab.click("Broad reference")
    :undo if by_key => tab.press_in(field.label, "ctrl+z")
    :redo if by_key => tab.press_in(field.label, "ctrl+shift+z")
    :undo => if tab.is_enabled("Undo") { tab.click("Undo") }
    :redo => if tab.is_enabled("Redo") { tab.click("Redo") }
  }
}

test "after drawn edits, the keys give what the buttons give, which the fields have held before" {
  set_time_limit(120s)

  // Opening Chromium is slow, so there are a few long sessions and not many short ones.
  var rng = random.new(each(1, 2, 3, 4))
  (keyed, clicked) = (open_in_chromium("/#ref=pa&ipa=ti"), open_tab("/#ref=pa&ipa=ti"))
  var held = List.filled(1, both(keyed))
  for _ in 0..50 {
    (step, field) = (Step.all[rng.below(Step.all.size)], Field.all[rng.below(Field.all.size)])
    take_step(step, field, keyed, true)
    take_step(step, field, clicked, false)
    expect both(keyed) == both(clicked)
    expect keyed.is_checked("Broad reference") == clicked.is_checked("Broad reference")
    if step is :undo | :redo { expect held.has(both(keyed)) }
    held.push(both(keyed))
  }
}
