import test_tabs { css, open_tab, wait }
import ./helpers { NoScrolling }
import ./views/chart_scrolling { ChartScrolling }

with test_tabs, ChartScrolling = NoScrolling {}

test "the address keeps the text, whatever is in it" {
  tab = open_tab("/")
  for text in ["[t͡ʃʰ] 50% #a+b&c=%20\n/ə/", ""] {
    tab.type("Transcription", text)
    wait(1s)
    tab.reload()
    expect tab.value("Transcription") == text
  }
}

test "a link opens its transcription, in a new tab or an open one" {
  tab = open_tab("/#ipa=%C5%8Ba")
  expect tab.texts(css(".tile")) == ["ŋ", "a"]
  tab.visit("/#ipa=mi")
  expect tab.texts(css(".tile")) == ["m", "i"]
}

test "saving to the address doesn't disturb the typing or the chosen sound" {
  tab = open_tab("/")
  tab.type("Transcription", "pat")
  tab.click(css("#sound-2"))
  wait(1s)
  expect tab.texts(css(".counter")) == ["Sound 3 of 3"]
  tab.type("Transcription", "pata")
  wait(300ms)
  tab.type("Transcription", "patak")
  wait(1s)
  expect tab.value("Transcription") == "patak" and tab.is_focused("Transcription")
}

test "Back to an address with no # shows the first example, and Undo brings the link's text back" {
  tab = open_tab("/")
  tab.visit("/#ipa=[pa]")
  tab.back()
  expect tab.value("Transcription") == "[ˈt͡ʃʰæ̃m.pi.ən]"
  tab.click("Undo")
  wait(1s)
  expect tab.value("Transcription") == "[pa]"
}

const addresses = ["/", "/#", "/#ipa=", "/#ipa=pa", "/#ipa=mi", "/#other"]

test "an address shows what a fresh visit does, whether by a link, Back or Forward" {
  (first, second) = (each(addresses), each(addresses))
  if first == second { return }
  fresh = [first, second].map(address => open_tab(address).value("Transcription"))
  tab = open_tab(first)
  tab.visit(second)
  expect tab.value("Transcription") == fresh[1]
  wait(1s)
  tab.back()
  expect tab.value("Transcription") == fresh[0]
  wait(1s)
  tab.forward()
  expect tab.value("Transcription") == fresh[1]
}

test "the address keeps both texts, whatever is in them" {
  tab = open_tab("/")
  tab.click("Compare")
  for (reference, mine) in [
    ("[bi:t] & #=%", "[bi:d]"),
    ("a&ipa=b+c %26\n/ə/", "&ref=d+e #%"),
    ("", "pa"),
    ("pa", ""),
  ] {
    tab.type("Reference", reference)
    tab.type("Transcription", mine)
    wait(1s)
    tab.reload()
    expect tab.value("Reference") == reference and tab.value("Transcription") == mine
  }

  tab.click("Close comparison")
  wait(1s)
  tab.reload()
  expect tab.count(css("#reference")) == 0 and tab.value("Transcription") == ""
}

test "an old link opens with no comparison, even if its text looks like one" {
  linked = each("[pa]", "a&ref=b", "ref=a&ipa=b+c")
  tab = open_tab("/#ipa={linked}")
  expect tab.value("Transcription") == linked and tab.count(css("#reference")) == 0
}

test "a link opens or closes the comparison in an open tab, and that can be undone" {
  tab = open_tab("/#ipa=pa")
  tab.visit("/#ref=b%0D%0Aa&ipa=pa")
  expect tab.value("Reference") == "b\na" and tab.value("Transcription") == "pa"
  tab.back()
  expect tab.count(css("#reference")) == 0
  tab.click("Undo")
  expect tab.value("Reference") == "b\na"
}
