import test_tabs { css, open_tab }
import ../helpers { paste_over }

with test_tabs

test "moving along the word shows what changes between neighbors" {
  tab = open_tab("/")
  paste_over(tab, "mb ˈpp")
  expect tab.texts(css(".changes h2")) == ["m → b"]
  expect tab.texts(css(".changes dt")) == ["Manner", "Nasality"]
  expect tab.texts(css(".changes dd")) == ["nasal → plosive", "nasal → oral"]
  expect tab.count(css(".across")) == 0

  tab.click(css("#sound-2"))
  expect tab.texts(css(".changes h2")) == ["b → p"]
  expect tab.texts(css(".changes dd")) == ["voiced → voiceless"]
  expect tab.texts(css(".across")) == ["across: word break, primary stress"]

  tab.click("Next sound")
  expect tab.texts(css(".changes p")) == ["No feature changes."]
}

test "a lone sound has nothing to compare, and unknown letters aren't called the same" {
  tab = open_tab("/")
  paste_over(tab, "t͡s")
  expect tab.count(css(".changes")) == 0
  paste_over(tab, "QT")
  expect tab.texts(css(".changes p")) == ["An unknown letter can only be compared by its marks."]
}
