import test_tabs { css, open_tab }
import ../helpers { paste_over }

with test_tabs

test "a consonant is in the column, row and half that its marks give it" {
  tab = open_tab("/")
  paste_over(tab, "d̪̥ʰ")
  expect tab.texts(css(".chart th.lit")) == ["dental", "plosive"]

  // The row's heading comes first, so the third column is the fourth child.
  expect tab.texts(css(".chart tbody tr:first-child td:nth-child(4) .slot:first-child .here"))
    == ["d̪̥ʰ"]
  expect tab.count(css(".here")) == 1
}

test "the chart grows for a sound that the usual one has no cell for" {
  tab = open_tab("/")
  paste_over(tab, "p")
  expect tab.count(css(".chart tbody tr")) == 8 and tab.count(css(".chart thead th")) == 11
  paste_over(tab, "t͡ɕ")
  expect tab.count(css(".chart tbody tr")) == 9 and tab.count(css(".chart thead th")) == 12
  expect tab.texts(css(".chart th.lit")) == ["alveolo-palatal", "affricate"]
}

test "a double articulation is in both of its columns" {
  tab = open_tab("/")
  paste_over(tab, "ɡ͡b")
  expect tab.texts(css(".chart th.lit")) == ["bilabial", "velar", "plosive"]
  expect tab.count(css(".slot:last-child .here")) == 2
}

test "the word's other consonants are on the chart, and can be chosen there" {
  tab = open_tab("/")
  paste_over(tab, "pasm̥")
  expect tab.texts(css(".used")) == ["•", "s"]
  tab.click("Go to voiceless alveolar fricative")
  expect tab.texts(css(".counter")) == ["Sound 3 of 4"]
}
