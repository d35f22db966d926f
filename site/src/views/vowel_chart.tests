import test_tabs { css, open_tab }
import ../helpers { paste_over }

with test_tabs

// The corners of the chart are at (110, 70), (450, 70), (275, 310) and (450, 310).
test "a vowel is beside its dot, and its marks move it" {
  tab = open_tab("/")
  plain = [("i", 89, 70), ("u", 471, 70), ("a", 254, 310), ("ɒ", 471, 310), ("ə", 321, 190)]
  moved = [
    ("u̞", 471, 98), ("u̝", 471, 42), ("u̟", 431, 70), ("i̠", 129, 70), ("ü", 414, 70), ("u̽", 419, 110),
  ]
  for i, (text, x, y) in plain[..] + moved[..] {
    paste_over(tab, text)
    drawn =
      ["cx", "cy"].map(name => tab.attribute(css(".marker circle"), name)?.to_float()?.round())
    expect drawn == [some(F64(x)), some(F64(y))]
    expect tab.count(css(".shift")) == if i < plain.size { 0 } else { 1 }
  }
}

test "a diphthong is drawn as a path from its first vowel to its second" {
  tab = open_tab("/")
  paste_over(tab, "a͡u")
  expect tab.texts(css(".marker")) == ["a", "u"]
  expect ["x1", "y1", "x2", "y2"].map(name => tab.attribute(css(".glide"), name) else "")
    == ["254", "310", "471", "70"]
}

test "the word's other vowels can be chosen on the chart" {
  tab = open_tab("/")
  paste_over(tab, "ipo")
  expect tab.texts(css(".letter.used")) == ["i", "o"]
  tab.click(css(".letter.used", text: "o"))
  expect tab.texts(css(".counter")) == ["Sound 3 of 3"]
}

test "a vowel in color is spelled as on its tile" {
  tab = open_tab("/")
  tab.click("French")
  expect tab.texts(css(".marker")) == ["œ̃"]
  expect tab.texts(css(".letter.used")) == ["ɛ̃", "ɔ̃", "ɑ̃"]
  paste_over(tab, "ˈɝːli a͡ɪ")
  expect tab.texts(css(".marker")) == ["ɝː"]
  expect tab.texts(css(".letter.used")) == ["i", "a͡ɪ", "a͡ɪ"]
}
