import test_tabs { css, open_tab }
import ../helpers { paste_over }

with test_tabs

test "the mouth and its features follow the sound, marks included" {
  tab = open_tab("/")
  paste_over(tab, "n̥ỹt")
  expect tab.texts(css(".facts dt")) == ["Voicing", "Place", "Manner", "Lips"]
  expect tab.texts(css(".facts dd")) == ["voiceless", "alveolar", "nasal", "unrounded"]
  expect tab.texts(css(".mouth text")) == ["air through the nose", "vocal folds are still"]
  expect tab.attribute(css(".narrowing"), "cx") == "83"
  flat_lips = tab.attribute(css(".palate"), "d")

  tab.click("Next sound")
  expect tab.texts(css(".facts dd")) == ["voiced", "front", "vowel", "close", "rounded"]
  expect tab.texts(css(".mouth text")) == ["air through the nose", "vocal folds vibrate"]
  expect tab.count(css(".narrowing")) == 0
  expect tab.attribute(css(".palate"), "d") != flat_lips

  tab.click("Next sound")
  expect tab.texts(css(".mouth text")) == ["vocal folds are still"]
}

test "an unknown letter gets no made-up drawing" {
  tab = open_tab("/")
  paste_over(tab, "Q")
  expect tab.count(css(".panels svg")) == 0 and tab.count(css(".panels .empty")) == 2
}

// The roof of the mouth is at (194, 114) for a velar, and the wall of the throat is at (246, 104).
test "the tongue meets the roof for [k], and the soft palate leaves the wall for [ŋ]" {
  tab = open_tab("/")
  paste_over(tab, "kŋ")
  expect tab.attribute(css(".tongue"), "d")?.contains(" 192.0 112.0 C") == true
  expect tab.attribute(css(".soft-palate"), "d")?.contains("246 104") == true
  tab.click("Next sound")
  expect tab.attribute(css(".soft-palate"), "d")?.contains("246 104") == false
}
