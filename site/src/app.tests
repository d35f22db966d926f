import test_tabs { css, open_tab, role, wait }
import ./helpers { NoScrolling, paste_over }
import ./picking { text_from }

with test_tabs

test "the page opens on a word that's already cut into sounds" {
  tab = open_tab("/")
  expect tab.texts(css(".tile")) == ["t͡ʃʰ", "æ̃", "m", "p", "i", "ə", "n"]
  expect tab.texts(css(".counter")) == ["Sound 1 of 7"]
  expect tab.texts(css("#sound-name")) == ["aspirated voiceless postalveolar affricate"]
}

test "stress marks are shown, but aren't counted or stopped at" {
  tab = open_tab("/")
  paste_over(tab, "ˌaˈb")
  expect tab.texts(css(".sign")) == ["ˌ", "ˈ"]
  tab.click("Next sound")
  expect tab.texts(css(".counter")) == ["Sound 2 of 2"]
  expect tab.texts(css("#sound-name")) == ["voiced bilabial plosive"]
  expect tab.is_disabled("Next sound") and not tab.is_disabled("Previous sound")
}

test "each character of a sound says what it changes" {
  tab = open_tab("/")
  paste_over(tab, "t̪ʰ")
  expect tab.texts(css(".character")) == ["t", "◌̪", "ʰ"]
  expect tab.texts(css(".step-title")) == ["letter", "dental", "aspirated"]
  expect tab.texts(css(".so-far")) == [
    "voiceless alveolar plosive",
    "voiceless dental plosive",
    "aspirated voiceless dental plosive",
  ]
  expect tab.texts(css(".step-detail")) == [
    "The tip of the tongue goes to the ridge behind the teeth, and the air is stopped, then let go.",
    "The contact moves to the upper teeth.",
    "A puff of breath follows the release.",
  ]
  expect tab.texts(css(".so-far mark")) == ["dental", "aspirated"]
}

test "unknown, invisible and stray marks all stay in view" {
  tab = open_tab("/")
  paste_over(tab, "k͈\u{200B}a \u{303}")
  expect tab.texts(css(".tile")) == ["k͈▯", "a"]
  expect tab.texts(css(".step-title"))
    == ["letter", "unknown mark U+0348", "invisible character U+200B"]
  expect tab.texts(css(".stray")) == ["◌̃"]
}

test "the arrow keys move along the word, but not from inside the field" {
  tab = open_tab("/")
  tab.click(css("#sound-1"))
  tab.press("right")
  expect tab.texts(css(".tile[aria-current]")) == ["m"]
  expect tab.is_focused(css("#sound-2"))
  tab.press_in("Transcription", "left")
  expect tab.texts(css(".tile[aria-current]")) == ["m"]
}

test "the keyboard can ask what the tone at the end of a word means" {
  tab = open_tab("/")
  tab.click("Mandarin")
  tab.click(css("#sound-3"))
  tab.press("tab")
  wait(1s)
  expect tab.texts(role(:tooltip)) == ["falling-rising tone"]
}

type Picks = List<u8> where it.size <= 6

test "Tab stops at just the signs that aren't named between two sounds" (picks: Picks)
    with ChartScrolling = NoScrolling {} {
  symbols = "taˈˌ˥˩.↗‖ ".char_list()
  text = text_from(symbols, picks)
  tab = open_tab("/#ipa={text}")
  runs = text.replace("t", "a").replace(" ", "").split('a').list()
  outside = if runs.size == 1 { "{runs[0]}" } else { runs[0] + runs[runs.size - 1] }
  expect tab.texts(css(".sign[tabindex='0']")).join("") == outside
}

test "shortening or emptying the text leaves nothing stale" {
  tab = open_tab("/")
  tab.click(css("#sound-6"))
  tab.type("Transcription", "pa")
  expect tab.texts(css(".counter")) == ["Sound 2 of 2"]
  paste_over(tab, "ˈ")
  expect tab.count(css(".empty")) == 1 and tab.count(css("#sound-name")) == 0
}

test "the page turns to the sound that was just edited, or to the start of a paste" {
  tab = open_tab("/")
  tab.click(css("#sound-4"))
  paste_over(tab, "[ˈpataka]")
  expect tab.texts(css(".counter")) == ["Sound 1 of 6"]
  tab.press("end")
  for _ in 0..4 { tab.press("left") }
  tab.paste("Transcription", "ʰ")
  expect tab.texts(css(".tile[aria-current]")) == ["tʰ"]
}

test "the page fits a phone, with the picker and the problems open" {
  tab = open_tab("/")
  tab.resize(360, 740)
  tab.click("Symbols")
  for example in ["With mistakes", "Icelandic", "Korean"] {
    tab.click(example)
    expect not tab.overflows_horizontally(css("html"))
  }
}

test "no run of clicks and keys breaks the page" {
  set_time_limit(120s)
  tab = open_tab("/")
  tab.click("With mistakes")
  tab.run_random_steps(80)
}

test "a long passage can be pasted, walked and edited" {
  set_time_limit(120s)
  tab = open_tab("/")
  paste_over(tab, "ðə ˈnɔɹθ ˌwɪnd ən ə ˈsʌn wɚ dɪsˈpjuɾɪŋ ˈwɪt͡ʃ wəz ðə ˈstɹɑ:ŋɡɚ\n".repeat(50))
  expect tab.texts(css(".counter")) == ["Sound 1 of 2100"]
  tab.click(css("#sound-2098"))
  tab.press("right")
  expect tab.texts(css(".changes h2")) == ["ɡ → ɚ"]
  tab.click("Fix 50 lookalikes")
  expect tab.count(css(".all-clear")) == 1
}

test "a devoiced affricate is one affricate all over the page" {
  tab = open_tab("/")
  paste_over(tab, "[bɹɪd͡ʒ̊]")
  tab.click(css("#sound-3"))
  expect tab.texts(css(".counter")) == ["Sound 4 of 4"] and tab.count(css(".all-clear")) == 1
  expect tab.texts(css("#sound-name")) == ["voiceless postalveolar affricate"]
  expect tab.texts(css(".so-far mark")) == ["postalveolar", "affricate", "voiceless"]
  expect tab.texts(css(".here")) == ["d͡ʒ̊"] and tab.count(css(".slot:first-child .here")) == 1
  expect tab.texts(css(".chart th.lit")) == ["postalveolar", "affricate"]
  expect tab.texts(css(".facts dd")) == ["voiceless", "postalveolar", "affricate", "unrounded"]
  expect tab.texts(css(".mouth text")) == ["vocal folds are still"]
  expect tab.texts(css(".changes dd"))
    == ["voiced → voiceless", "near-front → postalveolar", "vowel → affricate"]
  expect tab.texts(css(".all-sounds tbody tr:last-child td"))
    == ["4", "d͡ʒ̊", "voiceless postalveolar affricate", "voiceless", "postalveolar", "affricate"]
}

test "a dictionary's optional length stays with its vowel, all over the page" {
  tab = open_tab("/")
  paste_over(tab, "[bi(ː)n]")
  tab.click(css("#sound-1"))
  name = "long close front unrounded vowel (optionally long)"
  expect tab.texts(css(".tile")) == ["b", "i(ː)", "n"] and tab.count(css(".all-clear")) == 1
  expect tab.texts(css("#sound-name")) == [name]
  expect tab.texts(css(".character")) == ["i", "(", "ː", ")"]
  expect tab.texts(css(".step-title")) == ["letter", "opening bracket", "long", "closing bracket"]
  expect tab.texts(css(".so-far")) == ["close front unrounded vowel", name]
  expect tab.texts(css(".marker")) == ["i(ː)"]
  expect tab.texts(css(".all-sounds tbody tr:nth-child(2) td"))
    == ["2", "i(ː)", name, "voiced", "front", "vowel"]
  expect tab.texts(css(".changes dd")) == ["bilabial → front", "plosive → vowel", "normal → long"]
  tab.click("Next sound")
  expect tab.texts(css(".changes dd"))
    == ["front → alveolar", "vowel → nasal", "oral → nasal", "long → normal"]
}

test "a glottalized tone is one tone, and no mistake" {
  tab = open_tab("/")
  paste_over(tab, "[ma˧ˀ˥]")
  expect tab.texts(css(".tile")) == ["m", "a"] and tab.texts(css(".sign")) == ["[", "˧ˀ˥", "]"]
  expect tab.name_of(css(".sign", text: "˧ˀ˥")) == "glottalized rising tone"
  expect tab.count(css(".all-clear")) == 1
}
