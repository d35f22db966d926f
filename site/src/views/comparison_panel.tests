import test_tabs { BrowserTab, css, open_tab, wait }
import ../helpers { NoScrolling, is_broad_with }
import ./chart_scrolling { ChartScrolling }

with test_tabs, ChartScrolling = NoScrolling {}

fn comparing(reference: Str, mine: Str) -> BrowserTab { open_tab("/#ref={reference}&ipa={mine}") }

fn press_column(tab: BrowserTab, number: Int) { tab.click(css("#column-{number - 1}")) }

test "the columns show both texts, and pressing one says how it differs and chooses my sound" {
  tab = comparing("[stɑp]", "[tʰɑpə]")
  expect tab.texts(css(".above")) == ["s", "t", "ɑ", "p", "–"]
  expect tab.texts(css(".below")) == ["–", "tʰ", "ɑ", "p", "ə"]
  expect tab.texts(css(".verdict")) == ["missing", "different", "same", "same", "extra"]
  expect tab.texts(css(".summary")) == ["2 of 4 sounds match: 1 different, 1 missing, 1 extra"]
  press_column(tab, 5)
  expect tab.texts(css(".remark")) == ["Extra in mine: mid central unrounded vowel."]
  tab.click("Column 1, missing: s in the reference, nothing in mine")
  expect tab.texts(css(".remark")) == ["Missing from mine: voiceless alveolar fricative."]
  expect tab.texts(css(".tile[aria-current]")) == ["ə"]
  press_column(tab, 2)
  expect tab.texts(css(".comparison h3")) == ["t → tʰ"]
  expect tab.texts(css(".comparison dt")) == ["Onset, release"]
  expect tab.texts(css(".comparison dd")) == ["plain → aspirated"]
  expect tab.texts(css(".tile[aria-current]")) == ["tʰ"]
  tab.click("Clear")
  expect tab.texts(css(".summary")) == ["0 of 4 sounds match: 0 different, 4 missing, 0 extra"]
}

test "a column says what its difference is, even where no feature does" {
  (reference, mine, number, wanted) = each(
    ("[t͡ʃiːz]", "[tʃiːz]", 2, "affricate → fricative"),
    ("[t͈a]", "[ta]", 1, "unknown ◌͈ → none"),
    ("[bi]", "[bĭː]", 2, "none → long and extra-short"),
    ("[Qa]", "[Wa]", 1, "unknown letter Q → unknown letter W"),
    ("[bin]", "[bi(ː)n]", 2, "normal → long"),
    ("[bi(ː)n]", "[byn]", 2, "unrounded → rounded"),
  )
  tab = comparing(reference, mine)
  press_column(tab, number)
  expect tab.texts(css(".comparison dd")) == [wanted] and tab.count(css(".different")) == 1
}

test "a lookalike matches what it's read as, and is still flagged" {
  tab = comparing("[t͡ʃiːz]", "[ʧi:z]")
  expect tab.texts(css(".verdict")) == ["same", "same", "same"]
  expect tab.texts(css(".remark")) == ["The same sound."]
  expect tab.texts(css(".tile.flagged")) == ["i:"]
}

test "an optional sound's column says that it's left out" {
  tab = comparing("[ˈbʌt(ə)n]", "[ˈbʌtn]")
  expect tab.texts(css(".verdict")) == ["same", "same", "same", "left out", "same"]
  press_column(tab, 4)
  expect tab.texts(css(".remark"))
    == ["Left out, as the reference allows: mid central unrounded vowel."]
}

test "notes on stress and tone are on their columns, and counted beside the summary" {
  tab = comparing("[ˈɪnsʌlt]", "[ɪnˈsʌlt]")
  expect tab.texts(css(".summary")) == ["6 of 6 sounds match: 0 different, 0 missing, 0 extra"]
  expect tab.texts(css(".note-count")) == ["2 notes on stress or tone"]
  expect tab.texts(css(".note")) == ["ˈ◌ → ◌", "◌ → ˈ◌"]
  press_column(tab, 4)
  expect tab.texts(css(".note-text")) == ["Note: primary stress only in mine."]
  tab.visit("/#ref=[ma˧˥]&ipa=[ma˨˦]")
  expect tab.texts(css(".summary")) == ["2 of 2 sounds match: 0 different, 0 missing, 0 extra"]
  expect tab.texts(css(".note-count")) == ["1 note on stress or tone"]
  expect tab.texts(css("#column-1 .note")) == ["◌˧˥ → ◌˨˦"]
  tab.visit("/#ref=[ɪkˈstɹiːm]&ipa=/ɪks.ˈtɹiːm/")
  expect tab.texts(css(".summary")) == ["7 of 7 sounds match: 0 different, 0 missing, 0 extra"]
  expect tab.count(css(".note-count")) == 0 and tab.count(css(".note")) == 0
}

test "the arrow keys reach every column, and the chosen column follows my chosen sound" {
  tab = comparing("asti", "ati")
  press_column(tab, 1)
  tab.press("right")
  expect tab.is_focused(css("#column-1")) and tab.texts(css(".comparison h3")) == ["s"]
  expect tab.texts(css(".counter")) == ["Sound 1 of 3"]
  tab.click(css("#sound-0"))
  expect tab.texts(css(".column[aria-current] .above")) == ["a"]
  tab.press("right")
  expect tab.texts(css(".column[aria-current] .above")) == ["t"]
}

test "nothing is compared while the reference has no sounds" {
  tab = comparing("[ˈ]", "pa")
  expect tab.texts(css(".comparison > :not(.broad)"))
    == ["The reference has no sounds yet, so there’s nothing to compare."]
  tab.click("Close comparison")
  expect tab.count(css(".comparison")) == 0
}

test "500 sounds are compared and fit a phone, and one more in either text is too long" {
  set_time_limit(120s)
  (pa, ba) = ("pa".repeat(250), "ba".repeat(250))
  tab = comparing(pa, ba)
  tab.resize(390, 800)
  expect tab.texts(css(".summary"))
    == ["250 of 500 sounds match: 250 different, 0 missing, 0 extra"]
  expect not tab.overflows_horizontally(css("html"))
  expect not tab.overflows_horizontally(css(".line-up"))
  press_column(tab, 499)
  expect tab.texts(css(".counter")) == ["Sound 499 of 500"]
  for field in ["Reference", "Transcription"] {
    tab.press_in(field, "ctrl+end")
    tab.paste(field, "m")
    expect tab.texts(css(".comparison > :not(.broad)"))
      == ["This is too long to compare. Each text may have 500 sounds."]
    expect tab.count(css("#sound-name")) == 1
    expect tab.count(css(".tile")) == if field == "Reference" { 500 } else { 501 }
    tab.click("Undo")
    expect tab.count(css(".column")) == 500
  }
}

test "on a phone, a column can be pressed without moving the page, and nothing sticks out" {
  tab = comparing("['gɹi:n t͈ʷʲˠˤʰːː͡sʷʲˠˤʰ ma˧ˀ˥˧˥˧˥˧˥˧˥]".repeat(4), "[ɡɹin ta ma]".repeat(4))
  tab.resize(390, 800)

  // A test's click scrolls its target into view, so the taller of two in a row is pressed first.
  press_column(tab, 3)
  top = tab.bounding_box(css(".summary"))
  press_column(tab, 2)
  expect tab.texts(css(".counter")) == ["Sound 2 of 32"]
  expect tab.bounding_box(css(".summary")) == top
  expect not tab.overflows_horizontally(css("html"))
  expect not tab.overflows_horizontally(css(".line-up"))
}

test "no run of clicks and keys breaks a comparison" {
  set_time_limit(120s)
  tab = comparing("['bʌt(ə)n bi(:)n˥]", "[bʌˈtʰn̩ gi:]")
  tab.run_random_steps(60)
}

test "on a phone, a phrase's columns are all shown, and what's said of one is in view" {
  tab = comparing("pa".repeat(20), "ba".repeat(20))
  tab.resize(390, 700)
  press_column(tab, 1)
  (detail, rows) = (tab.bounding_box(css(".comparison .detail")), tab.bounding_box(css(".line-up")))
  last = tab.bounding_box(css("#column-39"))
  expect last.y + last.height <= rows.y + rows.height
  expect detail.y + detail.height <= 700.5
}

// The summary, and what's beside it.
fn heading(tab: BrowserTab) -> List<Text> { tab.texts(css(".comparison header > *")) }

test "with a broad reference my extra marks match, and pressing a column still shows them" {
  tab = comparing("/ˈkæmpɪŋ ˈtaɪm/", "[ˈkʰæ̃mpɪ̃ŋ ˈtʰãɪ̃m]")
  expect heading(tab) == ["4 of 10 sounds match: 6 different, 0 missing, 0 extra"]
  tab.click("Broad reference")
  expect heading(tab) == ["10 of 10 sounds match: 0 different, 0 missing, 0 extra", "6 narrower"]
  expect tab.texts(css(".narrower .above")) == ["k", "æ", "ɪ", "t", "a", "ɪ"]
  expect tab.texts(css(".verdict"))[..3] == ["narrower", "narrower", "same"]
  press_column(tab, 3)
  tab.click("Column 1, narrower: k in the reference, kʰ in mine")
  expect tab.texts(css(".comparison dd")) == ["plain → aspirated"]
  expect tab.texts(css(".tile[aria-current]")) == ["kʰ"]
}

test "a pair that's still different is explained with all of its marks" {
  tab = comparing("[p biːt]", "[kʰ biˑt]")
  tab.click("Broad reference")
  expect heading(tab) == ["2 of 4 sounds match: 2 different, 0 missing, 0 extra"]
  expect tab.texts(css(".comparison dd")) == ["bilabial → velar", "plain → aspirated"]
  press_column(tab, 3)
  expect tab.texts(css(".comparison dd")) == ["long → half-long"]
}

test "narrower columns and notes are counted side by side" {
  tab = comparing("/ˈɪnsʌlt/", "[ɪ̃nˈsʌɫt]")
  tab.click("Broad reference")
  expect heading(tab) == [
    "6 of 6 sounds match: 0 different, 0 missing, 0 extra",
    "2 narrower",
    "2 notes on stress or tone",
  ]
  expect tab.texts(css("#column-0.narrower .note")) == ["ˈ◌ → ◌"]
}

test "each of three like sounds of the reference takes the optional marks that its partner has" {
  tab = comparing("[k(ʷ)(ʰ)a k(ʷ)(ʰ)a k(ʷ)(ʰ)a]", "[kʷa kʰʲa ɡʰa]")
  expect heading(tab) == ["4 of 6 sounds match: 2 different, 0 missing, 0 extra"]
  press_column(tab, 5)
  expect tab.texts(css(".comparison dd")) == ["voiceless → voiced"]
  tab.click("Broad reference")
  expect heading(tab) == ["5 of 6 sounds match: 1 different, 0 missing, 0 extra", "1 narrower"]
  expect tab.texts(css("#column-2 .verdict")) == ["narrower"]
  press_column(tab, 3)
  expect tab.texts(css(".comparison dd")) == ["none → palatalized"]
}

test "a tone mark of mine is set aside, and isn't checked against the reference's tone letter" {
  tab = comparing("/ma˥/", each("[mà]", "[má]"))
  tab.click("Broad reference")
  expect heading(tab) == [
    "2 of 2 sounds match: 0 different, 0 missing, 0 extra",
    "1 narrower",
    "1 note on stress or tone",
  ]
}

test "the switch stays on through edits and examples, and an old link turns it off" {
  tab = open_tab("/#ref=pa&ipa=pʰ&broad=1")
  tab.type("Transcription", "pʰa")
  tab.type("Reference", "pa&broad=0")
  tab.click("Korean")
  tab.click("Clear")
  wait(1s)
  tab.reload()
  expect tab.is_checked("Broad reference") and tab.value("Reference") == "pa&broad=0"
  tab.visit("/#ref=pa&ipa=pʰa")
  expect is_broad_with(tab, false, "1 of 2")
  tab.type("Transcription", "pʰa&broad=1")
  wait(1s)
  tab.reload()
  expect not tab.is_checked("Broad reference")
  tab.visit("/#ipa=pa&broad=1")
  expect tab.value("Transcription") == "pa&broad=1" and tab.count(css(".comparison")) == 0
}

fn outside_comparison(tab: BrowserTab) -> List<Text> {
  [tab.value("Reference"), tab.value("Transcription")] + tab.texts(css("main > :not(.comparison)"))
}

test "the switch changes neither text, and nothing that's said outside the comparison" {
  tab = comparing("/tu mɪlk bi/", "[stʷʰu mɪɫk b̥ĭ:]")
  tab.click(css("#sound-5"))
  before = outside_comparison(tab)
  tab.click("Broad reference")
  expect tab.count(css(".narrower")) == 3 and outside_comparison(tab) == before
}

test "500 narrower sounds are counted, and fit a phone" {
  set_time_limit(120s)
  tab = comparing("pa".repeat(250), "pʰã".repeat(250))
  tab.resize(390, 800)
  tab.click("Broad reference")
  expect heading(tab)
    == ["500 of 500 sounds match: 0 different, 0 missing, 0 extra", "500 narrower"]
  expect not tab.overflows_horizontally(css("html"))
  expect not tab.overflows_horizontally(css(".line-up"))
}

// Gives the number of each column that has a gap before it.
fn after_gaps(tab: BrowserTab) -> List<Int> {
  numbers = List.filled_by(tab.count(css(".column")), index => index + 1)
  numbers.filter(number => tab.count(css("#column-{number - 1}.after-gap")) == 1)
}

test "there's a gap before the first sound of each word of the reference, and nowhere else" {
  (reference, mine, wanted) = each(
    ("pa ti ku", "patiku", "3 5"),
    ("pati", "pa ti", ""),
    ("pa ti", "pas ti", "4"),
    ("pa ti", "pai", "3"),
    ("pa (ə)t", "pat", "3"),
    ("/ pa  | ˈti%0Aku /", "patiku", "3 5"),
    ("pa.ti‿ku|ˈma", "patikuma", ""),
    ("tu", "stu", "2"),
  )
  expect after_gaps(comparing(reference, mine)).map(number => "{number}").join(" ") == wanted
}

test "the only wide gap is between the words, with the switch on or off" {
  tab = comparing("/ˈkæmpɪŋ ˈtaɪm/", "[ˈkʰæ̃mpɪ̃ŋ ˈtʰãɪ̃m]")
  if each(false, true) { tab.click("Broad reference") }
  boxes = tab.bounding_boxes(css(".column"))
  gaps = List.filled_by(9, i => boxes[i + 1].x - boxes[i].x - boxes[i].width)
  expect gaps[5] > 20.0 and gaps.count(gap => 0.0 < gap < 8.0) == 8
}

test "an unknown mark of mine is a difference, even against a broad reference" {
  tab = comparing("/tal/", "[t͈ãl]")
  tab.click("Broad reference")
  expect heading(tab) == ["2 of 3 sounds match: 1 different, 0 missing, 0 extra", "1 narrower"]
  press_column(tab, 1)
  expect tab.texts(css(".comparison dd")) == ["none → unknown ◌͈"]
}
