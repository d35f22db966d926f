import test_tabs { css, open_tab }

with test_tabs

test "a colon is flagged, read as length, and fixed by a press" {
  tab = open_tab("/")
  expect tab.count(css(".all-clear")) == 1
  tab.type("Transcription", "si:")
  expect tab.count(css(".all-clear")) == 0
  expect tab.texts(css(".tile.flagged")) == ["i:"]
  expect tab.texts(css(".problem .title")) == ["colon"]
  expect tab.texts(css(".problem .detail"))
    == ["This is U+003A, which only looks like the length sign ː (U+02D0). It’s read as that here."]
  tab.click("Show colon")
  expect tab.texts(css("#sound-name")) == ["long close front unrounded vowel"]
  expect tab.texts(css(".step-title")) == ["letter", "colon, read as long"]
  tab.click("Use length sign ː")
  expect tab.value("Transcription") == "siː" and tab.count(css(".flagged")) == 0
}

test "fixing the sure lookalikes leaves the guesses and the contradictions" {
  tab = open_tab("/")
  tab.type("Transcription", "'gi:k'a:t̚ʰ")
  expect tab.texts(css(".problems h2")) == ["5 things to check"]
  expect tab.texts(css(".sign.flagged")) == ["'"]
  tab.click("Fix 4 lookalikes")
  expect tab.value("Transcription") == "ˈɡiːk'aːt̚ʰ"
  expect tab.texts(css(".problem .title"))
    == ["t is marked both unreleased and aspirated", "apostrophe"]
  tab.click("Remove unreleased ◌̚")
  tab.click("Use ejective mark ʼ")
  expect tab.value("Transcription") == "ˈɡiːkʼaːtʰ" and tab.count(css(".all-clear")) == 1
}

test "a double click applies one fix, and not the next one too" {
  tab = open_tab("/")
  tab.type("Transcription", "gi:")
  tab.double_click("Use IPA letter ɡ")
  expect tab.value("Transcription") == "ɡi:"
}

test "a long list begins with the contradictions and lookalikes, and counts what it leaves for later" {
  set_time_limit(120s)
  tab = open_tab("/")
  tab.type("Transcription", "t̪͡ʃ ".repeat(51) + "a: bʼ")
  expect tab.texts(css(".problems h2")) == ["53 things to check"]
  expect tab.count(css(".problem")) == 50
  expect tab.texts(css(".problem .title"))[..3]
    == ["b can’t be ejective", "colon", "dental mark on t isn’t in the description"]
  expect tab.is_visible("3 more will appear as these are mended.")
}

test "the reference's things to check are listed apart, and its fixes change only it" {
  tab = open_tab("/#ipa=[bi:d]")
  tab.click("Compare")
  expect tab.texts(css(".of-reference")) == [""]
  tab.type("Reference", "[bi:t] & #=%")
  expect tab.texts(css(".problems h2"))
    == ["1 thing to check", "5 things to check in the reference"]
  expect tab.texts(css(".of-mine .title")) == ["colon"]
    and tab.texts(css(".tile.flagged")) == ["i:"]
  tab.click(each("Use length sign ː in the reference", "Fix 1 lookalike in the reference"))
  expect tab.value("Reference") == "[biːt] & #=%" and tab.value("Transcription") == "[bi:d]"
  tab.click("Undo")
  expect tab.value("Reference") == "[bi:t] & #=%"
  tab.click("Use length sign ː")
  expect tab.value("Reference") == "[bi:t] & #=%" and tab.value("Transcription") == "[biːd]"
  tab.type("Reference", "[biːt]")
  expect tab.texts(css(".all-clear")) == [
    "No lookalikes or contradictory marks.",
    "No lookalikes or contradictory marks in the reference.",
  ]
}

test "a ~, a comma or a ! inside a word is a guess, which only its own button mends" {
  tab = open_tab("/")
  for (text, button, mended) in [
    ("[ˈkɑfi~ˈkɔfi]", "Use nasalized mark ◌̃", "[ˈkɑfĩˈkɔfi]"),
    ("[bo~.ʒuʁ]", "Use nasalized mark ◌̃", "[bõ.ʒuʁ]"),
    ("[ma˥,ma˧˥]", "Use secondary stress ˌ", "[ma˥ˌma˧˥]"),
    ("ma1,ma2", "Use secondary stress ˌ", "ma1ˌma2"),
    ("[á!má]", "Use IPA letter ǃ", "[áǃmá]"),
  ] {
    tab.type("Transcription", text)
    expect tab.texts(css(".problem .badge")) == ["Lookalike"]
    expect tab.texts(css(".problems header button")).is_empty()
    expect tab.has_text(css(".problem .detail"), "The page’s guess is")
    tab.click(button)
    expect tab.value("Transcription") == mended
  }

  tab.type("Transcription", "[ˈɡɹi:n~ˈɡɹɪn]")
  expect tab.texts(css(".problem .title")) == ["colon", "keyboard tilde", "nasalized mark on n"]
  tab.click(css(".problems header button", text: "Fix 1 lookalike"))
  expect tab.value("Transcription") == "[ˈɡɹiːn~ˈɡɹɪn]"
  expect tab.texts(css(".problem .title")) == ["keyboard tilde", "nasalized mark on n"]
}

test "a ~, a comma or a ! at the edge of a word is mended with the rest, as is a tied !" {
  tab = open_tab("/")
  for (text, mended) in [
    ("[bo~ ʒuʁ]", "[bõ ʒuʁ]"),
    ("[,ɪntəˈnæʃnəl]", "[ˌɪntəˈnæʃnəl]"),
    ("[!a]", "[ǃa]"),
    ("[ŋ͡!a]", "[ŋ͡ǃa]"),
  ] {
    tab.type("Transcription", text)
    tab.click("Fix 1 lookalike")
    expect tab.value("Transcription") == mended
  }

  for text in ["[ˈkɑfi ~ ˈkɔfi]", "[ma˥, ma˧˥]"] {
    tab.type("Transcription", text)
    expect tab.count(css(".all-clear")) == 1
  }
}

test "an optional ~ is a guess inside a word, and a ! with a raised letter isn't" {
  tab = open_tab("/#ipa=[bo(~)ʒuʁ]")
  expect tab.texts(css(".problem .title")) == ["keyboard tilde"]
  expect tab.count(css(".problems header button")) == 0
  tab.click(css("#sound-1"))
  expect tab.texts(css("#sound-name"))
    == ["nasalized close-mid back rounded vowel (optionally nasalized)"]
  tab.type("Transcription", "[bo(~) ʒuʁ]")
  expect tab.texts(css(".problems header button")) == ["Fix 1 lookalike"]
  tab.type("Transcription", "[aᵑ!a]")
  tab.click("Fix 1 lookalike")
  expect tab.value("Transcription") == "[aᵑǃa]"
}

test "only my list can show a sound, and the reference's lookalikes are mended by themselves" {
  tab = open_tab("/#ref=[ˈkɑ:fi~ˈkɔ:fi]&ipa=[ˈkɑ:fi]")
  expect tab.count(css(".of-mine button", text: "Show")) == 1
  expect tab.count(css(".of-reference button", text: "Show")) == 0
  tab.click("Fix 2 lookalikes in the reference")
  expect tab.value("Reference") == "[ˈkɑːfi~ˈkɔːfi]" and tab.value("Transcription") == "[ˈkɑ:fi]"
  tab.press("ctrl+z")
  expect tab.value("Reference") == "[ˈkɑ:fi~ˈkɔ:fi]" and tab.value("Transcription") == "[ˈkɑ:fi]"
}
