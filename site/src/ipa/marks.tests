import unicode

test "each spelling stands for one mark, and survives being decomposed" {
  for mark in Mark.all {
    for symbol in mark.spellings.chars {
      expect (if mark.goes_before() { mark_before(symbol) } else { mark_after(symbol) }) == mark
      expect unicode.nfd("{symbol}") == "{symbol}"
    }
  }
}

// These are the examples on the IPA's own chart, written out so that a wrong code point shows.
test "the chart's examples have the chart's meanings" {
  examples = "n̥ s̬ tʰ ɔ̹ ɔ̜ u̟ e̠ ë e̽ n̩ e̯ ə˞ b̤ b̰ t̼ tʷ tʲ tˠ tˤ e̝ e̞ e̘ e̙ t̪ t̺ t̻ ẽ dⁿ dˡ d̚ ĕ e̋ é ē è ȅ ě ê"
  found =
    unicode.nfd(examples).words().list().map(word => mark_after(word.char_list()[1])?.name else "?")
  expect found.join(" ")
    == "voiceless voiced aspirated more_rounded less_rounded advanced retracted "
      + "centralized mid_centralized syllabic non_syllabic rhotic breathy creaky linguolabial "
      + "labialized palatalized velarized pharyngealized raised lowered advanced_root retracted_root "
      + "dental apical laminal nasalized nasal_release lateral_release unreleased extra_short "
      + "extra_high_tone high_tone mid_tone low_tone extra_low_tone rising_tone falling_tone"
}

expect mark_before('ⁿ') == Mark.prenasalized
expect mark_before('ʷ') is none
