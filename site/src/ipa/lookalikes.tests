import unicode
import ./glyphs { code_point }
import ./letters { letters }
import ./marks { Mark }
import ./problem { mend_lookalikes }
import ./review { review }
import ./transcription { transcribe }

test "a lookalike is read as what it resembles, and only mended if that's no guess" {
  transcription = transcribe("[Rɛ:d a\u{3B3}a \u{4D9}]")
  expect review(transcription).map(problem => problem.title)
    == ["capital R", "colon", "Greek gamma", "Cyrillic schwa"]
  expect review(transcription).all(problem => problem.severity == :lookalike)
  expect transcription.sounds[4].name() == "voiced velar fricative"
  expect transcription.sounds[6].name() == "mid central unrounded vowel"
  expect mend_lookalikes(transcription.characters()) == "[Rɛːd a\u{3B3}a \u{259}]"
}

// What's offered for each lookalike between a k and an a, and whether Fix lookalikes mends it
// there.
const offers = """
  U+003A colon: ː, sure
  U+FF1A wide colon: ː, sure
  U+A789 modifier colon: ː, sure
  U+2236 ratio sign: ː, sure
  U+00B7 middle dot: ˑ or ., guess
  U+0027 apostrophe: ʼ or ˈ, guess
  U+2019 curly apostrophe: ʼ or ˈ, guess
  U+2018 opening quotation mark: ˈ, guess
  U+2032 prime: ʼ or ˈ, guess
  U+02B9 modifier prime: ʼ or ˈ, guess
  U+00B4 acute accent: ʼ or ˈ, guess
  U+0060 backtick: ˈ, sure
  U+002C comma: ˌ, guess
  U+003F question mark: ʔ, sure
  U+0242 small glottal stop: ʔ, sure
  U+0021 exclamation mark: ǃ, guess
  U+007C vertical bar: ǀ, guess
  U+2021 double dagger: ǂ, sure
  U+2299 circled dot: ʘ, sure
  U+007E keyboard tilde: \u{303}, guess
  U+02DC spacing tilde: \u{303}, sure
  U+00B0 degree sign: \u{30A}, sure
  U+02DA spacing ring: \u{30A}, sure
  U+2040 character tie: \u{361}, sure
  U+0033 digit three: ɜ or ʒ, guess
  U+0067 keyboard g: ɡ, sure
  U+01DD turned e: ə, sure
  U+00DF German sharp s: β, sure
  U+A7B5 Latin beta: β, sure
  U+AB53 Latin chi: χ, sure
  U+0111 d with a stroke: ð, sure
  U+0142 Polish l: ɫ or ɬ, guess
  U+0131 dotless i: ɪ or i, guess
  U+021D yogh: ʒ, sure
  U+222B integral sign: ʃ, sure
  U+2202 partial derivative sign: ð, sure
  U+2205 empty set sign: ø, guess
  U+210F Planck constant: ħ, sure
  U+0042 capital B: ʙ or b, guess
  U+0047 capital G: ɢ or ɡ, guess
  U+0048 capital H: ʜ or h, guess
  U+0049 capital I: ɪ or i, guess
  U+004C capital L: ʟ or l, guess
  U+004E capital N: ɴ or n, guess
  U+0052 capital R: ʀ or r, guess
  U+0059 capital Y: ʏ or y, guess
  U+00D8 capital Ø: ø, sure
  U+03B1 Greek alpha: ɑ, sure
  U+03B3 Greek gamma: ɣ or ɤ, guess
  U+03B4 Greek delta: ð, sure
  U+03B5 Greek epsilon: ɛ, sure
  U+03B7 Greek eta: ŋ or ɳ, guess
  U+03B9 Greek iota: ɪ, sure
  U+03BB Greek lambda: ʎ, sure
  U+039B Greek capital lambda: ʌ, sure
  U+03BD Greek nu: v, sure
  U+03BF Greek omicron: o, sure
  U+03C5 Greek upsilon: ʊ or ʋ, guess
  U+03C6 Greek phi: ɸ, sure
  U+03D5 mathematical phi: ɸ, sure
  U+03D1 Greek script theta: θ, sure
  U+0398 Greek capital theta: θ, sure
  U+0430 Cyrillic a: a, sure
  U+0432 Cyrillic ve: ʙ, sure
  U+0435 Cyrillic ie: e, sure
  U+0437 Cyrillic ze: ɜ, sure
  U+0456 Cyrillic i: i, sure
  U+0458 Cyrillic je: j, sure
  U+043A Cyrillic ka: k, sure
  U+043D Cyrillic en: ʜ, sure
  U+043E Cyrillic o: o, sure
  U+0440 Cyrillic er: p, sure
  U+0441 Cyrillic es: c, sure
  U+0455 Cyrillic dze: s, sure
  U+0443 Cyrillic u: y, sure
  U+0444 Cyrillic ef: ɸ, sure
  U+0445 Cyrillic ha: x, sure
  U+045B Cyrillic tshe: ħ, sure
  U+0454 Cyrillic ye: ɛ, sure
  U+04D9 Cyrillic schwa: ə, sure
  U+04E1 Cyrillic Abkhazian dze: ʒ, sure
  U+04E9 Cyrillic barred o: ɵ, sure
  """

test "every lookalike is flagged, read as its first offer, and mended just if it's sure" {
  var lines = List<Text>()
  for code in 0..0x110000 {
    typed = Char.of(u32(code)) else continue
    if lookalike_of(typed) is none { continue }
    transcription = transcribe("k{typed}a")
    [problem] = review(transcription).filter(it => it.severity == :lookalike)
      else panic("{code_point(typed)} isn't flagged once")
    options = problem.fixes.map(fix => fix.replacement)

    // A bar is pointed out, but is still read as a break.
    expect "{transcription.characters()[1].meant}" == if typed == '|' { "|" } else { options[0] }
    mended = mend_lookalikes(transcription.characters())
    is_guess = mended == "k{typed}a"
    expect is_guess or mended == unicode.nfc("k{options[0]}a")
    verdict = if is_guess { "guess" } else { "sure" }
    lines.push("{code_point(typed)} {problem.title}: {options.join(" or ")}, {verdict}")
  }

  for line in offers.lines() { expect lines.has(line) }
  expect lines.size == offers.lines().size
}

test "no letter or mark of the IPA is taken for a lookalike" {
  for letter in letters { expect lookalike_of(letter.symbol) is none }
  for mark in Mark.all {
    for symbol in mark.spellings.chars { expect lookalike_of(symbol) is none }
  }
}

test "each lookalike survives decomposing, and resembles something that isn't one" {
  for code in 0..0x10000 {
    typed = Char.of(u32(code)) else continue
    lookalike = lookalike_of(typed) else continue
    expect unicode.nfd("{typed}") == "{typed}"
    for symbol in lookalike.resembles.chars { expect lookalike_of(symbol) is none }
  }
}

// Sure lookalikes share a line and a fix if they have one name, so two of a name would be mixed up.
test "each lookalike has a line of its own, whose fix is the symbol that it's read as" {
  var titles = Set<Text>()
  for code in 0..0x10000 {
    typed = Char.of(u32(code)) else continue
    if lookalike_of(typed) is none or typed == '|' { continue }
    transcription = transcribe("a{typed}a")
    [problem] = review(transcription).filter(it => it.severity == :lookalike)
      else panic("U+{code.hex(4)} isn't listed once")
    expect problem.positions == [1] and not titles.has(problem.title)
    expect problem.fixes[0].replacement == "{transcription.characters()[1].meant}"
    titles.add(problem.title)
  }

  expect titles.size > 75
}
