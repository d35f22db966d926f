import ../ipa/helpers { only_sound }
import ../ipa/marks { Mark }
import ../ipa/samples { Sample, spell }
import ./likeness { differences_between }

fn mismatches(reference: Str, mine: Str) -> Text {
  my_sound = only_sound(mine)
  found = differences_between(read_against(only_sound(reference), my_sound), my_sound)
  found.map(it => "{it.from} > {it.to}").join("; ")
}

test mismatches {
  "i(ː)", "i"                         => ""
  "i(ː)", "iː"                        => ""
  "i(:)", "i(ː)"                      => ""
  "i", "i(ː)"                         => "normal > long"
  "iː", "i(ː)"                        => ""
  "i(ː)", "iˑ"                        => "normal > half-long"
  "i(ː)", "iːː"                       => "long > overlong"
  "iː(ː)", "iː"                       => ""
  "i(ː)ː", "iː"                       => ""
  "i(ː)ː", "iːː"                      => ""
  "i(ː)", "ĭː"                        => "long > normal; none > long and extra-short"
  "ĭ(ː)", "ĭ"                         => ""
  "k(ʷʰ)", "kʰ"                       => ""
  "kʷ(ʰ)", "kʰ"                       => "rounded > unrounded"
  "(ʰ)t", "tʰ"                        => "plain > aspirated"
  "ɑ(ʳ)", "ɑ"                         => ""
  "ɑ(ʳ)", "ɑʳ"                        => ""
  "ɑ", "ɑ(ʳ)"                         => "none > unknown ʳ"
  "ə(˞)", "ɚ"                         => ""
  "(ⁿ)d", "n͡d"                        => ""
  "c(\u{327})", "ç"                   => ""
  "c(\u{327})", "c"                   => ""
  "d(\u{325})\u{361}ʒ", "d͡ʒ̊"          => ""
  "d(\u{325})", "t"                   => "voiced > voiceless"
  "ã͡i(\u{303})", "ã͡i"                 => ""
  "a(ː)\u{361}i", "aː"                => "open to close > open; long to normal > long"
  "t(\u{32C})ʼ\u{361}k̬", "tʼ\u{361}k̬" => ""
  "t̪͡t(\u{32A})", "t̪͡t"                 => ""
  "t(ʰ)\u{361}ʃ", "t͡ʃʰ"               => ""
  "t͈(\u{348})", "t͈"                   => ""
}

// Writes a sound's letters and their marks, with some of the marks in brackets or left out.
fn with_marks_rewritten(text: Str, picks: [Bool], write: fn(Char) -> Text) -> Text {
  var output = ""
  for at, symbol in text.char_list() {
    is_mark = at > 0 and symbol != '\u{361}' and not output.ends_with("\u{361}")
    output.add(if is_mark and picks.get(at) == true { write(symbol) } else { "{symbol}" })
  }

  output
}

test "a sound matches with all of the reference's optional marks, or with none" (
  sample: Sample,
  picks: List<Bool>,
) {
  text = spell(sample)
  reference = with_marks_rewritten(text, picks, mark => "({mark})")
  expect mismatches(reference, reference) == "" and mismatches(reference, text) == ""
  expect mismatches(reference, with_marks_rewritten(text, picks, _ => "")) == ""
}

test "of two optional marks, either may be taken without the other" {
  spellings = Mark.all.filter(it => not it.goes_before()).map(it => it.spellings.first_chars(1))
  letter = each("t", "a")
  for first in spellings {
    for second in spellings {
      reference = "{letter}({first})({second})".replace("()", "")
      expect mismatches(reference, "{letter}{first}") == ""
        and mismatches(reference, "{letter}{second}") == ""
    }
  }
}
