import ../ipa/review { review }
import ../ipa/transcription { transcribe }
import ../picking { one_of }
import ./columns { columns_of }
import ./likeness { differences_between }

fn lined(reference: Str, mine: Str) -> Text { written_out(reference, mine, false) }
fn lined_broadly(reference: Str, mine: Str) -> Text { written_out(reference, mine, true) }

// Writes a same column as its sound, a narrower one as t~tʰ, a different one as t>d, a missing one
// as -t, an extra one as +t, and one that's left out as (t).
fn written_out(reference: Str, mine: Str, is_broad: Bool) -> Text {
  (reference_sounds, my_sounds) = (transcribe(reference).sounds, transcribe(mine).sounds)
  written = columns_of(reference, mine, is_broad).map(column => {
    in_reference = column.pairing.reference().map(i => reference_sounds[i].spelling()) else ""
    in_mine = column.pairing.mine().map(j => my_sounds[j].spelling()) else ""
    match column.verdict {
      :same => in_mine
      :narrower => "{in_reference}~{in_mine}"
      :different => "{in_reference}>{in_mine}"
      :missing => "-{in_reference}"
      :extra => "+{in_mine}"
      :left_out => "({in_reference})"
    }
  })

  written.join(" ")
}

fn summed(reference: Str, mine: Str) -> Text { summary(columns_of(reference, mine)) }

test lined {
  "[stɑp]", "[tʰɑpə]"     => "-s t>tʰ ɑ p +ə"
  "[t͡ʃiːz]", "[ʧi:z]"     => "ʧ i: z"
  "[t͡ʃiːz]", "[tʃiːz]"    => "+t t͡ʃ>ʃ iː z"
  "[t͈a]", "[ta]"          => "t͈>t a"
  "[bi]", "[bĭː]"         => "b i>ĭː"
  "[Qa]", "[Wa]"          => "Q>W a"
  "[ˈbʌt(ə)n]", "[ˈbʌtn]" => "b ʌ t (ə) n"
  "[bin]", "[bi(ː)n]"     => "b i>i(ː) n"
  "[ɡlɑːsɪz]", "[dæθə]"   => "ɡ>d -l ɑː>æ s>θ ɪ>ə -z"
  "[atta]", "[ata]"       => "a t -t a"
  "[pa]", "[ap]"          => "-p a +p"
  "[mɪɫk]", "[mɪʊk]"      => "m ɪ ɫ>ʊ k"
  "ˈp a˥ ː|", "/pa/"      => "p a"
}

test "only a reference sound that's alone in its round brackets may be left out" {
  expect lined("(a)(p i)(t)", "") == "(a) -p -i (t)"
  expect lined("((a)p)(ˈi˥ )(u(ː))", "") == "(a) -p (i) (u(ː))"
  expect lined("[a] i) (u", "") == "-a -i -u"
  expect lined("p", "p(ə)") == "p +ə" and lined("p(ə)", "pɪ") == "p ə>ɪ"
}

test summed {
  "[stɑp]", "[tʰɑpə]"      => "2 of 4 sounds match: 1 different, 1 missing, 1 extra"
  "[stɑp]", ""             => "0 of 4 sounds match: 0 different, 4 missing, 0 extra"
  "[t͡ʃiːz]", "[ʧi:z]"      => "3 of 3 sounds match: 0 different, 0 missing, 0 extra"
  "[t͡ʃiːz]", "[tʃiːz]"     => "2 of 3 sounds match: 1 different, 0 missing, 1 extra"
  "[\u{E3}]", "[a\u{303}]" => "1 of 1 sounds match: 0 different, 0 missing, 0 extra"
  "[ˈbʌt(ə)n]", "[ˈbʌtn]"  => "4 of 4 sounds match: 0 different, 0 missing, 0 extra"
  "[ˈbʌt(ə)n]", "[ˈbʌtən]" => "5 of 5 sounds match: 0 different, 0 missing, 0 extra"
  "[bi(ː)n]", "[bin]"      => "3 of 3 sounds match: 0 different, 0 missing, 0 extra"
  "[bi(ː)n]", "[biːn]"     => "3 of 3 sounds match: 0 different, 0 missing, 0 extra"
  "[bin]", "[bi(ː)n]"      => "2 of 3 sounds match: 1 different, 0 missing, 0 extra"
}

test lined_broadly {
  "/bɔ̃/", "[bɔ]"          => "b ɔ̃>ɔ"
  "/biːt/", "[biˑt]"      => "b iː>iˑ t"
  "/biːt/", "[b̥ĩːt̚]"      => "b~b̥ iː~ĩː t~t̚"
  "/mɪlk/", "[mɪɫk]"      => "m ɪ l~ɫ k"
  "/t͡ʃiːz/", "[t͡ʃʰiːz̥]"   => "t͡ʃ~t͡ʃʰ iː z~z̥"
  "/ˈbʌt(ə)n/", "[ˈbʌʔn̩]" => "b ʌ t>ʔ (ə) n~n̩"
  "[t]", "[d̥]"            => "d̥"
  "[d]", "[d̥]"            => "d~d̥"
  "[t(ʰ)]", "[tʷʰ]"       => "t(ʰ)~tʷʰ"
  "[t(ʰ)]", "[tʷ]"        => "t(ʰ)~tʷ"
  "[i]", "[i(ː)]"         => "i~i(ː)"
  "[i]", "[ĭː]"           => "i>ĭː"
  "[p]", "[kʰ]"           => "p>kʰ"
  "/tu/", "[stʷʰu]"       => "+s t~tʷʰ u"
  "ã͡ɪ", "ã͡ɪ̃"              => "ã͡ɪ~ã͡ɪ̃"
  "ã͡ɪ", "a͡ɪ̃"              => "ã͡ɪ>a͡ɪ̃"
  "d̥", "tʰ"               => "d̥~tʰ"
  "t", "d̥ʰ"               => "t>d̥ʰ"
  "ɫə", "lɚ"              => "ɫ>l ə~ɚ"
  "dd", "ⁿd n͡d"           => "d~ⁿd d>n͡d"
  "t͡s", "tʰ͡sʼ"            => "t͡s>tʰ͡sʼ"
  "/tʃ/", "[t͡ʃ]"          => "-t ʃ>t͡ʃ"
  "/ɫ/", "[lˠ]"           => "ɫ>lˠ"
  "bʼ", "bʷʼ"             => "bʼ~bʷʼ"
  "tQQ", "t͈QːWː"          => "t>t͈ Q~Qː Q>Wː"
}

expect lined("/tu/", "[stʷʰu]") == "t>s +tʷʰ u"

fn verdicts(reference: Str, mine: Str) -> List<Verdict> {
  columns_of(reference, mine, true).map(column => column.verdict)
}

test "an unknown mark of mine isn't a mere detail" {
  for mine in ["t͈", "t͈ʰ", "t(\u{348})", "\u{1E6D}", "t\u{323}"] {
    expect verdicts("t", mine) == [:different]
  }

  expect verdicts("s", each("\u{15F}", "s\u{327}")) == [:different]
  expect verdicts("a", each("\u{105}", "a\u{328}")) == [:different]
}

test "where the reference has my unknown mark, my other marks are set aside" {
  expect verdicts("t͈", "t͈ʰ") == [:narrower] and verdicts("t͈", "t͈") == [:same]
  expect verdicts("t(\u{348})", each("t͈ʰ", "tʰ")) == [:narrower]
}

test "marks that clash across a tie bar are kept just where they're flagged as a contradiction" {
  for (reference, mine, flags, verdict) in [
    ("/t͡a/", "[t̚͡aʰ]", "contradiction", Verdict.different),
    ("/a͡t/", "[aʰ͡t̚]", "note", :narrower),
    ("/a͡i/", "[ă͡iː]", "", :narrower),
    ("/t͡Q/", "[t̚͡Qʰ]", "unknown", :narrower),
  ] {
    expect review(transcribe(mine)).map(problem => problem.severity.name).join(" ") == flags
    expect verdicts(reference, mine) == [verdict]
  }
}

// Gives the summary and the number of narrower columns.
fn counted(reference: Str, mine: Str, is_broad: Bool) -> (Text, Size) {
  columns = columns_of(reference, mine, is_broad)
  (summary(columns), tally(columns, :narrower))
}

test "a narrower column counts as a match" {
  (broad, narrow) = ("/pliz klin ðə tɹeɪn/", "[pl̥iːz̥ kl̥ĩn ð̞ə t̠ɹ̥ẽɪ̃n]")
  expect counted(broad, narrow, false)
    == ("5 of 15 sounds match: 10 different, 0 missing, 0 extra", 0)
  expect counted(broad, narrow, true)
    == ("15 of 15 sounds match: 0 different, 0 missing, 0 extra", 10)
  expect counted("/bɔ̃/", "[bɔ]", true)
    == ("1 of 2 sounds match: 1 different, 0 missing, 0 extra", 0)
  expect counted("/ˈbʌt(ə)n/", "[ˈbʌʔn̩]", true)
    == ("3 of 4 sounds match: 1 different, 0 missing, 0 extra", 1)
}

test "a reference with no sounds isn't compared, and nor is a text of more than 500" {
  (pa, ba) = ("pa".repeat(250), "ba".repeat(250))
  expect compare(transcribe("[ˈ˥ ː]"), transcribe("pa")) == :no_reference
  expect summed(pa, "ˈ{ba}˥") == "250 of 500 sounds match: 250 different, 0 missing, 0 extra"
  expect compare(transcribe("{pa}p"), transcribe(ba)) == :too_long
  expect compare(transcribe(pa), transcribe("{ba}b")) == :too_long
}

const symbols = "tdnscaiɚʧQ\u{348}ʰⁿːʼ\u{325}\u{329}\u{327}\u{361}ˈ':˥3(()) ".char_list()

// A mark that's drawn in brackets is optional.
type Typed = List<(u8, Bool)> where it.size <= 12

fn text_of(typed: [(u8, Bool)]) -> Text {
  written = typed.map(((pick, is_bracketed)) => {
    symbol = one_of(symbols, pick)
    if is_bracketed { "({symbol})" } else { "{symbol}" }
  })

  "a " + written.join("")
}

test "pressing a pair has something to say just when it isn't the same" (
  typed_reference: Typed,
  typed_mine: Typed,
) {
  (reference, mine) =
    (transcribe(text_of(typed_reference)).sounds, transcribe(text_of(typed_mine)).sounds)
  for column in columns_of(text_of(typed_reference), text_of(typed_mine), each(false, true)) {
    :pair(i, j) = column.pairing else continue
    found = differences_between(read_against(reference[i], mine[j]), mine[j])
    expect found.is_empty() == (column.verdict == :same)
    expect found.all(difference => difference.from != difference.to)
  }
}
