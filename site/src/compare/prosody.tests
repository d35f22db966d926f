import unicode
import ../ipa/transcription { transcribe }
import ../picking { one_of, text_from }
import ./columns { columns_of }
import ./comparison { summary }

fn notes(reference: Str, mine: Str) -> Text {
  sounds = transcribe(mine).sounds
  found = columns_of(reference, mine).filter_map(
    column => "{sounds[try column.pairing.mine()].spelling()}: {(try column.note).text()}"
  )

  found.join(" / ")
}

test notes {
  "[ɪkˈstɹiːm]", "/ɪks.ˈtɹiːm/" => ""
  "[ˈɪnsʌlt]", "[ɪnˈsʌlt]"      => "ɪ: primary stress only in the reference / ʌ: primary stress only in mine"
  "[ma˧˥]", "[ma˨˦]"            => "a: tone ˧˥ in the reference, tone ˨˦ in mine"
  "ˈma˥", "ˌma"                 => "a: primary stress in the reference, secondary stress in mine; tone ˥ only in the reference"
  "ˈˌma", "ˈma"                 => "a: primary stress and secondary stress in the reference, primary stress in mine"
  "ˈma", "'ma"                  => ""
  "man˧˥", "ma˧˥n"              => ""
  "ma˧ˀ˥", "ma˧˥"               => "a: tone ˧ˀ˥ in the reference, tone ˧˥ in mine"
  "ma³⁵", "ma35"                => ""
  "ma³⁵", "ma51"                => "a: tone ³⁵ in the reference, tone 51 in mine"
  "mami˥", "ma˥mi"              => "a: tone ˥ only in mine / i: tone ˥ only in the reference"
  "˥ma", "˩ma"                  => ""
  "máꜜmá", "mámá"               => ""
  "↗jɛs", "↘jɛs"                => ""
  "/ˈvlk/", "[ˈvl̩k]"            => "l̩: primary stress only in mine"
  "ˈpa", "po"                   => "o: primary stress only in the reference"
}

test "a syllabic consonant takes stress and tone, unless that's optional and mine isn't one" {
  expect notes("ˈvl̩ka", "vl̩ka") == "l̩: primary stress only in the reference"
  expect notes("aŋ̍˩", "aŋ̍") == "ŋ̍: tone ˩ only in the reference"
  expect notes("ˈl(\u{329})a", "ˈla") == "" and notes("ˈl(\u{329})a", "ˈl̩a") == ""
}

test "stress or tone isn't compared if its word has no sound for it, or that sound has no pair" {
  expect notes("ˈst a", "sta") == "" and notes("a st˥", "ast") == ""
  expect notes("˥aˈ\na", "aa") == "" and notes("ˈpa˥", "p") == ""
}

test "a narrower column has its note, and a mark that's set aside still takes stress" {
  columns = columns_of("/ˈɪnsʌlt/", "[ɪ̃nˈsʌɫt]", true)
  expect columns.filter(it => it.note is not none).map(it => it.verdict.name)
    == ["narrower", "same"]
  syllabic = columns_of("ˈna", "ˈn̩a", true)
  expect syllabic[0].verdict == :narrower and syllabic.all(column => column.note is not none)
}

const symbols = "tdnsaiãẽçɚʧQ͈ʰⁿːʼ̥̩̯͡ˈˌ':˥˩ˀ23(()). ".char_list()

// With the "a" before them, these make at most the 500 sounds that can be compared.
type Picks = List<u8> where it.size <= 499

test "a text has no difference from itself, and no note, however it's composed" (picks: Picks) {
  text = "a {text_from(symbols, picks)}"
  columns = columns_of(unicode.nfc(text), unicode.nfd(text), each(false, true))
  expect columns.size == transcribe(text).sounds.size
  expect columns.all(column => column.verdict == :same and column.note is none)
}

// Each sound has a sign after it, or none.
type Signed = List<(u8, u8)> where it.size <= 8

fn signed(word: [(u8, u8)], signs: [Str]) -> Text {
  sounds = ["p", "a", "n̩", "(ə)", "tʰ", "i"]
  word.map(((sound, sign)) => one_of(sounds, sound) + one_of(signs, sign)).join("")
}

test "stress and tone change no column and no count" (reference: Signed, mine: Signed) {
  signs = ["", "ˈ", "ˌ", "˧˥", "²¹", " ", "."]
  marked = columns_of("a{signed(reference, signs)}", signed(mine, signs))
  plain = columns_of("a{signed(reference, [""])}", signed(mine, [""]))
  expect marked.map(it => (it.pairing, it.verdict)) == plain.map(it => (it.pairing, it.verdict))
  expect summary(marked) == summary(plain)
}
