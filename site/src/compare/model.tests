// A slow model of the line-up, from the rules in README.md. It tries every line-up there is.
import ../ipa/changes { changes_between }
import ../ipa/helpers { only_sound }
import ../ipa/review { review }
import ../ipa/transcription { transcribe }
import ../picking { one_of }
import ./columns { columns_of }
import ./comparison { Verdict }

// The letters are few, so that totals are often equal.
const bases = [
  "t", "t", "d", "s", "t͡s", "ɫ", "a", "a", "ʊ", "a͡i", "Q", "W", "k͈", "bʼ", "b", "l", "k", "d̥", "tʰ",
]

const between = ["", "", " ", "ˈ", ".", "˥", " ː "]

// The bases that have a known mark which isn't contradictory, without it. No two have the same
// mark.
table plain_base(base: Str) -> Str {
  "ɫ"  => "l"
  "d̥"  => "d"
  "tʰ" => "t"
  else => base
}

type Length = short | long | optional
data Drawn { base: u8, length: Length, is_bracketed: Bool, sign: u8 }
type Word = List<Drawn> where it.size <= 4

fn base_of(sound: Drawn) -> Text { one_of(bases, sound.base) }

fn spelled(base: Str, is_long: Bool) -> Text {
  if is_long { "{base}ː" } else { base }
}

fn text_of(word: [Drawn]) -> Text {
  written = word.map(sound => {
    bare = spelled(base_of(sound), sound.length == :long)
      + if sound.length == :optional { "(ː)" } else { "" }
    (if sound.is_bracketed { "({bare})" } else { bare }) + one_of(between, sound.sign)
  })

  written.join("")
}

fn contradictions(text: Str) -> List<Text> {
  review(transcribe(text)).filter(it => it.severity == :contradiction).map(it => it.title)
}

fn are_alike(reference: Str, mine: Str) -> Bool {
  only_sound(reference).name() == only_sound(mine).name()
    and contradictions(reference) == contradictions(mine)
}

fn paired(reference: Drawn, mine: Drawn, is_broad: Bool) -> (Int, Verdict) {
  (reference_base, my_base) = (base_of(reference), base_of(mine))
  is_long = mine.length != :short
  reference_text = spelled(
    reference_base,
    reference.length == :long or (reference.length == :optional and is_long),
  )
  my_text = spelled(my_base, is_long)
  if are_alike(reference_text, my_text) { return (0, :same) }
  bare = spelled(
    if my_base == reference_base { my_base } else { plain_base(my_base) },
    is_long and reference.length != :short,
  )
  if is_broad and are_alike(reference_text, bare) { return (0, :narrower) }
  (a, b) = (only_sound(reference_text), only_sound(my_text))
  vowels = [a, b].count(sound => sound.name().contains("vowel"))
  (max(1, changes_between(a, b).size) + if vowels == 1 { 2 } else { 0 }, :different)
}

// Lists them with their totals, in the order of preference.
fn every_line_up(reference: [Drawn], mine: [Drawn], is_broad: Bool) -> List<(Int, List<Verdict>)> {
  if reference.is_empty() and mine.is_empty() { return [(0, [])] }
  var starts = List<(Int, Verdict, Size, Size)>(), found = List<(Int, List<Verdict>)>()
  if reference.first() is some(reference_sound) {
    if mine.first() is some(my_sound) {
      (cost, verdict) = paired(reference_sound, my_sound, is_broad)
      starts.push((cost, verdict, 1, 1))
    }

    starts.push(
      if reference_sound.is_bracketed { (0, :left_out, 1, 0) } else { (3, :missing, 1, 0) }
    )
  }

  if not mine.is_empty() { starts.push((3, :extra, 0, 1)) }
  for (cost, verdict, i, j) in starts {
    for (total, rest) in every_line_up(reference[i..], mine[j..], is_broad) {
      found.push((cost + total, [verdict] + rest))
    }
  }

  found
}

test "the line-up is the first of the cheapest" (reference: Word, mine: Word) {
  if reference.is_empty() { return }
  is_broad = each(false, true)
  wanted = every_line_up(reference, mine, is_broad).sorted_by(it => it.0)[0].1
  columns = columns_of(text_of(reference), text_of(mine), is_broad)
  expect columns.map(column => column.verdict) == wanted
  expect columns.filter_map(it => it.pairing.reference()) == List.filled_by(reference.size, i => i)
  expect columns.filter_map(it => it.pairing.mine()) == List.filled_by(mine.size, j => j)
}

test "each pair has the verdict that the model gives it" {
  sounds = List
    .filled_by(bases.size, base => base)
    .flat_map(base => Length.all.map(length => Drawn {
      base: u8(base),
      length,
      is_bracketed: false,
      sign: 0,
    }))

  reference = each(sounds)
  for mine in sounds {
    (cost, verdict) = paired(reference, mine, true)

    // A pair that costs more than two gaps isn't made.
    if cost > 6 { continue }
    expect columns_of(text_of([reference]), text_of([mine]), true).map(it => it.verdict)
      == [verdict]
  }
}
