// A slow model of the line-up, from the ticket's words. It tries every line-up there is.
import ../ipa/changes { changes_between }
import ../ipa/review { review }
import ../ipa/transcription { transcribe }
import ./comparison { Verdict }
import ./sounds { columns_of, only_sound }

// The letters are few, so that totals are often equal.
const bases = ["t", "t", "d", "s", "t͡s", "ɫ", "a", "a", "ʊ", "a͡i", "Q", "W", "k͈", "bʼ", "b"]
const between = ["", "", " ", "ˈ", ".", "˥", " ː "]

type Length = short | long | optional
data Drawn { base: u8, length: Length, is_bracketed: Bool, sign: u8 }
type Word = List<Drawn> where it.size <= 4

fn spelled(sound: Drawn, is_long: Bool) -> Text {
  bases[Int(sound.base) % bases.size] + if is_long { "ː" } else { "" }
}

fn text_of(word: [Drawn]) -> Text {
  written = word.map(sound => {
    bare = spelled(sound, sound.length == :long)
      + if sound.length == :optional { "(ː)" } else { "" }
    (if sound.is_bracketed { "({bare})" } else { bare }) + between[Int(sound.sign) % between.size]
  })

  written.join("")
}

fn contradictions(text: Str) -> List<Text> {
  review(transcribe(text)).filter(it => it.severity == :contradiction).map(it => it.title)
}

fn pair_cost(reference: Drawn, mine: Drawn) -> Int {
  is_long = mine.length != :short
  above =
    spelled(reference, reference.length == :long or (reference.length == :optional and is_long))
  below = spelled(mine, is_long)
  (a, b) = (only_sound(above), only_sound(below))
  if a.name() == b.name() and contradictions(above) == contradictions(below) { return 0 }
  vowels = [a, b].count(sound => sound.name().contains("vowel"))
  max(1, changes_between(a, b).size) + if vowels == 1 { 2 } else { 0 }
}

// Lists them with their totals, in the order of preference.
fn every_line_up(reference: [Drawn], mine: [Drawn]) -> List<(Int, List<Verdict>)> {
  if reference.is_empty() and mine.is_empty() { return [(0, [])] }
  var starts = List<(Int, Verdict, Size, Size)>(), found = List<(Int, List<Verdict>)>()
  if reference.first() is some(above) {
    if mine.first() is some(below) {
      cost = pair_cost(above, below)
      starts.push((cost, if cost == 0 { :same } else { :different }, 1, 1))
    }

    starts.push(if above.is_bracketed { (0, :left_out, 1, 0) } else { (3, :missing, 1, 0) })
  }

  if not mine.is_empty() { starts.push((3, :extra, 0, 1)) }
  for (cost, verdict, i, j) in starts {
    for (total, rest) in every_line_up(reference[i..], mine[j..]) {
      found.push((cost + total, [verdict] + rest))
    }
  }

  found
}

test "the line-up is the first of the cheapest" (reference: Word, mine: Word) {
  if reference.is_empty() { return }
  wanted = every_line_up(reference, mine).sorted_by(it => it.0)[0].1
  columns = columns_of(text_of(reference), text_of(mine))
  expect columns.map(column => column.verdict) == wanted
  expect columns.filter_map(it => it.slot.reference()) == List.filled_by(reference.size, i => i)
  expect columns.filter_map(it => it.slot.mine()) == List.filled_by(mine.size, j => j)
}
