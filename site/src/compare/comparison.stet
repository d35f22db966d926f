// Compares my transcription with a reference, column by column.
import ../ipa/transcription { Sound, Transcription }
import ./likeness { Profile, cost_between, profile_of }
import ./line_up { Costs, Pairing, gap_cost, is_line_up, is_preferred, line_up }
import ./narrower { broad_costs, matches_broadly }
import ./optional_marks { read_against, waived }
import ./prosody { Note, Prosody, note_between, prosody_of, takes_prosody }
import ./sound_marks { SoundMarks, marks_of }
import ./variants { Variants }

pub const most_sounds = 500

pub table Verdict | label: Str {
  same            | "same"
  narrower        | "narrower"
  different       | "different"
  missing         | "missing"
  extra           | "extra"
  left_out        | "left out"
}

pub data Column { pairing: Pairing, verdict: Verdict, note: Note? }

pub type Comparison = no_reference | too_long | lined_up(List<Column>)

spec fn pairings_of(columns: [Column]) -> [Pairing] { columns.map(column => column.pairing) }

// What each column would cost, with the switch on or off.
spec fn prices(reference: Transcription, mine: Transcription, is_broad: Bool) -> Costs {
  strict = costs_of(reference, mine)
  if is_broad { broad_costs(strict, reference.sounds, mine.sounds) } else { strict }
}

pub fn compare(
  reference: Transcription,
  mine: Transcription,
  is_broad: Bool = false,
) -> Comparison {
  spec reference_count = reference.sounds.size
  spec mine_count = mine.sounds.size
  claim match result {
    :no_reference => reference_count == 0
    :too_long => reference_count > 0 and (reference_count > 500 or mine_count > 500)
    :lined_up(columns) => 1 <= reference_count <= 500
      and mine_count <= 500
      and is_line_up(pairings_of(columns), reference_count, mine_count)
  }

  // The switch only turns different pairs into narrower ones, and with it off there are none.
  claim if result is :lined_up(columns) and costs_of(reference, mine) returns costs {
    every column in columns {
      match (column.pairing, column.verdict) {
        (:pair(_, _), :same) | (:reference_only(_), :left_out) => costs.of(column.pairing) == 0
        (:pair(i, j), :narrower | :different) => costs.of(column.pairing) != 0
          and (is_broad or column.verdict == :different)
          and if is_broad
              and matches_broadly(reference.sounds[i], mine.sounds[j]) returns is_match {
                (column.verdict == :narrower) == is_match
              }
        (:reference_only(_), :missing) => costs.of(column.pairing) != 0
        (:mine_only(_), :extra) => true
        else => false
      }
    }
  }

  // No other line-up costs less, or costs as much and is preferred.
  claim if result is :lined_up(columns) and prices(reference, mine, is_broad) returns costs {
    every other: List<Pairing> {
      (own, rival) = (costs.total(pairings_of(columns)), costs.total(other))
      if is_line_up(other, reference_count, mine_count) {
        own < rival or (own == rival and is_preferred(pairings_of(columns), other))
      }
    }
  }

  // A text has no difference from itself, and no note.
  claim if reference == mine and result is :lined_up(columns) {
    every column in columns { column.verdict == :same and column.note is none }
  }

  if reference.sounds.is_empty() { return :no_reference }
  if reference.sounds.size > most_sounds or mine.sounds.size > most_sounds { return :too_long }
  strict = costs_of(reference, mine)
  broad = if is_broad { broad_costs(strict, reference.sounds, mine.sounds) } else { none }
  costs = broad else strict
  pairings = line_up(costs)
  in_reference = reference_prosody(reference, mine, pairings)
  in_mine = prosody_of(mine, mine.sounds.map(takes_prosody))
  :lined_up(pairings.map(pairing => Column {
    pairing,
    verdict: verdict_of(pairing, strict, costs),
    note: if pairing is :pair(i, j) { note_between(in_reference[i], in_mine[j]) } else { none },
  }))
}

// A consonant that's only optionally syllabic takes no stress or tone if mine isn't syllabic.
fn reference_prosody(
  reference: Transcription,
  mine: Transcription,
  pairings: [Pairing],
) -> List<Prosody> {
  claim if reference == mine
      and (every at, pairing in pairings { pairing == :pair(at, at) })
      and prosody_of(mine, mine.sounds.map(takes_prosody)) returns own {
    result == own
  }

  var takers = reference.sounds.map(takes_prosody)
  for pairing in pairings {
    invariant if reference == mine and (every at, it in pairings { it == :pair(at, at) }) {
      takers == mine.sounds.map(takes_prosody)
    }

    if pairing is :pair(i, j) and takers[i] {
      takers[i] = takes_prosody(read_against(reference.sounds[i], mine.sounds[j]))
    }
  }

  prosody_of(reference, takers)
}

// `strict` has the costs as they are when the reference isn't broad.
fn verdict_of(pairing: Pairing, strict: Costs, costs: Costs) -> Verdict {
  match pairing {
    :pair(i, j) if strict.pairs[i][j] == 0 => :same
    :pair(i, j) => if costs.pairs[i][j] == 0 { :narrower } else { :different }
    :reference_only(i) => if costs.alone[i] == 0 { :left_out } else { :missing }
    :mine_only(_) => :extra
  }
}

fn costs_of(reference: Transcription, mine: Transcription) -> Costs {
  claim result.alone.size == reference.sounds.size and result.mine_count == mine.sounds.size
  claim if reference == mine { result.mirror() }
  claim every i, cost in result.alone {
    cost == if alone_in_brackets(reference).has(i) { 0 } else { 3 }
  }

  claim every i, sound in reference.sounds {
    every j, my_sound in mine.sounds {
      if cost_between(
        profile_of(read_against(sound, my_sound)),
        profile_of(my_sound),
      ) returns cost {
        result.pairs[i][j] == cost
      }
    }
  }

  (profiles, marks) = (mine.sounds.map(profile_of), mine.sounds.map(marks_of))
  optional = alone_in_brackets(reference)
  Costs {
    pairs: reference.sounds.map(sound => costs_against(sound, profiles, marks)),
    alone: List.filled_by(reference.sounds.size, i => if optional.has(i) { 0 } else { gap_cost }),
    mine_count: mine.sounds.size,
  }
}

// What it costs to pair a sound of the reference with each of mine, given their profiles and marks.
fn costs_against(sound: Sound, profiles: [Profile], marks: [SoundMarks]) -> List<Int> {
  claim result.size == profiles.size and every cost in result { cost >= 0 }
  claim every j, cost in result {
    if marks[j] == marks_of(sound) and profiles[j] == profile_of(sound) { cost == 0 }
  }

  claim every j, cost in result {
    cost == cost_between(profile_of(sound.without(waived(marks_of(sound), marks[j]))), profiles[j])
  }

  var variants = Variants(sound), costs = List<Int>()
  for j, profile in profiles {
    invariant variants.sound == sound

    left_off = waived(variants.whole.marks, marks[j])
    costs.push(cost_between(variants.without(left_off).profile, profile))
  }

  costs
}

// Gives the index of each sound that's the only one in a pair of round brackets.
fn alone_in_brackets(transcription: Transcription) -> Set<Size> {
  var found = Set<Size>(), opened_at = List<Size>(), seen = 0
  for piece in transcription.pieces {
    first = piece.characters[0]
    if piece.is_sound() {
      seen += 1
    } else if first.role == :sign and first.typed == '(' {
      opened_at.push(seen)
    } else if first.role == :sign and first.typed == ')' and opened_at.pop() is some(start) {
      if seen == start + 1 { found.add(start) }
    }
  }

  found
}

pub fn summary(columns: [Column]) -> Text {
  matching = tally(columns, :same) + tally(columns, :narrower)
  different = tally(columns, :different)
  (missing, extra) = (tally(columns, :missing), tally(columns, :extra))
  counted = matching + different + missing
  "{matching} of {counted} sounds match: {different} different, {missing} missing, {extra} extra"
}

pub fn tally(columns: [Column], verdict: Verdict) -> Size {
  columns.count(it => it.verdict == verdict)
}
