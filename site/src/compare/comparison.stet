// Compares my transcription with a reference, column by column.
import ../ipa/transcription { Sound, Transcription }
import ./likeness { Profile, cost_between, profile_of }
import ./line_up { Costs, Slot, gap_cost, line_up }
import ./optional_marks { Marks, marks_of, read_against, waived }
import ./prosody { Note, Prosody, note_between, prosody_of, takes_prosody }

pub const most_sounds = 500

pub table Verdict | label: Str {
  same            | "same"
  different       | "different"
  missing         | "missing"
  extra           | "extra"
  left_out        | "left out"
}

pub data Column { slot: Slot, verdict: Verdict, note: Note? }

pub type Comparison = no_reference | too_long | lined_up(List<Column>)

pub fn compare(reference: Transcription, mine: Transcription) -> Comparison {
  if reference.sounds.is_empty() { return :no_reference }
  if reference.sounds.size > most_sounds or mine.sounds.size > most_sounds { return :too_long }
  costs = costs_of(reference, mine)
  slots = line_up(costs)
  above = reference_prosody(reference, mine, slots)
  below = prosody_of(mine, mine.sounds.map(takes_prosody))
  :lined_up(slots.map(slot => Column {
    slot,
    verdict: verdict_of(slot, costs),
    note: if slot is :pair(i, j) { note_between(above[i], below[j]) } else { none },
  }))
}

// A consonant that's only optionally syllabic takes no stress or tone if mine isn't syllabic.
fn reference_prosody(
  reference: Transcription,
  mine: Transcription,
  slots: [Slot],
) -> List<Prosody> {
  var takers = reference.sounds.map(takes_prosody)
  for slot in slots {
    if slot is :pair(i, j) and takers[i] {
      takers[i] = takes_prosody(read_against(reference.sounds[i], mine.sounds[j]))
    }
  }

  prosody_of(reference, takers)
}

fn verdict_of(slot: Slot, costs: Costs) -> Verdict {
  match slot {
    :pair(i, j) => if costs.pairs[i][j] == 0 { :same } else { :different }
    :reference_only(i) => if costs.alone[i] == 0 { :left_out } else { :missing }
    :mine_only(_) => :extra
  }
}

fn costs_of(reference: Transcription, mine: Transcription) -> Costs {
  (profiles, marks) = (mine.sounds.map(profile_of), mine.sounds.map(marks_of))
  optional = alone_in_brackets(reference)
  Costs {
    pairs: reference.sounds.map(sound => costs_against(sound, profiles, marks)),
    alone: List.filled_by(reference.sounds.size, i => if optional.has(i) { 0 } else { gap_cost }),
    mine_count: mine.sounds.size,
  }
}

// A reference sound is described once for each choice of its optional marks that's needed.
fn costs_against(sound: Sound, profiles: [Profile], marks: [Marks]) -> List<Int> {
  own = marks_of(sound)
  var readings = Map<List<Size>, Profile>(), costs = List<Int>()
  for j, profile in profiles {
    left_off = waived(own, marks[j])
    if not readings.has(left_off) { readings[left_off] = profile_of(sound.without(left_off)) }
    costs.push(cost_between(readings[left_off], profile))
  }

  costs
}

// Gives the index of each sound that's the only one in a pair of round brackets.
fn alone_in_brackets(transcription: Transcription) -> Set<Size> {
  var found = Set<Size>(), opened_at = List<Size>(), seen = 0
  for piece in transcription.pieces {
    first = piece.characters[0]
    if piece.is_sound() {
      seen += 1
    } else if first.role == :sign and first.typed == '(' {
      opened_at.push(seen)
    } else if first.role == :sign and first.typed == ')' and opened_at.pop() is some(start) {
      if seen == start + 1 { found.add(start) }
    }
  }

  found
}

pub fn summary(columns: [Column]) -> Text {
  (same, different) = (tally(columns, :same), tally(columns, :different))
  (missing, extra) = (tally(columns, :missing), tally(columns, :extra))
  counted = same + different + missing
  "{same} of {counted} sounds match: {different} different, {missing} missing, {extra} extra"
}

fn tally(columns: [Column], verdict: Verdict) -> Size { columns.count(it => it.verdict == verdict) }
