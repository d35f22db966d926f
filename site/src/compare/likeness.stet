// Says how a sound of mine differs from one of the reference, and what it costs to pair them.
import ../ipa/changes { changes_between, value_of }
import ../ipa/features { Feature }
import ../ipa/marks { Mark }
import ../ipa/naming { name_of }
import ../ipa/transcription { Sound }

// All that a comparison asks of a sound. It's worked out once, and used for hundreds of pairs.
pub type Profile {
  // This doesn't say what's optional.
  description: Text,
  contradictory: List<Mark>,
  // There's one for each feature, in the order of their table.
  values: List<Text?>,
  has_vowel: Bool,
}

pub fn profile_of(sound: Sound) -> Profile {
  Profile {
    description: name_of(sound.phones),
    contradictory: contradictory_marks(sound),
    values: Feature.all.map(feature => value_of(sound, feature)),
    has_vowel: sound.has_vowel(),
  }
}

// Marks that clash across a tie bar stay in the description, so they needn't be listed here.
fn contradictory_marks(sound: Sound) -> List<Mark> {
  unusable = sound.segments.flat_map(segment => segment.parts).flat_map(part => {
    usable = part.usable_marks()
    part.marks().filter(mark => not usable.has(mark))
  })

  Mark.all.filter(mark => unusable.has(mark))
}

// This is 0 just when the two sounds are the same.
pub fn cost_between(reference: Profile, mine: Profile) -> Int {
  if reference.description == mine.description and reference.contradictory == mine.contradictory {
    return 0
  }

  var changed = 0
  for at, value in reference.values {
    if value is some(from) and mine.values[at] is some(to) and from != to { changed += 1 }
  }

  max(1, changed) + if reference.has_vowel == mine.has_vowel { 0 } else { 2 }
}

pub data Difference { key label: Text, from: Text, to: Text }

// Lists the features that change from the reference to mine, and then what they don't explain.
pub fn differences_between(reference: Sound, mine: Sound) -> List<Difference> {
  (theirs, ours) = (profile_of(reference), profile_of(mine))
  if cost_between(theirs, ours) == 0 { return [] }
  var found = changes_between(reference, mine)
    .map(change => Difference { label: change.feature.label, from: change.from, to: change.to })

  has_unknown_letter = (reference.phones + mine.phones).any(phone => phone.articulation is none)
  if theirs.description != ours.description and (found.is_empty() or has_unknown_letter) {
    found.push(Difference { label: "Description", from: theirs.description, to: ours.description })
  }

  if theirs.contradictory != ours.contradictory {
    (from, to) = (listed(theirs.contradictory), listed(ours.contradictory))
    found.push(Difference { label: "Contradictory marks", from, to })
  }

  found
}

fn listed(marks: [Mark]) -> Text {
  if marks.is_empty() { "none" } else { marks.map(mark => "{mark.label}").join(" and ") }
}
