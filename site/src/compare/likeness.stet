// Says how a sound of mine differs from one of the reference, and what it costs to pair them.
import ../ipa/changes { Difference, change_in, changes_between, value_of }
import ../ipa/features { Feature }
import ../ipa/marks { Mark }
import ../ipa/naming { name_of }
import ../ipa/parts { Part }
import ../ipa/transcription { Sound }

// All that a comparison asks of a sound. It's worked out once, and used for hundreds of pairs.
pub type Profile {
  // This doesn't say what's optional.
  description: Text,
  contradictory: List<Mark>,
  // There's one for each feature, in the order of their table.
  values: List<Text?>,
  has_vowel: Bool,
}

pub fn profile_of(sound: Sound) -> Profile {
  Profile {
    description: name_of(sound.phones),
    contradictory: contradictory_marks(sound),
    values: Feature.all.map(feature => value_of(sound, feature)),
    has_vowel: sound.has_vowel(),
  }
}

// Marks that clash across a tie bar stay in the description, so they needn't be listed here.
fn contradictory_marks(sound: Sound) -> List<Mark> {
  spec parts = sound.segments.flat_map(segment => segment.parts)
  claim every mark: Mark {
    result.has(mark) == parts.any(part => unusable_marks(part).has(mark))
  }

  var unusable = List<Mark>()
  for at, part in sound.segments.flat_map(segment => segment.parts) {
    invariant every mark: Mark {
      unusable.has(mark) == parts[..at].any(it => unusable_marks(it).has(mark))
    }

    unusable += unusable_marks(part)
  }

  Mark.all.filter(mark => unusable.has(mark))
}

fn unusable_marks(part: Part) -> List<Mark> {
  claim every mark: Mark {
    result.has(mark) == (part.has(mark) and not part.can_use(mark))
  }

  usable = part.usable_marks()
  part.marks().filter(mark => not usable.has(mark))
}

pub spec fn are_same(reference: Sound, mine: Sound) -> Bool {
  name_of(reference.phones) == name_of(mine.phones)
    and contradictory_marks(reference) == contradictory_marks(mine)
}

// What a pair costs, in the terms of What changes.
pub spec fn pair_cost(reference: Sound, mine: Sound) -> Int {
  if are_same(reference, mine) { return 0 }
  max(1, changes_between(reference, mine).size)
    + if reference.has_vowel() != mine.has_vowel() { 2 } else { 0 }
}

pub proof fn profiles_give_the_cost(reference: Sound, mine: Sound) {
  claim if profile_of(reference) returns reference_profile
      and profile_of(mine) returns my_profile
      and cost_between(reference_profile, my_profile) returns cost
      and changes_between(reference, mine) returns _ {
    cost == pair_cost(reference, mine)
  }

  if profile_of(reference) returns reference_profile and profile_of(mine) returns my_profile {
    values_give_the_changes(
      reference, mine, reference_profile.values, my_profile.values, Feature.all.size,
    )
  }
}

pub fn is_same(reference: Profile, mine: Profile) -> Bool {
  reference.description == mine.description and reference.contradictory == mine.contradictory
}

// This is 0 just when the two sounds are the same.
pub fn cost_between(reference: Profile, mine: Profile) -> Int {
  claim result >= 0 and if reference == mine { result == 0 }

  if is_same(reference, mine) { return 0 }
  changed = count_changes(reference.values, mine.values)
  max(1, changed) + if reference.has_vowel == mine.has_vowel { 0 } else { 2 }
}

fn count_changes(from: [Text?], to: [Text?]) -> Int {
  claim result == changes_among(from, to, from.size)

  var changed = 0
  for at, value in from {
    if value is some(before) and to[at] is some(after) and before != after { changed += 1 }
  }

  changed
}

// Counts the changes in the first `size` values.
spec fn changes_among(from: [Text?], to: [Text?], size: Int) -> Int {
  decreases size

  if size <= 0 { return 0 }
  is_change = from.get(size - 1) is some(some(before))
    and to.get(size - 1) is some(some(after))
    and before != after
  changes_among(from, to, size - 1) + if is_change { 1 } else { 0 }
}

proof fn values_give_the_changes(
  reference: Sound,
  mine: Sound,
  from: [Text?],
  to: [Text?],
  size: Int,
) {
  require 0 <= size <= from.size and from.size == to.size == Feature.all.size
  require every at, feature in Feature.all {
    from[at] == value_of(reference, feature) and to[at] == value_of(mine, feature)
  }

  claim changes_among(from, to, size)
    == Feature.all[..size].filter_map(feature => change_in(feature, reference, mine)).size

  if size > 0 { values_give_the_changes(reference, mine, from, to, size - 1) }
}

// Lists the features that change from the reference to mine, and then what they don't explain.
pub fn differences_between(reference: Sound, mine: Sound) -> List<Difference> {
  // Something is said of any two sounds that aren't the same, and nothing of two that are.
  claim result.is_empty() == are_same(reference, mine)

  (reference_profile, my_profile) = (profile_of(reference), profile_of(mine))
  if cost_between(reference_profile, my_profile) == 0 { return [] }
  var found = changes_between(reference, mine).map(change => change.labeled())

  has_unknown_letter = (reference.phones + mine.phones).any(phone => phone.articulation is none)
  (reference_name, my_name) = (reference_profile.description, my_profile.description)
  if reference_name != my_name and (found.is_empty() or has_unknown_letter) {
    found.push(Difference { label: "Description", from: reference_name, to: my_name })
  }

  if reference_profile.contradictory != my_profile.contradictory {
    (from, to) = (listed(reference_profile.contradictory), listed(my_profile.contradictory))
    found.push(Difference { label: "Contradictory marks", from, to })
  }

  found
}

fn listed(marks: [Mark]) -> Text {
  if marks.is_empty() { "none" } else { marks.map(mark => "{mark.label}").join(" and ") }
}
