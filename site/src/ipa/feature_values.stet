// The value that each feature has to have, going by a sound's description. Only claims use this.
import ./articulation { Consonant }
import ./features { Feature }
import ./glyphs { glyph }
import ./naming { stated }
import ./phone { Phone }

// The values that a sound passes through, with none twice in a row.
pub spec fn described_values(phones: [Phone], feature: Feature) -> [[u8]] {
  last = phones.last() else return []
  earlier = described_values(phones[..phones.size - 1], feature)
  value = described_value(last, feature) else return earlier
  if earlier.last() == value { earlier } else { earlier + [value] }
}

// A value is made of the terms that the name has for the feature, or is the usual one if it has
// none.
pub spec fn described_value(phone: Phone, feature: Feature) -> [u8]? {
  terms = stated(phone, feature)
  match (feature, phone.articulation) {
    (:release, _) => listed_or(terms, "plain")
    (:length, _) => listed_or(terms, "normal")
    (:tone, _) => listed_or(terms, "unmarked")
    (:other, _) =>
      listed_or(terms + phone.unknown.sorted().map(it => "unknown {glyph(it)}"), "none")
    (:nasality, _) if phone.marks.has(:nasalized) => "nasal"
    (:voicing | :airstream, none) => terms.first()
    (_, none) | (:height, some(:consonant(_))) => none
    (:voicing, _) => terms.first() else "voiced"
    (:place | :manner | :height, _) => terms.join(" ")
    (:lips, some(:vowel(_))) => terms.join(", ")

    // The rest follow from a name, without being in it.
    (:lips, _) => consonant_lips(phone)
    (:nasality, some(:consonant(it))) if it.manner == :nasal => "nasal"
    (:nasality, _) => "oral"
    (:airstream, some(:consonant(it))) => consonant_airstream(phone, it)
    (:airstream, _) => "lungs"
  }
}

spec fn listed_or(terms: [Text], usual: Str) -> [u8] {
  if terms.is_empty() { usual } else { terms.join(", ") }
}

spec fn consonant_lips(phone: Phone) -> [u8] {
  is_rounded = phone.marks.has(:labialized) or phone.letter is 'w' | 'ʍ' | 'ɥ'
  rounding = if is_rounded { "rounded" } else { "unrounded" }
  match phone.marks.first_where(mark => mark is :more_rounded | :less_rounded) {
    some(degree) => rounding + ", " + degree.label
    none => rounding
  }
}

spec fn consonant_airstream(phone: Phone, consonant: Consonant) -> [u8] {
  match consonant.manner {
    _ if phone.marks.has(:ejective) => "ejective"
    :implosive => "implosive"
    :click | :lateral_click => "click"
    else => "lungs"
  }
}
