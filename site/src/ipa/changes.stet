// Compares sounds feature by feature.
import ./articulation { Consonant, Vowel }
import ./feature_values { described_value, described_values }
import ./features { Feature }
import ./glyphs { glyph }
import ./naming { labels, place_name, voicing_name }
import ./phone { Phone }
import ./transcription { Sound }

pub data Change { feature: Feature, from: Text, to: Text }

// A line in a list of changes. In a comparison it may be about something that isn't a feature.
pub data Difference { key label: Text, from: Text, to: Text }

pub fn Change.labeled(self) -> Difference {
  Difference { label: @feature.label, from: @from, to: @to }
}

// A feature can only change between sounds that both have it. A consonant has no height, for one.
pub fn changes_between(first: Sound, second: Sound) -> List<Change> {
  claim every change in result {
    value_of(first, change.feature) == change.from
      and value_of(second, change.feature) == change.to
      and change.from != change.to
  }

  claim every feature: Feature {
    if value_of(first, feature) is some(from)
        and value_of(second, feature) is some(to)
        and from != to {
      result.any(change => change.feature == feature)
    }
  }

  // Nothing is said to change between two sounds that are described alike.
  claim if first.phones == second.phones { result.is_empty() }

  Feature.all.filter_map(feature => change_in(feature, first, second))
}

pub fn change_in(feature: Feature, first: Sound, second: Sound) -> Change? {
  (from, to) = (try value_of(first, feature), try value_of(second, feature))
  if from == to { none } else { Change { feature, from, to } }
}

// A sound that moves, such as a diphthong, has a value such as "open to close".
pub fn value_of(sound: Sound, feature: Feature) -> Text? {
  spec described = described_values(sound.phones, feature)
  claim if result is some(value) {
    not described.is_empty() and value == described.join(" to ")
  } else {
    described.is_empty()
  }

  var values = List<Text>()
  for at, phone in sound.phones {
    invariant values == described_values(sound.phones[..at], feature)

    value = phone_value(phone, feature) else continue
    if values.last() != value { values.push(value) }
  }

  if values.is_empty() { none } else { values.join(" to ") }
}

fn phone_value(phone: Phone, feature: Feature) -> Text? {
  claim result == described_value(phone, feature)

  match feature {
    :voicing if phone.articulation is none => labels(phone, :voicing).first()
    :voicing => voicing_name(phone)
    :airstream if phone.articulation is none => labels(phone, :airstream).first()
    :nasality if phone.is_nasal() => "nasal"
    :nasality => if phone.articulation is none { none } else { "oral" }
    :release => listed(labels(phone, :release), "plain")
    :length => listed(labels(phone, :length), "normal")
    :tone => listed(labels(phone, :tone), "unmarked")
    :other => listed(
      labels(phone, :other) + phone.unknown.sorted().map(it => "unknown {glyph(it)}"),
      "none",
    )
    else => match try phone.articulation {
      :consonant(consonant) => consonant_value(consonant, phone, feature)
      :vowel(vowel) => vowel_value(vowel, phone, feature)
    }
  }
}

fn consonant_value(consonant: Consonant, phone: Phone, feature: Feature) -> Text? {
  match feature {
    :place => qualified(phone, :place, place_name(consonant))
    :manner => qualified(phone, :height, consonant.manner.label)
    :lips => lips(phone, if phone.has_rounded_lips() { "rounded" } else { "unrounded" })
    :airstream if phone.marks.has(:ejective) => "ejective"
    :airstream if consonant.manner == :implosive => "implosive"
    :airstream if consonant.manner is :click | :lateral_click => "click"
    :airstream => "lungs"
    else => none
  }
}

fn vowel_value(vowel: Vowel, phone: Phone, feature: Feature) -> Text? {
  match feature {
    :place => qualified(phone, :place, vowel.backness.label)
    :manner => "vowel"
    :height => qualified(phone, :height, vowel.height.label)
    :lips => listed([vowel.rounding.name] + labels(phone, :lips), "")
    :airstream => "lungs"
    else => none
  }
}

// A labialized consonant is simply rounded, so that its lips don't change on the way into [u].
fn lips(phone: Phone, rounding: Str) -> Text {
  degree =
    phone.marks.first_where(mark => mark is :more_rounded | :less_rounded) else return rounding
  "{rounding}, {degree.label}"
}

fn qualified(phone: Phone, feature: Feature, value: Str) -> Text {
  (labels(phone, feature) + ["{value}"]).join(" ")
}

fn listed(values: [Text], otherwise: Str) -> Text {
  if values.is_empty() { otherwise } else { values.join(", ") }
}
