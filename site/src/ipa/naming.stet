// Puts a sound into words.
import ./articulation { Consonant }
import ./containing { concatenation_contains, joined_list_contains }
import ./features { Feature }
import ./glyphs { code_point }
import ./marks { Mark }
import ./phone { Phone }

// What a phone's name says about a feature, term by term.
pub spec fn stated(phone: Phone, feature: Feature) -> [Text] {
  marked = labels(phone, feature)
  match (feature, phone.articulation) {
    (:voicing, some(:consonant(it))) if marked.is_empty() => [it.voicing.name]
    (:voicing, some(:vowel(it))) if marked.is_empty() and it.voicing == :voiceless => ["voiceless"]
    (:place, some(:consonant(it))) => marked + [place_name(it)]
    (:place, some(:vowel(it))) => marked + [it.backness.label]
    (:manner, some(:consonant(it))) => labels(phone, :height) + [it.manner.label]
    (:manner, some(:vowel(_))) => ["vowel"]
    (:height, some(:consonant(_))) => []
    (:height, some(:vowel(it))) => marked + [it.height.label]
    (:lips, some(:vowel(it))) => [it.rounding.name] + marked
    else => marked
  }
}

// Whether the name has the terms for each feature, and a term for each mark, known or not.
pub spec fn names_all_of(name: [u8], phone: Phone) -> Bool {
  (every feature: Feature {
    every term in stated(phone, feature) { name.contains(term) }
  })
    and (every mark in phone.marks { name.contains(mark.label) })
    and every symbol in phone.unknown { name.contains(unknown_term(symbol)) }
}

pub fn name_of(phones: [Phone]) -> Text {
  claim every phone in phones { names_all_of(result, phone) }

  names = phones.map(phone_name)
  if phones.size < 2 or phones.any(phone => phone.vowel() is none) {
    return names.join(", tied to ")
  }

  opening = if phones.size == 2 { "diphthong from " } else { "glide from " }
  opening + names.join(" to ")
}

fn phone_name(phone: Phone) -> Text {
  claim names_all_of(result, phone)

  (terms, extras) = (terms_of(phone), extras_of(phone))
  name = terms.join(" ")
  prove every term in terms { name.contains(term) } by { joined_list_contains(terms, " ", term) }
  if extras.is_empty() { return name }
  ending = extras.join(" and ")
  prove every term in terms + extras { (name + ", with " + ending).contains(term) } by {
    joined_list_contains(extras, " and ", term)
    concatenation_contains(name, ", with ", term)
    concatenation_contains(name + ", with ", ending, term)
  }

  name + ", with " + ending
}

// The terms of a name, in order, but for those that come after "with".
fn terms_of(phone: Phone) -> List<Text> {
  claim every mark in phone.marks { mark.feature == :tone or result.has(mark.label) }
  claim every feature: Feature {
    feature == :tone or every term in stated(phone, feature) { result.has(term) }
  }

  // It says nothing more.
  claim every term in result {
    (any feature: Feature { stated(phone, feature).has(term) })
      or (phone.articulation is none and term == "unknown letter {phone.letter}")
  }

  adjectives = phone.marks.filter(mark => mark.feature is not :voicing | :airstream | :tone)
  prove every mark: Mark { mark.feature != :manner }
  prove every mark in adjectives { labels(phone, mark.feature).has(mark.label) }
  prove every mark in adjectives {
    stated(phone, mark.feature).has(mark.label) or stated(phone, :manner).has(mark.label)
  }

  prove every term in core_terms(phone) {
    stated(phone, :airstream).has(term)
      or stated(phone, :place).has(term)
      or stated(phone, :manner).has(term)
      or stated(phone, :height).has(term)
      or stated(phone, :lips).has(term)
      or (phone.articulation is none and term == "unknown letter {phone.letter}")
  }

  adjectives.map(mark => "{mark.label}") + voicing_terms(phone) + core_terms(phone)
}

fn extras_of(phone: Phone) -> List<Text> {
  claim every mark in phone.marks { mark.feature != :tone or result.has(mark.label) }
  claim every symbol in phone.unknown { result.has(unknown_term(symbol)) }
  claim every term in result {
    stated(phone, :tone).has(term) or phone.unknown.any(symbol => term == unknown_term(symbol))
  }

  // Unicode reorders marks when a lookalike between them is mended, so these go by code point.
  labels(phone, :tone) + phone.unknown.sorted().map(unknown_term)
}

pub fn unknown_term(symbol: Char) -> Text { "unknown mark {code_point(symbol)}" }

// A vowel is taken to be voiced, so its name doesn't say that.
fn voicing_terms(phone: Phone) -> List<Text> {
  claim result == stated(phone, :voicing)

  marked = labels(phone, :voicing)
  match phone.articulation {
    _ if not marked.is_empty() => marked
    some(:consonant(consonant)) => [consonant.voicing.name]
    some(:vowel(vowel)) if vowel.voicing == :voiceless => ["voiceless"]
    else => []
  }
}

fn core_terms(phone: Phone) -> List<Text> {
  airstream = labels(phone, :airstream)
  match phone.articulation {
    some(:consonant(consonant)) =>
      [place_name(consonant)] + airstream + ["{consonant.manner.label}"]
    some(:vowel(vowel)) =>
      airstream + [vowel.height.label, vowel.backness.label, vowel.rounding.name, "vowel"]
    none => airstream + ["unknown letter {phone.letter}"]
  }
}

pub fn labels(phone: Phone, feature: Feature) -> List<Text> {
  claim every mark in phone.marks { mark.feature != feature or result.has(mark.label) }
  claim every label in result {
    phone.marks.any(mark => mark.feature == feature and mark.label == label)
  }

  phone.marks.filter(mark => mark.feature == feature).map(mark => "{mark.label}")
}

pub fn voicing_name(phone: Phone) -> Text {
  if phone.marks.first_where(mark => mark.feature == :voicing) is some(mark) { return mark.label }
  phone.articulation?.voicing().name else "unknown"
}

pub fn place_name(consonant: Consonant) -> Text {
  second = consonant.second_place else return consonant.place.label
  first = if consonant.place == :bilabial { "labial" } else { consonant.place.label }
  "{first}-{second.label}"
}
