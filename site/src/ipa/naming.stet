// Puts a sound into words.
import ./articulation { Consonant }
import ./glyphs { code_point }
import ./phone { Phone }

pub fn name_of(phones: [Phone]) -> Text {
  names = phones.map(phone_name)
  if phones.size < 2 or phones.any(phone => phone.vowel() is none) {
    return names.join(", tied to ")
  }

  kind = if phones.size == 2 { "diphthong" } else { "glide" }
  "{kind} from {names.join(" to ")}"
}

fn phone_name(phone: Phone) -> Text {
  adjectives = phone.marks.filter(mark => mark.feature is not :voicing | :airstream | :tone)
  tones = phone.marks.filter(mark => mark.feature == :tone).map(mark => "{mark.label}")
  extras = tones + phone.unknown.map(symbol => "unknown mark {code_point(symbol)}")
  name = (adjectives.map(mark => "{mark.label}") + [core_name(phone)]).join(" ")
  if extras.is_empty() { name } else { "{name}, with {extras.join(" and ")}" }
}

fn core_name(phone: Phone) -> Text {
  voicing = voicing_name(phone)
  match phone.articulation {
    some(:consonant(consonant)) => {
      ejective = if phone.marks.has(:ejective) { "ejective " } else { "" }
      "{voicing} {place_name(consonant)} {ejective}{consonant.manner.label}"
    }
    some(:vowel(vowel)) => {
      name = "{vowel.height.label} {vowel.backness.label} {vowel.rounding.name} vowel"
      if voicing == "voiced" { name } else { "{voicing} {name}" }
    }
    none => "unknown letter {phone.letter}"
  }
}

pub fn voicing_name(phone: Phone) -> Text {
  if phone.marks.first_where(mark => mark.feature == :voicing) is some(mark) { return mark.label }
  phone.articulation?.voicing().name else "unknown"
}

pub fn place_name(consonant: Consonant) -> Text {
  second = consonant.second_place else return consonant.place.label
  first = if consonant.place == :bilabial { "labial" } else { consonant.place.label }
  "{first}-{second.label}"
}
