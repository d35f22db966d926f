// The diacritics and modifier letters, and what each one does to its symbol.
import ./features { Feature }

// A sound's name lists its marks in this order. A mark with two spellings can go below the letter,
// or else above or beside one that has a tail.
pub table Mark      | spellings: Str   | label: Str                    | feature: Feature {
  long              | "ː"              | "long"                        | :length
  overlong          | ""               | "overlong"                    | :length
  half_long         | "ˑ"              | "half-long"                   | :length
  extra_short       | "\u{306}"        | "extra-short"                 | :length
  syllabic          | "\u{329}\u{30D}" | "syllabic"                    | :other
  non_syllabic      | "\u{32F}\u{311}" | "non-syllabic"                | :other
  prenasalized      | "ᵐᶬⁿᶯᶮᵑᶰ"        | "prenasalized"                | :release
  preaspirated      | "ʰ"              | "preaspirated"                | :release
  preglottalized    | "ˀ"              | "preglottalized"              | :release
  aspirated         | "ʰ"              | "aspirated"                   | :release
  breathy_aspirated | "ʱ"              | "breathy-aspirated"           | :release
  unaspirated       | "˭"              | "unaspirated"                 | :release
  unreleased        | "\u{31A}"        | "unreleased"                  | :release
  nasal_release     | "ⁿᵐᶬᶯᶮᵑᶰ"        | "nasally released"            | :release
  lateral_release   | "ˡ"              | "laterally released"          | :release
  schwa_release     | "ᵊ"              | "schwa-released"              | :release
  dental_release    | "ᶿ"              | "θ-released"                  | :release
  velar_release     | "ˣ"              | "x-released"                  | :release
  nasalized         | "\u{303}"        | "nasalized"                   | :nasality
  rhotic            | "˞"              | "r-colored"                   | :other
  glottalized       | "ˀ"              | "glottalized"                 | :other
  labialized        | "ʷ"              | "labialized"                  | :lips
  more_rounded      | "\u{339}\u{357}" | "more rounded"                | :lips
  less_rounded      | "\u{31C}\u{351}" | "less rounded"                | :lips
  palatalized       | "ʲ"              | "palatalized"                 | :other
  velarized         | "ˠ"              | "velarized"                   | :other
  pharyngealized    | "ˤˁ"             | "pharyngealized"              | :other
  dark              | "\u{334}"        | "velarized or pharyngealized" | :other
  advanced_root     | "\u{318}"        | "root-advanced"               | :other
  retracted_root    | "\u{319}"        | "root-retracted"              | :other
  raised            | "\u{31D}˔"       | "raised"                      | :height
  lowered           | "\u{31E}˕"       | "lowered"                     | :height
  advanced          | "\u{31F}˖"       | "advanced"                    | :place
  retracted         | "\u{320}˗"       | "retracted"                   | :place
  centralized       | "\u{308}"        | "centralized"                 | :place
  mid_centralized   | "\u{33D}"        | "mid-centralized"             | :place
  apical            | "\u{33A}"        | "apical"                      | :place
  laminal           | "\u{33B}"        | "laminal"                     | :place
  dental            | "\u{32A}\u{346}" | "dental"                      | :place
  linguolabial      | "\u{33C}"        | "linguolabial"                | :place
  voiceless         | "\u{325}\u{30A}" | "voiceless"                   | :voicing
  voiced            | "\u{32C}"        | "voiced"                      | :voicing
  breathy           | "\u{324}"        | "breathy-voiced"              | :voicing
  creaky            | "\u{330}"        | "creaky-voiced"               | :voicing
  ejective          | "ʼ"              | "ejective"                    | :airstream
  extra_high_tone   | "\u{30B}"        | "extra-high tone"             | :tone
  high_tone         | "\u{301}"        | "high tone"                   | :tone
  mid_tone          | "\u{304}"        | "mid tone"                    | :tone
  low_tone          | "\u{300}"        | "low tone"                    | :tone
  extra_low_tone    | "\u{30F}"        | "extra-low tone"              | :tone
  rising_tone       | "\u{30C}"        | "rising tone"                 | :tone
  falling_tone      | "\u{302}"        | "falling tone"                | :tone
  high_rising_tone  | "\u{1DC4}"       | "high-rising tone"            | :tone
  low_rising_tone   | "\u{1DC5}"       | "low-rising tone"             | :tone
  peaking_tone      | "\u{1DC8}"       | "rising-falling tone"         | :tone
}

pub table effect(mark: Mark) -> Str {
  :long              => "Hold the sound for longer."
  :overlong          => "A second length sign holds the sound for longer still."
  :half_long         => "Hold the sound a little longer."
  :extra_short       => "Cut the sound very short."
  :syllabic          => "The sound carries a syllable by itself, like the n of “button”."
  :non_syllabic      => "The sound glides by, and carries no syllable of its own."
  :prenasalized      => "A brief hum through the nose leads into the consonant."
  :preaspirated      => "A puff of breath comes before the consonant."
  :preglottalized    => "The vocal folds shut just before the sound."
  :aspirated         => "A puff of breath follows the release."
  :breathy_aspirated => "A voiced sigh follows the release."
  :unaspirated       => "No puff of breath follows the release."
  :unreleased        => "The closure is made, but isn’t heard to open."
  :nasal_release     => "The air is let out through the nose."
  :lateral_release   => "The air is let out past the sides of the tongue."
  :schwa_release     => "The release passes through a very short [ə]."
  :dental_release    => "The release passes through a brief [θ]."
  :velar_release     => "The release passes through a brief [x]."
  :nasalized         => "The soft palate drops, so that air also leaves through the nose."
  :rhotic            => "The tongue bunches or curls, as in American “bird”."
  :glottalized       => "The vocal folds tighten or shut during the sound."
  :labialized        => "The lips round during the sound, as for [w]."
  :more_rounded      => "The lips are rounder than the letter says."
  :less_rounded      => "The lips are less round than the letter says."
  :palatalized       => "The tongue also rises toward the hard palate, as for [j]."
  :velarized         => "The back of the tongue also rises toward the soft palate."
  :pharyngealized    => "The root of the tongue also narrows the throat."
  :dark              => "The tongue also pulls back, as in the dark l of “full”."
  :advanced_root     => "The root of the tongue moves forward, and widens the throat."
  :retracted_root    => "The root of the tongue moves back, and narrows the throat."
  :raised            => "The gap is narrower than the letter says."
  :lowered           => "The gap is wider than the letter says."
  :advanced          => "The sound is made a little further forward."
  :retracted         => "The sound is made a little further back."
  :centralized       => "The tongue moves toward the center of the mouth."
  :mid_centralized   => "The tongue moves toward where it is for [ə]."
  :apical            => "The very tip of the tongue makes the contact."
  :laminal           => "The blade of the tongue, just behind its tip, makes the contact."
  :dental            => "The contact moves to the upper teeth."
  :linguolabial      => "The tongue reaches out to the upper lip."
  :voiceless         => "The vocal folds stop vibrating."
  :voiced            => "The vocal folds vibrate."
  :breathy           => "The vocal folds vibrate loosely, and leak breath."
  :creaky            => "The vocal folds vibrate slowly and tightly."
  :ejective          => "The shut larynx pushes the air out, in place of the lungs."
  :extra_high_tone   => "The pitch is at the top of the speaker’s range."
  :high_tone         => "The pitch is high and level."
  :mid_tone          => "The pitch is level, in the middle of the speaker’s range."
  :low_tone          => "The pitch is low and level."
  :extra_low_tone    => "The pitch is at the bottom of the speaker’s range."
  :rising_tone       => "The pitch goes up."
  :falling_tone      => "The pitch goes down."
  :high_rising_tone  => "The pitch goes up, from mid to high."
  :low_rising_tone   => "The pitch goes up, from low to mid."
  :peaking_tone      => "The pitch goes up, and then down."
}

pub fn Mark.goes_before(self) -> Bool { self is :prenasalized | :preaspirated | :preglottalized }

fn by_spelling(goes_before: Bool) -> Map<Char, Mark> {
  var found = Map<Char, Mark>()
  for mark in Mark.all {
    if mark.goes_before() != goes_before { continue }
    for symbol in mark.spellings.chars { found[symbol] = mark }
  }

  found
}

const prefixes = by_spelling(true)
const suffixes = by_spelling(false)

// A raised letter means one thing before its symbol and another after it, as in [ⁿd] and [dⁿ].
pub fn mark_before(symbol: Char) -> Mark? { prefixes.get(symbol) }
pub fn mark_after(symbol: Char) -> Mark? { suffixes.get(symbol) }

// A tie bar can go above its letters or below them.
pub fn is_tie(symbol: Char) -> Bool { symbol is '\u{361}' | '\u{35C}' }
