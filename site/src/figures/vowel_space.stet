// Where a vowel lies in the mouth, and on the chart's four-sided figure.
import ../ipa/articulation { Backness, Height, Vowel }
import ../ipa/marks { Mark }

// `down` runs from 0 for a close vowel to 120 for an open one, and `back` likewise from the front.
pub data Spot { down: Int, back: Int }

pub const span = 120
const middle = 60

// A mark moves a vowel by less than the step to the next letter, which is 20 or more.
const nudge = 14

pub fn plain_spot(height: Height, backness: Backness) -> Spot {
  Spot { down: Int(height) * 20, back: Int(backness) * 30 }
}

pub fn spot_of(vowel: Vowel, marks: [Mark]) -> Spot {
  // However its marks pile up, a vowel stays on the drawing.
  claim -nudge <= result.down <= span + nudge and -nudge <= result.back <= span + nudge

  var spot = plain_spot(vowel.height, vowel.backness)
  if marks.has(:mid_centralized) { spot.down = toward_middle(spot.down) }
  if marks.has(:mid_centralized) or marks.has(:centralized) { spot.back = toward_middle(spot.back) }
  if marks.has(:raised) { spot.down -= nudge }
  if marks.has(:lowered) { spot.down += nudge }
  if marks.has(:advanced) { spot.back -= nudge }
  if marks.has(:retracted) { spot.back += nudge }
  spot
}

fn toward_middle(value: Int) -> Int { value + (middle - value) / 3 }

pub data Point { x: F64, y: F64 }

// The front edge slopes, since the tongue has less room to move as the jaw opens.
pub fn Spot.on_chart(self) -> Point {
  (down, back) = (F64(@down) / F64(span), F64(@back) / F64(span))
  front_edge = 110.0 + 165.0 * down
  Point { x: front_edge + (450.0 - front_edge) * back, y: 70.0 + 240.0 * down }
}

// As on the IPA's chart, an unrounded vowel is left of its dot and a rounded one is right of it.
// The letters ə and ɐ have no partner, and sit on the spot itself.
pub fn letter_point(vowel: Vowel, marks: [Mark]) -> Point {
  point = spot_of(vowel, marks).on_chart()
  is_alone = vowel.backness == :central and vowel.height is :mid | :near_open
  side = if is_alone { 0.0 } else if vowel.rounding == :rounded { 21.0 } else { -21.0 }
  Point { ..point, x: point.x + side }
}
