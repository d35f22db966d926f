// How the tongue, lips and jaw are set for a sound, in a side view of a head that faces left.
import ../ipa/articulation { Consonant, Manner, Place, Vowel }
import ../ipa/phone { Phone }
import ./vowel_space { Point, span, spot_of }

pub data Pose {
  // The outline runs from under the tip, over the top, to the root.
  tongue: List<Point>,
  lower_lip: Point,
  jaw_drop: F64 = 0.0,
  is_rounded: Bool,
  is_nasal: Bool,
  is_voiced: Bool,
  // Where a consonant's airway is at its narrowest.
  narrowings: List<Point> = [],
}

// Returns none for a letter that isn't known.
pub fn pose_of(phone: Phone) -> Pose? {
  articulation = try phone.articulation
  at_rest = Pose {
    tongue: outline(resting),
    lower_lip: Point { x: 44.0, y: 172.0 },
    is_rounded: phone.has_rounded_lips(),
    is_nasal: phone.is_nasal(),
    is_voiced: articulation.voicing() == :voiced,
  }

  match articulation {
    :consonant(consonant) => consonant_pose(consonant, at_rest)
    :vowel(vowel) => vowel_pose(vowel, phone, at_rest)
  }
}

fn consonant_pose(consonant: Consonant, at_rest: Pose) -> Pose {
  var pose = Pose { ..at_rest, narrowings: consonant.places().map(narrowing) }
  for place in consonant.places() + rear_closure(consonant.manner) {
    // Each place pulls the tongue from rest, so that two places can both have their way.
    target = blend(outline(contact(place)), at_rest.tongue, openness(consonant.manner))
    for i, rest in at_rest.tongue {
      if taxicab_distance(target[i], rest) > taxicab_distance(pose.tongue[i], rest) {
        pose.tongue[i] = target[i]
      }
    }

    if lip_contact(place) is some(lip) {
      pose.lower_lip = between(lip, at_rest.lower_lip, openness(consonant.manner) * 1.6)
    }
  }

  pose
}

// A click traps its pocket of air between the front closure and a second one at the soft palate.
fn rear_closure(manner: Manner) -> List<Place> {
  if manner is :click | :lateral_click { [:velar] } else { [] }
}

fn vowel_pose(vowel: Vowel, phone: Phone, at_rest: Pose) -> Pose {
  spot = spot_of(vowel, phone.marks)
  (down, back) = (F64(spot.down) / F64(span), F64(spot.back) / F64(span))
  close = blend(outline(close_front), outline(close_back), back)
  open = blend(outline(open_front), outline(open_back), back)
  jaw_drop = 14.0 * down
  lower_lip = Point { x: 44.0, y: jaw_drop + (if at_rest.is_rounded { 165.0 } else { 171.0 }) }
  Pose { ..at_rest, tongue: blend(close, open, down), lower_lip, jaw_drop }
}

// How far the tongue or lip stays from touching, as a share of the way back to rest.
table openness(manner: Manner) -> F64 {
  :fricative   => 0.16
  :approximant => 0.34
  else         => 0.0
}

type Shape = [(Int, Int); 7]

const resting: Shape = [
  (84, 188), (78, 174), (98, 162), (132, 150), (172, 148), (204, 172), (214, 216),
]

const close_front: Shape = [
  (84, 188), (78, 172), (98, 144), (134, 117), (172, 122), (196, 162), (202, 216),
]

const close_back: Shape = [
  (90, 192), (88, 178), (110, 164), (148, 136), (188, 124), (212, 156), (214, 214),
]

const open_front: Shape = [
  (86, 202), (80, 189), (100, 178), (134, 170), (174, 170), (206, 188), (220, 222),
]

const open_back: Shape = [
  (92, 204), (88, 192), (110, 184), (146, 176), (188, 166), (222, 182), (234, 220),
]

table contact(place: Place) -> Shape {
  :linguolabial                         => [(70, 175), (48, 161), (80, 162), (128, 152), (170, 150), (200, 174), (210, 216)]
  :dental                               => [(80, 178), (67, 161), (86, 150), (128, 148), (172, 150), (202, 174), (212, 216)]
  :alveolar                             => [(86, 168), (80, 138), (99, 139), (132, 147), (172, 149), (204, 172), (214, 216)]
  :postalveolar                         => [(92, 170), (86, 142), (103, 120), (134, 127), (172, 141), (203, 170), (212, 216)]
  :retroflex                            => [(99, 138), (110, 114), (127, 126), (146, 152), (176, 152), (206, 174), (216, 216)]
  :alveolopalatal                       => [(84, 184), (81, 160), (99, 124), (132, 111), (171, 126), (198, 164), (206, 216)]
  :palatal                              => [(84, 188), (78, 172), (98, 138), (135, 106), (174, 114), (199, 160), (204, 216)]
  :velar                                => [(86, 190), (83, 177), (105, 163), (146, 130), (192, 112), (215, 150), (216, 213)]
  :uvular                               => [(90, 192), (87, 179), (110, 169), (156, 146), (202, 130), (226, 153), (222, 213)]
  :pharyngeal                           => [(88, 192), (85, 179), (106, 170), (142, 161), (186, 162), (228, 183), (245, 214)]
  :epiglottal                           => [(88, 192), (85, 179), (106, 170), (142, 161), (184, 162), (220, 190), (242, 236)]
  :bilabial or :labiodental or :glottal => resting
}

table lip_contact(place: Place) -> Point? {
  :bilabial    => point(44, 155)
  :labiodental => point(60, 160)
  else         => none
}

table narrowing(place: Place) -> Point {
  :bilabial       => point(42, 157)
  :labiodental    => point(62, 160)
  :linguolabial   => point(48, 158)
  :dental         => point(68, 156)
  :alveolar       => point(83, 135)
  :postalveolar   => point(101, 120)
  :retroflex      => point(112, 113)
  :alveolopalatal => point(114, 113)
  :palatal        => point(142, 106)
  :velar          => point(194, 114)
  :uvular         => point(224, 147)
  :pharyngeal     => point(244, 212)
  :epiglottal     => point(241, 238)
  :glottal        => point(224, 292)
}

fn point(x: Int, y: Int) -> Point { Point { x: F64(x), y: F64(y) } }
fn outline(shape: Shape) -> List<Point> { shape.map(((x, y)) => point(x, y)) }
fn taxicab_distance(a: Point, b: Point) -> F64 { (a.x - b.x).abs() + (a.y - b.y).abs() }

fn between(a: Point, b: Point, share: F64) -> Point {
  Point { x: a.x + (b.x - a.x) * share, y: a.y + (b.y - a.y) * share }
}

fn blend(a: [Point], b: [Point], share: F64) -> List<Point> {
  List.filled_by(a.size, i => between(a[i], b[i], share))
}
