// The SVG paths of the head. A path keeps the same commands in every pose, so that the browser can
// slide from one pose to the next.
import ./pose { Pose }
import ./vowel_space { Point }

pub const skull =
  "M68 -4 C66 14 62 26 56 36 C46 54 30 72 20 84 C15 92 22 98 33 96 C52 80 70 50 112 46 "
    + "C170 40 236 60 246 108 C250 160 248 230 244 324 L304 324 L304 -4 Z"

pub const upper_teeth = "M62 133 L75 136 C73 146 70 154 67 161 C63 156 61 146 62 133 Z"
pub const epiglottis = "M204 262 C210 250 218 240 228 232 C228 244 220 258 208 270 Z"

pub const nasal_airway =
  "M226 270 C240 220 238 160 234 126 C228 70 150 62 110 67 C76 72 56 86 26 114"

fn pout(pose: Pose) -> F64 {
  if pose.is_rounded { 10.0 } else { 0.0 }
}

pub fn palate(pose: Pose) -> Text {
  lip = 34.0 - pout(pose)
  "M44 106 C70 86 120 84 178 92 L180 107 C150 101 120 103 104 116 C96 124 90 132 78 135 L62 136 "
    + "C60 148 {lip + 22.0} 156 {lip + 10.0} 156 C{lip} 156 {lip - 3.0} 148 {lip + 1.0} 140 C42 130 46 118 44 106 Z"
}

// The soft palate either seals off the nose, or hangs down and lets air into it.
pub fn soft_palate(pose: Pose) -> Str {
  if pose.is_nasal {
    "M176 92 C196 94 212 104 220 120 C224 130 226 142 224 156 C222 164 214 162 214 154 C212 130 200 112 176 106.5"
  } else {
    "M176 92 C200 94 225 92 246 104 C246 120 238 130 234 146 C232 154 224 152 224 144 C222 124 204 111 176 106.5"
  }
}

pub fn jaw(pose: Pose) -> Text {
  (x, y, drop) = (pose.lower_lip.x - pout(pose), pose.lower_lip.y, pose.jaw_drop)
  "M64 {196.0 + drop} C64 {y + 10.0} {x + 12.0} {y} {x} {y} C{x - 12.0} {y} {x - 12.0} {y + 14.0} {x - 4.0} {y + 20.0} "
    + "C54 {204.0 + drop} 50 {212.0 + drop} 47 {226.0 + drop} C42 {254.0 + drop} 70 {264.0 + drop} 104 {264.0 + drop} "
    + "C140 {266.0 + drop} 158 290 160 324 L204 324 L204 250 L84 {198.0 + drop} Z"
}

pub fn lower_teeth(pose: Pose) -> Text {
  (top, bottom) = (172.0 + pose.jaw_drop, 197.0 + pose.jaw_drop)
  "M66 {bottom} Q66 {top + 8.0} 71 {top} Q76 {top + 10.0} 79 {bottom} Z"
}

pub fn tongue(pose: Pose) -> Text {
  floor = Point { x: 92.0, y: 208.0 + pose.jaw_drop }
  curve = smooth([floor][..] + pose.tongue + [Point { x: 204.0, y: 258.0 }])
  "{curve} C170 256 104 {248.0 + pose.jaw_drop} {floor.x} {floor.y} Z"
}

// A Catmull-Rom curve, which passes through every point.
fn smooth(points: [Point]) -> Text {
  var path = "M{pair(points[0])}"
  for i in 1..points.size {
    (before, from) = (points[max(i - 2, 0)], points[i - 1])
    (to, after) = (points[i], points[min(i + 1, points.size - 1)])
    path.add(" C{pair(handle(from, before, to))} {pair(handle(to, after, from))} {pair(to)}")
  }

  path
}

fn handle(point: Point, behind: Point, ahead: Point) -> Point {
  Point { x: point.x + (ahead.x - behind.x) / 6.0, y: point.y + (ahead.y - behind.y) / 6.0 }
}

fn pair(point: Point) -> Text { "{point.x.to_fixed(1)} {point.y.to_fixed(1)}" }
