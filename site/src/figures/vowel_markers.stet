// Finds room on the vowel chart for the chosen sound's vowels.
import ../ipa/phone { Phone }
import ./vowel_space { Point, letter_point }

pub data Disc { center: Point, radius: F64 }

// `way` has a length of 1.
pub data Arrow { middle: Point, way: Point }

// `home` is where its letter is. It has an arrow if its marks would move it, but there's no room.
pub data Marker { home: Point, disc: Disc, arrow: Arrow? = none }

const half_arrow = 12.0
const barb = 5.0
const enough_room = 2.0

// The room between a disc and the middle of its arrow.
const arrow_gap = 7.0

// A vowel goes where its marks put it, unless it would there cover another letter or marker.
pub fn place_markers(phones: [Phone], radius: F64, letters: [Disc]) -> List<Marker> {
  moves = phones.filter_map(phone => {
    vowel = try phone.vowel()
    (letter_point(vowel, []), letter_point(vowel, phone.marks))
  })

  var markers = moves.map(((home, _)) => Marker { home, disc: Disc { center: home, radius } })
  for i, (home, wanted) in moves {
    if wanted == home { continue }
    others = letters.filter(disc => disc.center != home)
      + (markers[..i] + markers[i + 1..]).map(marker => marker.disc)
    if room_at(wanted, others) >= radius {
      markers[i].disc.center = wanted
    } else {
      markers[i].arrow = arrow_beside(markers[i].disc, wanted, others)
    }
  }

  markers
}

// The arrow takes the first place with enough room, beside the disc or else ahead of it.
fn arrow_beside(disc: Disc, wanted: Point, others: [Disc]) -> Arrow {
  (from, length) = (disc.center, distance(disc.center, wanted))
  way = Point { x: (wanted.x - from.x) / length, y: (wanted.y - from.y) / length }
  through = Arrow { middle: from, way }
  (front, side) = (disc.radius + half_arrow + 1.0, disc.radius + arrow_gap)
  places = [(0.0, -side), (0.0, side), (front, 0.0), (front, -disc.radius), (front, disc.radius)]
  arrows = places.map(((ahead, aside)) => Arrow { middle: through.at(ahead, aside), way })
  arrows.sorted_by(arrow => -min(arrow.room(others), enough_room))[0]
}

fn Arrow.at(self, ahead: F64, aside: F64) -> Point {
  Point {
    x: @middle.x + ahead * @way.x - aside * @way.y,
    y: @middle.y + ahead * @way.y + aside * @way.x,
  }
}

// One stroke through these points draws it, beginning with its tail and its tip.
pub fn Arrow.points(self) -> List<Point> {
  tip = @at(half_arrow, 0.0)
  [@at(-half_arrow, 0.0), tip, @at(half_arrow - barb, -barb), tip, @at(half_arrow - barb, barb)]
}

fn Arrow.room(self, discs: [Disc]) -> F64 {
  var room = room_at(@middle, discs)
  for point in @points() { room = min(room, room_at(point, discs)) }
  room
}

// How far it is to the edge of the nearest disc.
fn room_at(point: Point, discs: [Disc]) -> F64 {
  discs.map(disc => distance(point, disc.center) - disc.radius).min()
    else panic("the chart has other letters")
}

fn distance(a: Point, b: Point) -> F64 {
  ((a.x - b.x) * (a.x - b.x) + (a.y - b.y) * (a.y - b.y)).sqrt()
}
