// Where things stand in the courtyard, in the picture's units.
import math { tau }
import ../rules/circuit { Desk, counter_time, lap, stretch }
import ../rules/visit { full_line }

pub const width = 1040
pub const height = 880

pub data Point { x: F64, y: F64 }

pub fn point(x: F64, y: F64) -> Point { Point { x, y } }
pub fn Point.pair(self) -> Text { "{@x.to_fixed(1)} {@y.to_fixed(1)}" }
pub fn Point.translation(self) -> Text { "translate({@pair()})" }

// The player's place on the path. It's an ellipse, with the third counter at its top.
pub fn on_path(ticks: F64) -> Point {
  angle = (ticks - F64(3 * stretch - counter_time / 2)) / F64(lap) * tau
  point(520.0 + 275.0 * angle.sin(), 518.0 - 218.0 * angle.cos())
}

// The part of the path that's walked between two times, as the `points` of a polyline.
pub fn path_between(from: Int, to: Int) -> Text {
  List.filled_by(to - from + 1, i => on_path(F64(from + i)).pair()).join(" ")
}

// A kiosk's base, and the curve that its line follows.
pub data Plot { kiosk: Point, front: Point, bend: Point, back: Point }

pub fn plot(desk: Desk) -> Plot {
  (kiosk, front, bend, back) = match desk {
    :photo => (point(125, 848), point(274, 786), point(450, 834), point(640, 806))
    :tax => (point(96, 362), point(170, 430), point(140, 560), point(226, 664))
    :health => (point(520, 186), point(506, 240), point(350, 232), point(240, 362))
    :records => (point(944, 362), point(848, 436), point(772, 280), point(622, 250))
    :notary => (point(915, 848), point(762, 786), point(818, 664), point(866, 514))
  }

  Plot { kiosk, front, bend, back }
}

pub fn Plot.curve(self) -> Text { "M {@front.pair()} Q {@bend.pair()} {@back.pair()}" }

// Position 0 is the front. The curve has room for a full line, and the player's shoe behind it.
pub fn in_line(desk: Desk, position: Int) -> Point {
  Plot { front, bend, back, .. } = plot(desk)
  along = F64(position) / F64(full_line)
  between(between(front, bend, along), between(bend, back, along), along)
}

fn between(from: Point, to: Point, share: F64) -> Point {
  point(from.x + (to.x - from.x) * share, from.y + (to.y - from.y) * share)
}

// Where a neighbor stands during their turn, clear of everything that's written on the kiosk.
pub fn beside_kiosk(desk: Desk) -> Point {
  base = plot(desk).kiosk
  point(if base.x > 600.0 { base.x - 98.0 } else { base.x + 98.0 }, base.y + 2.0)
}

// Where a shoe is tossed when its turn has passed.
pub fn aside(desk: Desk) -> Point {
  match desk {
    :photo => point(290, 858)
    :tax => point(66, 440)
    :health => point(372, 200)
    :records => point(964, 440)
    :notary => point(742, 858)
  }
}

const seats_in_row = [6, 9, 8, 7]

// Each window's neighbors share six seats, which are scattered through the shade. Those in a line
// have consecutive numbers, so no two want the same seat.
pub fn seat_number(desk: Desk, neighbor_number: Int) -> Int {
  (Int(desk) * full_line + neighbor_number % full_line) * 13 % seats_in_row.sum()
}

// Seats are numbered from the back row to the front.
pub fn seat(number: Int) -> Point {
  var column = number, row = 0
  while column >= seats_in_row[row] {
    column -= seats_in_row[row]
    row += 1
  }

  offset = F64(column) - F64(seats_in_row[row] - 1) / 2.0
  trunk_gap = if row > 0 { 0.0 } else if offset < 0.0 { -62.0 } else { 72.0 }
  wobble = F64(number * 7 % 5)
  point(
    516.0 + offset * 44.0 + trunk_gap + 2.0 * wobble,
    532.0 + 46.0 * F64(row) - offset * offset + wobble,
  )
}
