// Where things stand in the courtyard, in the picture's units.
import math { tau }
import ../rules/circuit { Desk, counter_time, lap, stretch }

pub const width = 1040
pub const height = 880

pub data Point { x: F64, y: F64 }

pub fn point(x: F64, y: F64) -> Point { Point { x, y } }
pub fn Point.pair(self) -> Text { "{@x.to_fixed(1)} {@y.to_fixed(1)}" }
pub fn Point.translation(self) -> Text { "translate({@pair()})" }

// The player's place on the path. It's an ellipse, with the third counter at its top.
pub fn on_path(ticks: F64) -> Point {
  angle = (ticks - F64(3 * stretch - counter_time / 2)) / F64(lap) * tau
  point(520.0 + 275.0 * angle.sin(), 518.0 - 218.0 * angle.cos())
}

// The part of the path that's walked between two times, as the `points` of a polyline.
pub fn path_between(from: Int, to: Int) -> Text {
  List.filled_by(to - from + 1, i => on_path(F64(from + i)).pair()).join(" ")
}

// A kiosk's base, and the curve that its line follows.
pub data Plot { kiosk: Point, front: Point, bend: Point, back: Point }

pub fn plot(desk: Desk) -> Plot {
  (kiosk, front, bend, back) = match desk {
    :photo => (point(125, 848), point(274, 786), point(420, 830), point(640, 806))
    :tax => (point(98, 378), point(168, 436), point(140, 560), point(226, 664))
    :health => (point(520, 186), point(468, 246), point(320, 250), point(236, 356))
    :records => (point(942, 378), point(858, 436), point(790, 262), point(622, 248))
    :notary => (point(915, 848), point(762, 786), point(796, 660), point(900, 530))
  }

  Plot { kiosk, front, bend, back }
}

pub fn Plot.curve(self) -> Text { "M {@front.pair()} Q {@bend.pair()} {@back.pair()}" }
