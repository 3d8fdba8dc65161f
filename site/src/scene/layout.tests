import ../rules/circuit { nearest }

fn distance(a: Point, b: Point) -> F64 { (a.x - b.x).hypot(a.y - b.y) }

fn distance_to_line(from: Point, desk: Desk) -> Int {
  gaps = List.filled_by(full_line + 1, position => distance(from, in_line(desk, position)))
  gaps.map(gap => gap.to_int_clamped(0, width)).min() else panic("a line has places")
}

// A player on a mat is at that window, even if the far end of the next line is as close.
test "between the mats, the line that the rules call nearest is the nearest in the picture" {
  (number, offset) = (each(0..5), each(2..stretch - counter_time))
  now = number * stretch + offset
  expect Desk.all.min_by(desk => distance_to_line(on_path(F64(now)), desk)) == nearest(now)
}

test "nobody sits in someone else's lap, even when every line is full" (first: u8) {
  seats = Desk.all.flat_map(
    desk => List.filled_by(full_line, i => seat(seat_number(desk, Int(first) + i)))
  )
  for i, one in seats { expect seats[..i].all(other => distance(one, other) > 30.0) }
}
