// Shows that a press is ignored during a call only when it would throw a stamp away. The game never
// runs this file, which judges `:keep_walking` by what happens next and not by how it's worked out.
part of visit

// Walks on without a press while the nearest clerk is calling, and says if that earns their stamp.
pub fn walking_on_earns_stamp(start: Visit) -> Bool {
  claim result == (not start.is_over() and start.move() == :keep_walking)

  desk = nearest(start.now)
  var visit = copy start
  while is_called_nearby(visit, desk) {
    invariant is_stamp_assured(visit, desk) == is_stamp_assured(start, desk)

    spec before = visit
    visit.tick()
    prove if not is_at_counter(desk, before.now) {
      is_stamp_assured(visit, desk) == is_stamp_assured(before, desk)
    } by {
      step_keeps_prospects(before, visit, desk)
    }
  }

  visit.has_stamp(desk) and not start.has_stamp(desk)
}

fn is_called_nearby(visit: Visit, desk: Desk) -> Bool {
  not visit.is_over() and nearest(visit.now) == desk and visit.line(desk).called() is not none
}

spec fn is_stamp_assured(visit: Visit, desk: Desk) -> Bool {
  if visit.has_stamp(desk) { return true }
  is_called_nearby(visit, desk) and call_lasts_until_mat(visit, desk) and has_needs(visit, desk)
}

// Short of the mat, a tick takes one from both the walk and the turn.
proof fn step_keeps_prospects(before: Visit, after: Visit, desk: Desk) {
  require is_called_nearby(before, desk) and not is_at_counter(desk, before.now)
  require after.now == before.now + 1 and identical(after.office, before.office)
  require every other: Desk { after.has_stamp(other) == before.has_stamp(other) }
  require is_served_once(before, after, desk, false)

  claim is_stamp_assured(after, desk) == is_stamp_assured(before, desk)

  // If this turn ends, the next one isn't the other shoe's.
  places = before.line(desk).places
  prove every foot: Foot { places[1..].count(place => place.holder == :shoe(foot)) == 0 }
  prove if places.size > 1 { places[1..][0].holder is :neighbor(_) }
  prove has_needs(after, desk) == has_needs(before, desk)
  prove nearest(after.now) == desk
  prove after.now.floor_mod(stretch) == before.now.floor_mod(stretch) + 1
}
