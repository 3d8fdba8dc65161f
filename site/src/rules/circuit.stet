// The stroll. A lap takes an hour, and goes along each line in turn, from its back to its counter.
import ./clock { hour, minute }

// The five windows, in the order that they're passed. The code calls them desks, because `Window`
// is the browser's.
pub table Desk | title: Str {
  photo        | "Photo"
  tax          | "Tax"
  health       | "Health"
  records      | "Records"
  notary       | "Notary"
}

pub const lap = hour

// The time spent beside each line. The last part of it is spent in front of the counter.
pub const stretch = lap / 5
pub const counter_time = 4 * minute

// The claims about a visit call the next two functions, so these are tied to the clock's face.
spec fn minute_hand(now: Int) -> Int { now.floor_mod(60 * minute) / minute }

pub fn nearest(now: Int) -> Desk {
  claim 12 * Int(result) <= minute_hand(now) < 12 * Int(result) + 12

  Desk.all[now.floor_mod(lap) / stretch]
}

pub fn is_at_counter(desk: Desk, now: Int) -> Bool {
  claim result == (12 * Int(desk) + 8 <= minute_hand(now) < 12 * Int(desk) + 12)

  nearest(now) == desk and now.floor_mod(stretch) >= stretch - counter_time
}

// When the player reaches this counter, on the first pass that isn't over yet.
pub fn arrival(desk: Desk, now: Int) -> Int {
  claim is_at_counter(desk, result) and not is_at_counter(desk, result - 1)
  claim now < result + counter_time <= now + lap

  last_chance = (Int(desk) + 1) * stretch - 1
  now + (last_chance - now).floor_mod(lap) + 1 - counter_time
}
