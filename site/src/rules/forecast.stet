// What can be told about a turn by looking at the line. It never reads how long a neighbor will
// really take.
import ./circuit { Desk, arrival }
import ./clock { minute }
import ./crowd { leeway, usual_time }
import ./line { Load }
import ./office { Pace }
import ./visit { Visit }

// The chance of being at the counter during the turn. It says nothing about having the stamps.
pub type Odds = sure | likely | doubtful | hopeless

// The times at which a turn may start.
pub data Start { earliest: Int, usual: Int, latest: Int }

// `meeting` is when the player will see the clerk, if everyone takes their usual time.
pub data Forecast { start: Start, turn_length: Int, meeting: Int?, odds: Odds }

// For the player's shoe in this line, or else for one that's left there now.
pub fn forecast(visit: Visit, desk: Desk) -> Forecast {
  // The advice and the shoes' cards give this time, so it can't be one that has gone by.
  claim if result.meeting is some(at) { at >= visit.now }

  start = turn_start(visit, desk)
  line = visit.line(desk)
  turn_length = visit.office.patience - if line.called() is none { 0 } else { line.spent }
  meeting = meeting_in_turn(visit, desk, start.usual, turn_length)

  var could_differ = false
  for at in start.earliest..=start.latest {
    other = meeting_in_turn(visit, desk, at, turn_length)
    if (other is none) != (meeting is none) { could_differ = true }
  }

  Forecast { start, turn_length, meeting, odds: odds(meeting is not none, could_differ) }
}

// The usual wait to the nearest five minutes, as it's chalked on the window's slate.
pub fn minutes_to_wait(visit: Visit, desk: Desk) -> Int {
  step = 5 * minute
  (turn_start(visit, desk).usual - visit.now + step / 2) / step * 5
}

// A stack goes down as the clerk works through it. Its last folder stays until the turn is over.
pub fn load_left(load: Load, pace: Pace, spent: Int) -> Load {
  if load is :folders(count) { :folders(max(1, count - spent / pace.per_folder)) } else { load }
}

table odds(usually_meets: Bool, could_differ: Bool) -> Odds {
  true  | false => :sure
  true  | true  => :likely
  false | true  => :doubtful
  false | false => :hopeless
}

// What's left of a neighbor's load, and the time that it may still take.
pub data Ahead { load: Load, shortest: Int, usual: Int, longest: Int }

// Everyone who's ahead of the player's shoe, or the whole line if there's no shoe in it.
pub fn those_ahead(visit: Visit, desk: Desk) -> List<Ahead> {
  (line, pace) = (visit.line(desk), visit.office.clerk(desk).pace)
  var found = List<Ahead>()
  for position, place in line.places {
    :neighbor(neighbor) = place.holder else break
    spent = if position == 0 { line.spent } else { 0 }
    time_left = usual_time(neighbor.load, pace) - spent

    // Someone who's still in line takes at least one more tick, even if they're overdue.
    found.push(Ahead {
      load: load_left(neighbor.load, pace, spent),
      shortest: max(1, time_left - leeway(neighbor.load, pace)),
      usual: max(1, time_left),
      longest: max(1, time_left + leeway(neighbor.load, pace)),
    })
  }

  found
}

fn turn_start(visit: Visit, desk: Desk) -> Start {
  ahead = those_ahead(visit, desk)
  Start {
    earliest: visit.now + ahead.sum(one => one.shortest),
    usual: visit.now + ahead.sum(one => one.usual),
    latest: visit.now + ahead.sum(one => one.longest),
  }
}

pub fn meeting_in_turn(visit: Visit, desk: Desk, start: Int, turn_length: Int) -> Int? {
  meeting = max(start, arrival(desk, start))
  if meeting < min(start + turn_length, visit.office.closes_at) { meeting } else { none }
}
