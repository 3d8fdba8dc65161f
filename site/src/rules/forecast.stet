// What can be told about a turn by looking at the line. It never reads how long a neighbor will
// really take.
import ./circuit { Desk, arrival }
import ./clock { minute }
import ./crowd { leeway, usual_time }
import ./line { Load }
import ./office { Pace }
import ./visit { Visit }

// The chance of being at the counter during the turn. It says nothing about having the stamps.
pub type Odds = sure | likely | doubtful | hopeless

// The times at which a turn may start.
pub data Start { earliest: Int, usual: Int, latest: Int }

// `meeting` is when the player will see the clerk, if everyone takes their usual time.
pub data Forecast { start: Start, turn_length: Int, meeting: Int?, odds: Odds }

// For the player's shoe in this line, or else for one that's left there now.
pub fn forecast(visit: Visit, desk: Desk) -> Forecast {
  start = turn_start(visit, desk)
  line = visit.line(desk)
  turn_length = visit.office.patience - if line.called() is none { 0 } else { line.spent }
  meeting = meeting_in_turn(visit, desk, start.usual, turn_length)

  var could_differ = false
  for at in start.earliest..=start.latest {
    other = meeting_in_turn(visit, desk, at, turn_length)
    if (other is none) != (meeting is none) { could_differ = true }
  }

  Forecast { start, turn_length, meeting, odds: odds(meeting is not none, could_differ) }
}

// The usual wait to the nearest five minutes, as it's chalked on the window's slate.
pub fn minutes_to_wait(visit: Visit, desk: Desk) -> Int {
  step = 5 * minute
  (turn_start(visit, desk).usual - visit.now + step / 2) / step * 5
}

// A stack goes down as the clerk works through it. Its last folder stays until the turn is over.
pub fn load_left(load: Load, pace: Pace, spent: Int) -> Load {
  if load is :folders(count) { :folders(max(1, count - spent / pace.per_folder)) } else { load }
}

table odds(usually_meets: Bool, could_differ: Bool) -> Odds {
  true  | false => :sure
  true  | true  => :likely
  false | true  => :doubtful
  false | false => :hopeless
}

fn turn_start(visit: Visit, desk: Desk) -> Start {
  (line, pace) = (visit.line(desk), visit.office.clerk(desk).pace)
  var start = Start { earliest: visit.now, usual: visit.now, latest: visit.now }
  for position, place in line.places {
    :neighbor(neighbor) = place.holder else break
    left = usual_time(neighbor.load, pace) - if position == 0 { line.spent } else { 0 }

    // Someone who's still in line takes at least one more tick, even if they're overdue.
    start.earliest += max(1, left - leeway(neighbor.load, pace))
    start.usual += max(1, left)
    start.latest += max(1, left + leeway(neighbor.load, pace))
  }

  start
}

fn meeting_in_turn(visit: Visit, desk: Desk, start: Int, turn_length: Int) -> Int? {
  meeting = max(start, arrival(desk, start))
  if meeting < min(start + turn_length, visit.office.closes_at) { meeting } else { none }
}
