// How a finished visit is judged and retold.
import ./attempt { Attempt }
import ./circuit { Desk, counter_time }
import ./clock { minute }
import ./line { Foot }
import ./visit { Visit, losses }

// Each is worth a star.
pub type Merit = permit | tidy | quick

// `par` is when the planner gets its last stamp. A finish on the same mat counts as matching it.
pub fn earns(attempt: Attempt, merit: Merit, par: Int) -> Bool {
  claim if result {
    every desk: Desk { attempt.visit.has_stamp(desk) }
  }

  claim if attempt.visit.is_won() {
    result == match merit {
      :permit => true
      :tidy => not attempt.is_helped and losses(attempt.visit) == 0
      :quick => not attempt.is_helped and attempt.visit.now - par < 4 * minute
    }
  }

  visit = attempt.visit
  if not visit.is_won() { return false }
  if attempt.is_helped { return merit == :permit }
  match merit {
    :permit => true
    :tidy => places_lost(visit) == 0
    :quick => visit.now < par + counter_time
  }
}

pub fn stars(attempt: Attempt, par: Int) -> Int {
  spec for_tidiness = if losses(attempt.visit) == 0 { 1 } else { 0 }
  spec for_speed = if attempt.visit.now - par < 4 * minute { 1 } else { 0 }
  spec extras = if attempt.is_helped { 0 } else { for_tidiness + for_speed }
  claim result == if attempt.visit.is_won() { 1 + extras } else { 0 }

  Merit.all.count(merit => earns(attempt, merit, par))
}

// A place that the player gave up on purpose isn't counted.
pub fn places_lost(visit: Visit) -> Int {
  visit.log.count(entry => entry.what is :missed | :turned_away)
}

// One stay of a shoe in a line.
pub data Stint { desk: Desk, from: Int, to: Int, is_stamped: Bool }

// A stint that's still going on is counted up to now.
pub fn stints(visit: Visit, foot: Foot) -> List<Stint> {
  entries = visit.log.filter(entry => entry.foot == foot and entry.what != :called)
  var found = List<Stint>()
  for i, entry in entries {
    if entry.what != :dropped { continue }
    end = entries.get(i + 1)
    (to, is_stamped) = (end?.at else visit.now, end?.what == :stamped)
    found.push(Stint { desk: entry.desk, from: entry.at, to, is_stamped })
  }

  found
}
