// How a finished visit is judged and retold.
import ./circuit { Desk, counter_time }
import ./clock { minute }
import ./line { Foot }
import ./visit { Visit, losses }

// Each is worth a star.
pub type Merit = permit | tidy | quick

// `par` is when the planner gets its last stamp. A finish on the same mat counts as matching it.
pub fn earns(visit: Visit, merit: Merit, par: Int) -> Bool {
  claim if result {
    every desk: Desk { visit.has_stamp(desk) }
  }

  claim if visit.is_won() {
    result == match merit {
      :permit => true
      :tidy => losses(visit) == 0
      :quick => visit.now - par < 4 * minute
    }
  }

  if not visit.is_won() { return false }
  match merit {
    :permit => true
    :tidy => places_lost(visit) == 0
    :quick => visit.now < par + counter_time
  }
}

pub fn stars(visit: Visit, par: Int) -> Int {
  spec for_tidiness = if losses(visit) == 0 { 1 } else { 0 }
  spec for_speed = if visit.now - par < 4 * minute { 1 } else { 0 }
  claim result == if visit.is_won() { 1 + for_tidiness + for_speed } else { 0 }

  Merit.all.count(merit => earns(visit, merit, par))
}

// A place that the player gave up on purpose isn't counted.
pub fn places_lost(visit: Visit) -> Int {
  visit.log.count(entry => entry.what is :missed | :turned_away)
}

// One stay of a shoe in a line.
pub data Stint { desk: Desk, from: Int, to: Int, is_stamped: Bool }

// A stint that's still going on is counted up to now.
pub fn stints(visit: Visit, foot: Foot) -> List<Stint> {
  entries = visit.log.filter(entry => entry.foot == foot and entry.what != :called)
  var found = List<Stint>()
  for i, entry in entries {
    if entry.what != :dropped { continue }
    end = entries.get(i + 1)
    (to, is_stamped) = (end?.at else visit.now, end?.what == :stamped)
    found.push(Stint { desk: entry.desk, from: entry.at, to, is_stamped })
  }

  found
}
