// What a regular tells a player who asks.
import ./attempt { Attempt }
import ./planner { quickest_from }
import ./visit { Entry, Visit }

// Each step is a press, as the log would have it.
pub data Counsel { steps: List<Entry>, done_at: Int }

// Returns none if a regular couldn't finish. The plan is played out by the real rules first, so
// one that didn't win would never be given.
pub fn ask(attempt: Attempt) -> Counsel? {
  claim if result is some(counsel) {
    ending = follow(attempt, counsel.steps)
    ending.is_won() and ending.now == counsel.done_at
  }

  plan = try quickest_from(attempt.visit)
  var rehearsal = copy attempt
  for at in plan.presses { rehearsal.press_at(at) }
  steps = rehearsal.visit.log[attempt.visit.log.size..].filter(entry => entry.is_press())
  ending = follow(attempt, steps)
  if not ending.is_won() { panic("plain_regular.tests checks that a plan wins") }
  Counsel { steps, done_at: ending.now }
}

// How the day ends for a player who takes these steps, and then walks on.
fn follow(take attempt: Attempt, steps: [Entry]) -> Visit {
  for step in steps { attempt.press_at(step.at) }
  attempt.stroll_until(attempt.visit.office.closes_at)
  attempt.visit
}

// The latest stop that Back would reach and a regular could finish from, or else the opening.
pub fn last_hopeful_stop(attempt: Attempt) -> Int {
  claim 0 <= result <= attempt.previous_stop()
  claim result == 0 or quickest_from(attempt.stops[result]) is not none
  claim every later in result + 1..=attempt.previous_stop() {
    quickest_from(attempt.stops[later]) is none
  }

  for stop in reverse 1..=attempt.previous_stop() {
    if quickest_from(attempt.stops[stop]) is not none { return stop }
  }

  0
}
