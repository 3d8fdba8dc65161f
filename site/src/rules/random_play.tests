// Random ways to play a day, for tests to share.
import random
import ./attempt { Attempt }
import ./calendar { days }
import ./clock { hour }

// What a player can do to a try. A test that takes a list of these is given random ones.
pub type Act = stroll(ticks: u8) | press | back | ask

pub fn perform(edit attempt: Attempt, act: Act) {
  match act {
    :stroll(ticks) => for _ in 0..ticks { attempt.tick() }
    :press => attempt.press()
    :back => attempt.go_back(attempt.previous_stop())
    :ask => attempt.mark_helped()
  }
}

// Makes some of the day's best presses and a few careless ones, and stops at any tick.
pub fn muddle_through(day: Int, seed: Int) -> Attempt {
  var rng = random.new(seed), attempt = Attempt(days[day].office())
  plan = days[day].plan()
  for now in 0..rng.below(4 * hour) {
    if plan.presses_at(now) and rng.below(4) > 0 or rng.below(300) == 0 { attempt.press() }
    attempt.tick()
  }

  attempt
}
