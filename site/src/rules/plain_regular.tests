// The regular again, written from README.md with no call to the planner. It tries every way of
// pressing with the real rules, and gives up on one when a shoe that it left or kept is lost.
import ./calendar { days }
import ./circuit { Desk, nearest }
import ./clock { minute }
import ./planner { Plan, quickest_from }
import ./random_play { muddle_through }
import ./visit { Visit }

// `counted_on` has the windows where a shoe was left or kept, and so has to earn its stamp.
data Trial { visit: Visit, presses: List<Int> = [], counted_on: List<Desk> = [] }

fn is_regular_minute(now: Int) -> Bool { [5, 17, 29, 41, 53].has(now / minute % 60) }

fn Trial.pressed(self) -> Trial {
  var after = copy self
  after.visit.press()
  after.presses.push(@visit.now)
  after
}

fn Trial.counting_on(self, desk: Desk) -> Trial {
  Trial { ..self, counted_on: @counted_on + [desk] }
}

fn Trial.has_lost_a_shoe(self) -> Bool {
  @counted_on.any(desk => not @visit.has_stamp(desk) and @visit.shoe_at(:in_line(desk)) is none)
}

// All that a regular may do in this minute.
fn Trial.choices(self) -> List<Trial> {
  desk = nearest(@visit.now)
  if @counted_on.has(desk) { return [copy self] }
  match @visit.move() {
    :drop(_) => [copy self, @pressed().counting_on(desk)]
    :reclaim(_) => [@counting_on(desk)] + @pressed().choices()
    :keep_walking | :already_stamped | :barefoot => [copy self]
  }
}

// Every win that comes at the soonest time. All the trials go through the day side by side.
fn soonest_wins(start: Visit) -> List<Trial> {
  var trials: List<Trial> = [Trial { visit: start }]
  for now in start.now..start.office.closes_at {
    if is_regular_minute(now) and (now == start.now or now % minute == 0) {
      trials = trials.flat_map(trial => trial.choices())
      trials.retain(trial => not trial.has_lost_a_shoe())
    }

    for edit trial in trials { trial.visit.tick() }
    if trials.any(trial => trial.visit.is_won()) {
      return trials.filter(trial => trial.visit.is_won())
    }
  }

  []
}

// The planner's way has to be among the soonest, and then the shortest, of all that were tried.
fn checked_plan(visit: Visit) -> Plan? {
  (wins, found) = (soonest_wins(visit), quickest_from(visit))
  expect (found is none) == wins.is_empty()
  plan = try found
  expect wins.any(win => win.presses == plan.presses and win.visit.now == plan.ends_at())
  expect wins.all(win => win.presses.size >= plan.presses.size)
  plan
}

test "the planner agrees with trying everything, from any moment of any day" (day: u8, seed: u32) {
  set_time_limit(120s)
  _ = checked_plan(muddle_through(Int(day) % days.size, seed).visit)
}

test "the two agree on lost days, kept shoes, rejoined lines and days with no press left" {
  set_time_limit(120s)
  found = List.filled_by(300, seed => checked_plan(muddle_through(seed % days.size, seed).visit))
  plans = found.filter_map(plan => plan)
  expect plans.size < found.size
  expect plans.any(plan => plan.waits.any(wait => wait.is_kept and wait.from < wait.to))
  expect plans.any(plan => Set.of(plan.presses).size < plan.presses.size)
  expect plans.any(plan => plan.presses.is_empty())
}
