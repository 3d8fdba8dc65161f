import ./calendar { days }
import ./clock { time_of_day }
import ./random_play { Act, perform }

// The day as it stands at `until`, before any press then, played from the morning.
fn replay(office: Office, presses: [Int], until: Int) -> Visit {
  var visit = Visit(office)
  while visit.now < until {
    for _ in presses.filter(at => at == visit.now) { visit.press() }
    visit.tick()
  }

  visit
}

test "going back gives the day that the earlier presses make" (day: u8, acts: List<Act>) {
  office = days[Int(day) % days.size].office()
  var attempt = Attempt(office), presses = List<Int>()
  for done, act in acts {
    if act == :press { presses.push(attempt.visit.now) }
    stop_time = attempt.previous_stop() * 60
    perform(edit attempt, act)
    if act == :back {
      presses.retain(at => at < stop_time)
      expect attempt.visit == replay(office, presses, stop_time)
    }

    expect attempt.is_helped == acts[..=done].any(made => made is :back | :ask)
  }
}

test "Back goes by the minute on the clock, and not by the tick" {
  (ticks, time) = each((0, "9:00"), (64, "9:00"), (65, "9:12"), (364, "10:00"), (2100, "3:48"))
  var attempt = Attempt(days[0].office())
  for _ in 0..ticks { attempt.tick() }
  attempt.go_back(attempt.previous_stop())
  expect time_of_day(attempt.visit.now) == time
}

test "a press on the very tick of a stop is undone" {
  var attempt = Attempt(days[0].office())
  for _ in 0..stretch { attempt.tick() }
  before = copy attempt.visit
  attempt.press()
  expect attempt.visit != before
  for _ in 0..minute { attempt.tick() }
  attempt.go_back(attempt.previous_stop())
  expect attempt.visit == before
}
