// One try at a day: the visit, and how it stood at each stop so far.
import ./circuit { stretch }
import ./clock { minute }
import ./office { Office }
import ./visit { Visit, presses }

part replay

// A stop is when a new line becomes the nearest. They're numbered from 0, which is at opening.
pub type Attempt {
  pub readonly visit: Visit,
  pub readonly stops: List<Visit>,
  pub readonly is_helped: Bool = false,
}
  // Every stop up to now is kept, and none that's later.
  claim @visit.now >= 0 and @stops.size == @visit.now / (12 * minute) + 1
  claim every number in 0..@stops.size { @stops[number].now == number * 12 * minute }

  // Until it's won, the day is just what its presses make of the morning.
  claim @visit.is_won() or is_replayable(@visit)

  // So is each stop, with the presses that came before it.
  claim every at in presses(@visit) { at <= @visit.now }
  claim every stop in @stops {
    is_replayable(stop) and presses(stop) == earlier(presses(@visit), stop.now)
  }
  claim every stop in @stops { identical(stop.office, @visit.office) }

pub fn Attempt.new(take office: Office) -> Attempt {
  claim not result.is_helped and identical(result.stops[0], result.visit)
  claim identical(some(result.visit), opened(office))

  visit = Visit(office)
  Attempt { visit, stops: [visit] }
}

pub fn Attempt.press(edit self) {
  claim identical(some(@visit), pressed(old @visit))
  claim identical(@stops, old @stops) and @is_helped == old @is_helped

  @visit.press()
}

pub fn Attempt.tick(edit self) {
  claim identical(some(@visit), ticked(old @visit)) and @is_helped == old @is_helped

  // A stop is kept as it's reached, so before any press there.
  claim if @visit.now != old @visit.now and @visit.now % (12 * minute) == 0 {
    identical(@stops, old @stops + [@visit])
  } else {
    identical(@stops, old @stops)
  }

  spec before = @visit
  @visit.tick()
  proof tick_keeps_replayable(before, @visit)
  if @visit.now == @stops.size * stretch { @stops.push(@visit) }
}

// Walks on without a press, until this tick or the end of the day.
pub fn Attempt.stroll_until(edit self, at: Int) {
  claim @is_helped == old @is_helped and keeps_stops(old self, self)
  claim identical(some(@visit), strolled(old @visit, at))

  while @visit.now < at and not @visit.is_over() {
    // A stroll only adds stops, and what's left of it ends where the whole of it would.
    invariant keeps_stops(old self, self)
    invariant identical(strolled(@visit, at), strolled(old @visit, at))

    @tick()
  }
}

pub fn Attempt.press_at(edit self, at: Int) {
  claim @is_helped == old @is_helped and keeps_stops(old self, self)
  claim identical(some(@visit), pressed_at(old @visit, at))

  @stroll_until(at)
  @press()
}

spec fn keeps_stops(before: Attempt, after: Attempt) -> Bool {
  after.stops.size >= before.stops.size and every number in 0..before.stops.size {
    identical(after.stops[number], before.stops[number])
  }
}

// The latest stop before the minute on the clock. In the first minute, that's the opening itself.
pub fn Attempt.previous_stop(self) -> Int {
  spec on_clock = @visit.now / minute
  claim 0 <= result < @stops.size
  claim if on_clock == 0 { result == 0 } else { 12 * result < on_clock <= 12 * result + 12 }

  max(0, @visit.now - minute) / stretch
}

pub fn Attempt.mark_helped(edit self) {
  claim identical(self, Attempt { ..old self, is_helped: true })

  @is_helped = true
}

pub fn Attempt.go_back(edit self, stop: Int) {
  require 0 <= stop < @stops.size

  claim identical(@visit, (old @stops)[stop]) and identical(@stops, (old @stops)[..stop + 1])
  claim @is_helped

  prove every kept in @stops[..stop + 1] {
    presses(kept) == earlier(presses(@stops[stop]), kept.now)
  } by {
    earlier_twice(presses(@visit), kept.now, @stops[stop].now)
  }

  @visit = @stops[stop]
  @stops.truncate(stop + 1)
  @is_helped = true
}
