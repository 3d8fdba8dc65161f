// One try at a day: the visit, and how it stood at each stop so far.
import ./circuit { stretch }
import ./clock { minute }
import ./office { Office }
import ./visit { Visit }

// A stop is when a new line becomes the nearest. They're numbered from 0, which is at opening.
pub type Attempt {
  pub readonly visit: Visit,
  pub readonly stops: List<Visit>,
  pub readonly is_helped: Bool = false,
}
  // Every stop up to now is kept, and none that's later.
  claim @visit.now >= 0 and @stops.size == @visit.now / (12 * minute) + 1
  claim every number in 0..@stops.size { @stops[number].now == number * 12 * minute }

pub fn Attempt.new(take office: Office) -> Attempt {
  claim not result.is_helped and identical(result.stops[0], result.visit)

  visit = Visit(office)
  Attempt { visit, stops: [visit] }
}

pub fn Attempt.press(edit self) {
  claim identical(@visit, pressed(old @visit))
  claim identical(@stops, old @stops) and @is_helped == old @is_helped

  @visit.press()
}

pub fn Attempt.tick(edit self) {
  claim identical(@visit, ticked(old @visit)) and @is_helped == old @is_helped

  // A stop is kept as it's reached, so before any press there.
  claim if @visit.now != old @visit.now and @visit.now % (12 * minute) == 0 {
    identical(@stops, old @stops + [@visit])
  } else {
    identical(@stops, old @stops)
  }

  @visit.tick()
  if @visit.now == @stops.size * stretch { @stops.push(@visit) }
}

// Walks on without a press, until this time or the end of the day.
pub fn Attempt.stroll_until(edit self, at: Int) {
  claim @is_helped == old @is_helped and keeps_stops(old self, self)

  while @visit.now < at and not @visit.is_over() {
    invariant keeps_stops(old self, self)

    @tick()
  }
}

pub fn Attempt.press_at(edit self, at: Int) {
  claim @is_helped == old @is_helped and keeps_stops(old self, self)

  @stroll_until(at)
  @press()
}

spec fn keeps_stops(before: Attempt, after: Attempt) -> Bool {
  after.stops.size >= before.stops.size and every number in 0..before.stops.size {
    identical(after.stops[number], before.stops[number])
  }
}

// What comes next depends on the visit alone, so a day that's gone back to plays out as it did.
spec fn pressed(visit: Visit) -> Visit {
  var after = visit
  after.press()
  after
}

spec fn ticked(visit: Visit) -> Visit {
  var after = visit
  after.tick()
  after
}

// The latest stop before the minute on the clock. In the first minute, that's the opening itself.
pub fn Attempt.previous_stop(self) -> Int {
  spec on_clock = @visit.now / minute
  claim 0 <= result < @stops.size
  claim if on_clock == 0 { result == 0 } else { 12 * result < on_clock <= 12 * result + 12 }

  max(0, @visit.now - minute) / stretch
}

pub fn Attempt.mark_helped(edit self) {
  claim identical(self, Attempt { ..old self, is_helped: true })

  @is_helped = true
}

pub fn Attempt.go_back(edit self, stop: Int) {
  require 0 <= stop < @stops.size

  claim identical(@visit, (old @stops)[stop]) and identical(@stops, (old @stops)[..stop + 1])
  claim @is_helped

  @visit = @stops[stop]
  @stops.truncate(stop + 1)
  @is_helped = true
}
