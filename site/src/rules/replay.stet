// What it means to play a day again from the times of its presses. The game never runs this file.
part of attempt

// What comes next depends on the visit alone, so a day that's gone back to plays out as it did. In
// a proof, each of these three is none if its call doesn't return.
fn opened(office: Office) -> Visit? { Visit(office) }

fn pressed(visit: Visit) -> Visit? {
  var after = visit
  after.press()
  after
}

fn ticked(visit: Visit) -> Visit? {
  var after = visit
  after.tick()
  after
}

spec fn strolled(visit: Visit, until: Int) -> Visit? {
  decreases if visit.is_over() { 0 } else { max(0, until - visit.now) + 1 }

  if visit.now >= until or visit.is_over() { visit } else { strolled(try ticked(visit), until) }
}

spec fn pressed_at(visit: Visit, at: Int) -> Visit? { pressed(try strolled(visit, at)) }

// The day just after the last of these presses.
pub spec fn played(office: Office, times: [Int]) -> Visit? {
  last = times.last() else return opened(office)
  pressed_at(try played(office, times[..times.size - 1]), last)
}

pub spec fn replayed(office: Office, times: [Int], until: Int) -> Visit? {
  strolled(try played(office, times), until)
}

spec fn is_replayable(visit: Visit) -> Bool {
  identical(replayed(visit.office, presses(visit), visit.now), some(visit))
}

spec fn earlier(times: [Int], until: Int) -> [Int] { times.filter(at => at < until) }

proof fn earlier_twice(times: [Int], first: Int, second: Int) {
  require first <= second

  claim earlier(earlier(times, second), first) == earlier(times, first)

  if times.size > 0 { earlier_twice(times[..times.size - 1], first, second) }
}

proof fn tick_keeps_replayable(before: Visit, after: Visit) {
  require before.is_won() or is_replayable(before)
  require identical(ticked(before), some(after))

  claim after.is_won() or is_replayable(after)

  if not before.is_over() and played(before.office, presses(before)) is some(start) {
    stroll_one_more(start, before, after)
  }
}

proof fn stroll_one_more(start: Visit, before: Visit, after: Visit) {
  require identical(strolled(start, before.now), some(before)) and not before.is_over()
  require identical(ticked(before), some(after))

  decreases if start.is_over() { 0 } else { max(0, before.now - start.now) + 1 }

  claim identical(strolled(start, before.now + 1), some(after))

  if start.now < before.now and not start.is_over() and ticked(start) is some(next) {
    stroll_one_more(next, before, after)
  }
}

// The stops follow from the day as it stands, so they needn't be saved.
pub proof fn same_presses_same_try(one: Attempt, other: Attempt) {
  require identical(one.visit, other.visit) and one.is_helped == other.is_helped

  claim identical(one, other)
}
