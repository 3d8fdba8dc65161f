// Finds a regular's quickest way through the rest of a day. From the morning, that's the time to
// beat. A regular knows how long everyone will really take, but presses only halfway along a line,
// so a player can sometimes do better.
import ./circuit { Desk, nearest, stretch }
import ./clock { minute }
import ./forecast { meeting_in_turn }
import ./office { Office }
import ./visit { Visit }

const press_offset = 5 * minute

// A shoe that's left at `from` earns its stamp at `to`, if the form is in order by then. If it's
// kept, it was in line already, and needs no press.
pub data Wait { desk: Desk, from: Int, to: Int, is_kept: Bool }

// `presses` are in order. A time comes twice where a shoe is taken back and left again.
pub data Plan { waits: List<Wait>, presses: List<Int> }

pub fn Plan.ends_at(self) -> Int { @waits.map(wait => wait.to).max() else 0 }
pub fn Plan.presses_at(self, now: Int) -> Bool { @presses.has(now) }

fn Plan.rank(self) -> (Int, Int) { (@ends_at(), @presses.size) }

// These return none if no plan ends before closing.
pub fn quickest(office: Office, shoes: Int = 2) -> Plan? {
  quickest_from(Visit(office), shoes: shoes)
}

pub fn quickest_from(visit: Visit, shoes: Int = 2) -> Plan? {
  var search = Search { office: visit.office, shoes }
  search.survey(copy visit)
  search.extend()
  search.best
}

// A regular's minute lasts for as long as the clock shows it.
fn is_chance(now: Int) -> Bool { press_offset <= now % stretch < press_offset + minute }

// For the shoe that's in the nearest line, or else for one that's left there now.
fn wait_here(visit: Visit) -> Wait? {
  desk = nearest(visit.now)
  if visit.has_stamp(desk) { return none }
  line = visit.line(desk)
  own = line.places.find_where(place => place.holder is :shoe(_))
  ahead = line.places[..own else line.places.size]
  start = visit.now + ahead.sum(place => place.turn_length) - line.spent
  to = try meeting_in_turn(visit, desk, start, visit.office.patience)
  Wait { desk, from: visit.now, to, is_kept: own is not none }
}

type Search {
  office: Office,
  shoes: Int,

  // The first chance to reach each shoe that's away. It's taken back then, unless it's kept.
  reunions: List<Int> = [],
  options: List<Wait> = [],
  chosen: List<Wait> = [],
  best: Plan? = none,
}

// Strolls through the day, taking back each shoe, and notes every wait that would meet its clerk.
// A line depends only on the presses at its own window, so this one stroll serves for every plan.
fn Search.survey(edit self, take idle: Visit) {
  while not idle.is_over() and not is_chance(idle.now) { idle.tick() }
  @chosen = idle.log
    .filter(entry => entry.what == :stamped)
    .map(entry => Wait { desk: entry.desk, from: entry.at, to: entry.at, is_kept: true })

  while not idle.is_over() {
    if wait_here(idle) is some(wait) and wait.is_kept { @options.push(wait) }
    if idle.move() is :reclaim(_) | :keep_walking {
      @reunions.push(idle.now)
      idle.press()
    }

    if wait_here(idle) is some(wait) and not wait.is_kept { @options.push(wait) }
    next_chance = (idle.now / stretch + 1) * stretch + press_offset
    while not idle.is_over() and idle.now < next_chance { idle.tick() }
  }
}

// Waits are chosen in the order that they end, so a window's stamps are all chosen before it is.
fn Search.extend(edit self) {
  if @chosen.size == Desk.all.size {
    plan = Plan { waits: @chosen, presses: @presses() }
    if @best is some(best) and best.rank() <= plan.rank() { return }
    @best = plan
    return
  }

  for wait in copy @options {
    if @best is some(best) and wait.to > best.ends_at() { continue }
    if not @can_add(wait) { continue }
    @chosen.push(wait)
    @extend()
    _ = @chosen.pop()
  }
}

fn Search.presses(self) -> List<Int> {
  reclaims = @reunions.filter(at => not @chosen.any(wait => wait.is_kept and wait.from == at))
  drops = @chosen.filter(wait => not wait.is_kept).map(wait => wait.from)
  (reclaims + drops).sorted()
}

fn Search.can_add(self, wait: Wait) -> Bool {
  @chosen.all(other => other.desk != wait.desk and other.to < wait.to)
    and @office.clerk(wait.desk).needs.all(need => @chosen.any(other => other.desk == need))
    and @shoes_out(wait.from) < @shoes
    and @chosen.all(other => other.from < wait.from or @shoes_out(other.from) < @shoes)
}

fn Search.shoes_out(self, at: Int) -> Int {
  @chosen.count(wait => wait.from <= at <= wait.to) + @reunions.count(reunion => at < reunion)
}
