// Finds a quick way through a day, which is the time to beat. The planner knows how long everyone
// will really take. It only considers leaving a shoe halfway along a line, once for each window,
// so a player can sometimes do better.
import ./circuit { Desk, nearest, stretch }
import ./clock { minute }
import ./office { Office }
import ./visit { Visit }

const drop_offset = 5 * minute

// A shoe that's left at `from` earns its stamp at `to`, if the form is in order by then.
pub data Wait { desk: Desk, from: Int, to: Int }

pub data Plan { waits: List<Wait> }

pub fn Plan.ends_at(self) -> Int { @waits.map(wait => wait.to).max() else 0 }
pub fn Plan.presses_at(self, now: Int) -> Bool { @waits.any(wait => wait.from == now) }

// Returns none if no plan ends before closing.
pub fn quickest(office: Office, shoes: Int = 2) -> Plan? {
  var search = Search { office, shoes, options: workable_waits(office) }
  search.extend()
  search.best
}

// Tries a drop on each pass of each line, with the real rules but clerks who need no stamps.
fn workable_waits(office: Office) -> List<Wait> {
  var lenient = office
  for edit clerk in lenient.clerks { clerk.needs.clear() }

  var idle = Visit(lenient), waits = List<Wait>()
  while not idle.is_over() {
    if idle.now % stretch == drop_offset and try_drop(copy idle) is some(wait) { waits.push(wait) }
    idle.tick()
  }

  waits
}

fn try_drop(take trial: Visit) -> Wait? {
  (desk, from) = (nearest(trial.now), trial.now)
  trial.press()
  while trial.spot(:left) is :in_line(_) and not trial.is_over() { trial.tick() }
  entry = try trial.log.first_where(entry => entry.what == :stamped)
  Wait { desk, from, to: entry.at }
}

type Search {
  office: Office,
  shoes: Int,
  options: List<Wait>,
  chosen: List<Wait> = [],
  best: Plan? = none,
}

// Waits are chosen in the order that they end, so a window's stamps are all chosen before it is.
fn Search.extend(edit self) {
  if @chosen.size == Desk.all.size {
    @best = Plan { waits: @chosen }
    return
  }

  for wait in copy @options {
    if @best is some(best) and wait.to >= best.ends_at() { continue }
    if not @can_add(wait) { continue }
    @chosen.push(wait)
    @extend()
    _ = @chosen.pop()
  }
}

fn Search.can_add(self, wait: Wait) -> Bool {
  @chosen.all(other => other.desk != wait.desk and other.to < wait.to)
    and @office.clerk(wait.desk).needs.all(need => @chosen.any(other => other.desk == need))
    and @shoes_out(wait.from) < @shoes
    and @chosen.all(other => other.from < wait.from or @shoes_out(other.from) < @shoes)
}

fn Search.shoes_out(self, at: Int) -> Int { @chosen.count(wait => wait.from <= at <= wait.to) }
