// One visit to the office. Only two things change it: time passes, or the player presses.
// visit_claims.stet spells out what's proved of each.
import ./circuit { Desk, arrival, counter_time, is_at_counter, nearest, stretch }
import ./clock { minute }
import ./line { Foot, Holder, Line, Place }
import ./office { Office }

part visit_claims, ignored_press

// A neighbor who finds this many places in a line waits for room. The player can always join.
pub const full_line = 6

// A shoe whose turn has passed is set aside by its window, until the player comes for it.
pub type Spot = worn | in_line(Desk) | set_aside(Desk)

// What a press does. The last three change nothing, and say why.
pub type Move = drop(Foot) | reclaim(Foot) | keep_walking | already_stamped | barefoot

pub type Happening = dropped | called | stamped | turned_away | missed | withdrawn | fetched
pub data Entry { at: Int, what: Happening, desk: Desk, foot: Foot }

// Whether it's recent enough to be announced.
pub fn Entry.is_news(self, now: Int) -> Bool { now - @at < 8 * minute }

pub fn Entry.is_press(self) -> Bool { @what is :dropped | :withdrawn | :fetched }

pub type Visit {
  pub readonly office: Office,
  pub readonly now: Int,
  pub readonly log: List<Entry>,
  lines: [Line; 5],
  shoes: [Spot; 2],
  stamps: [Bool; 5],

  // How many of each clerk's neighbors have joined the line so far.
  admitted: [Int; 5] = [0; 5],
}
  // Each of the two shoes is in exactly one spot. It holds one place in the line that it was left
  // in, and none in any other.
  claim every foot: Foot {
    every desk: Desk {
      @lines[Int(desk)].held_by(foot) == if @shoes[Int(foot)] == :in_line(desk) { 1 } else { 0 }
    }
  }
  // A window has at most one of the shoes, and none once it has given its stamp.
  claim every desk: Desk { not (is_at(@shoes[0], desk) and is_at(@shoes[1], desk)) }
  claim every desk: Desk {
    if @stamps[Int(desk)] { not is_at(@shoes[0], desk) and not is_at(@shoes[1], desk) }
  }
  // The form never has a stamp without those that it needs.
  claim every desk: Desk {
    if @stamps[Int(desk)] {
      every need in @office.clerk(desk).needs { @stamps[Int(need)] }
    }
  }

pub fn Visit.new(take office: Office) -> Visit {
  claim every foot: Foot { result.spot(foot) == :worn }
  claim every desk: Desk { not result.has_stamp(desk) }
  claim result.now == 0 and result.log.is_empty() and identical(result.office, office)

  lines = [Line(), Line(), Line(), Line(), Line()]
  var visit = Visit { office, now: 0, log: [], lines, shoes: [:worn, :worn], stamps: [false; 5] }
  for desk in Desk.all {
    for _ in 0..full_line { visit.admit_neighbor(desk) }
  }

  visit
}

pub fn Visit.press(edit self) {
  claim follows_press_rules(old self, self)

  if @is_over() { return }
  desk = nearest(@now)
  match @move() {
    :drop(foot) => {
      @lines[Int(desk)].join(:shoe(foot), @office.patience)
      @shoes[Int(foot)] = :in_line(desk)
      @record(:dropped, desk, foot)
    }
    :reclaim(foot) => {
      @record(if @spot(foot) is :in_line(_) { :withdrawn } else { :fetched }, desk, foot)
      @put_on(foot)

      // This step makes the proof quicker.
      prove is_move_made(old self, self)
    }
    :keep_walking | :already_stamped | :barefoot => return
  }
}

pub fn Visit.move(self) -> Move {
  claim follows_move_rules(self, result)

  desk = nearest(@now)
  if @will_answer_call(desk) and @has_papers_for(desk) { return :keep_walking }
  if @shoe_at(:in_line(desk)) is some(foot) { return :reclaim(foot) }
  if @shoe_at(:set_aside(desk)) is some(foot) { return :reclaim(foot) }
  if @has_stamp(desk) { return :already_stamped }
  if @shoe_at(:worn) is some(foot) { :drop(foot) } else { :barefoot }
}

// Whether this clerk is calling the player, and still will be when the player is on the mat.
fn Visit.will_answer_call(self, desk: Desk) -> Bool {
  waiting = @line(desk)
  if waiting.called() is none { return false }
  if is_at_counter(desk, @now) { return true }
  turn_ends_at = @now + waiting.places[0].turn_length - waiting.spent
  arrival(desk, @now) < min(turn_ends_at, @office.closes_at)
}

pub fn Visit.tick(edit self) {
  claim follows_tick_rules(old self, self)

  if @is_over() { return }
  if is_at_counter(nearest(@now), @now) { @step_up(nearest(@now)) }
  if @is_won() { return }
  @now += 1
  @serve_lines()
}

// The player is on this window's mat, and meets the clerk if it's their turn.
fn Visit.step_up(edit self, desk: Desk) {
  claim is_stepped_up(old self, self, desk)

  foot = @line(desk).called() else return
  @put_on(foot)
  if @has_papers_for(desk) {
    @stamps[Int(desk)] = true
    @record(:stamped, desk, foot)
  } else {
    @record(:turned_away, desk, foot)
  }
}

fn Visit.serve_lines(edit self) {
  claim are_lines_served(old self, self)

  for done, desk in Desk.all {
    invariant are_first_lines_served(old self, self, done)

    @serve(desk)
    @admit_neighbor(desk)
  }
}

fn Visit.serve(edit self, desk: Desk) {
  if @line(desk).spent == 0 and @line(desk).called() is some(foot) { @record(:called, desk, foot) }
  if @lines[Int(desk)].serve() is some(:shoe(foot)) {
    @shoes[Int(foot)] = :set_aside(desk)
    @record(:missed, desk, foot)
  }
}

fn Visit.admit_neighbor(edit self, desk: Desk) {
  neighbor = @office.clerk(desk).neighbors.get(@admitted[Int(desk)]) else return
  if neighbor.comes_at > @now or @line(desk).places.size >= full_line { return }
  @lines[Int(desk)].join(:neighbor(neighbor), neighbor.takes)
  @admitted[Int(desk)] += 1
}

fn Visit.put_on(edit self, foot: Foot) {
  if @spot(foot) is :in_line(desk) { @lines[Int(desk)].withdraw(foot) }
  @shoes[Int(foot)] = :worn
}

fn Visit.record(edit self, what: Happening, desk: Desk, foot: Foot) {
  @log.push(Entry { at: @now, what, desk, foot })
}

pub fn Visit.line(self, desk: Desk) -> read Line { @lines[Int(desk)] }
pub fn Visit.spot(self, foot: Foot) -> Spot { @shoes[Int(foot)] }
pub fn Visit.has_stamp(self, desk: Desk) -> Bool { @stamps[Int(desk)] }

pub fn Visit.has_papers_for(self, desk: Desk) -> Bool {
  @office.clerk(desk).needs.all(need => @has_stamp(need))
}

pub fn Visit.is_won(self) -> Bool {
  claim result == every desk: Desk { @has_stamp(desk) }

  @stamps.all(is_stamped => is_stamped)
}

pub fn Visit.is_over(self) -> Bool {
  claim (not result) == (@now < @office.closes_at and not @is_won())

  @is_won() or @now >= @office.closes_at
}

pub fn Visit.shoe_at(self, spot: Spot) -> Foot? {
  if @spot(:left) == spot { :left } else if @spot(:right) == spot { :right } else { none }
}
