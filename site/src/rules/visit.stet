// One visit to the office. Only two things change it: time passes, or the player presses.
import ./circuit { Desk, arrival, counter_time, is_at_counter, nearest, stretch }
import ./clock { minute }
import ./line { Foot, Holder, Line, Place }
import ./office { Office }

part ignored_press

// A neighbor who finds this many places in a line waits for room. The player can always join.
pub const full_line = 6

// A shoe whose turn has passed is set aside by its window, until the player comes for it.
pub type Spot = worn | in_line(Desk) | set_aside(Desk)

spec fn is_at(spot: Spot, desk: Desk) -> Bool { spot == :in_line(desk) or spot == :set_aside(desk) }

// What a press does. The last three change nothing, and say why.
pub type Move = drop(Foot) | reclaim(Foot) | keep_walking | already_stamped | barefoot

pub type Happening = dropped | called | stamped | turned_away | missed | withdrawn | fetched
pub data Entry { at: Int, what: Happening, desk: Desk, foot: Foot }

// Whether it's recent enough to be announced.
pub fn Entry.is_news(self, now: Int) -> Bool { now - @at < 8 * minute }

pub fn Entry.is_press(self) -> Bool { @what is :dropped | :withdrawn | :fetched }

pub type Visit {
  pub readonly office: Office,
  pub readonly now: Int,
  pub readonly log: List<Entry>,
  lines: [Line; 5],
  shoes: [Spot; 2],
  stamps: [Bool; 5],

  // How many of each clerk's neighbors have joined the line so far.
  admitted: [Int; 5] = [0; 5],
}
  // Each of the two shoes is in exactly one spot. It holds one place in the line that it was left
  // in, and none in any other.
  claim every foot: Foot {
    every desk: Desk {
      @lines[Int(desk)].held_by(foot) == if @shoes[Int(foot)] == :in_line(desk) { 1 } else { 0 }
    }
  }
  // A window has at most one of the shoes, and none once it has given its stamp.
  claim every desk: Desk { not (is_at(@shoes[0], desk) and is_at(@shoes[1], desk)) }
  claim every desk: Desk {
    if @stamps[Int(desk)] { not is_at(@shoes[0], desk) and not is_at(@shoes[1], desk) }
  }
  // The form never has a stamp without those that it needs.
  claim every desk: Desk {
    if @stamps[Int(desk)] {
      every need in @office.clerk(desk).needs { @stamps[Int(need)] }
    }
  }

pub fn Visit.new(take office: Office) -> Visit {
  claim every foot: Foot { result.spot(foot) == :worn }
  claim every desk: Desk { not result.has_stamp(desk) }
  claim result.now == 0 and result.log.is_empty() and identical(result.office, office)

  lines = [Line(), Line(), Line(), Line(), Line()]
  var visit = Visit { office, now: 0, log: [], lines, shoes: [:worn, :worn], stamps: [false; 5] }
  for desk in Desk.all {
    for _ in 0..full_line { visit.admit_neighbor(desk) }
  }

  visit
}

pub fn Visit.line(self, desk: Desk) -> read Line { @lines[Int(desk)] }
pub fn Visit.spot(self, foot: Foot) -> Spot { @shoes[Int(foot)] }
pub fn Visit.has_stamp(self, desk: Desk) -> Bool { @stamps[Int(desk)] }

pub fn Visit.has_papers_for(self, desk: Desk) -> Bool {
  @office.clerk(desk).needs.all(need => @has_stamp(need))
}

pub fn Visit.is_won(self) -> Bool {
  claim result == every desk: Desk { @has_stamp(desk) }

  @stamps.all(is_stamped => is_stamped)
}

pub fn Visit.is_over(self) -> Bool {
  claim (not result) == (@now < @office.closes_at and not @is_won())

  @is_won() or @now >= @office.closes_at
}

pub fn Visit.shoe_at(self, spot: Spot) -> Foot? {
  if @spot(:left) == spot { :left } else if @spot(:right) == spot { :right } else { none }
}

pub fn Visit.move(self) -> Move {
  spec here = nearest(@now)

  // A shoe can be reclaimed at its own window and nowhere else, unless it's about to earn a stamp.
  claim every foot: Foot {
    (result == :reclaim(foot)) == (is_at(@spot(foot), here) and result != :keep_walking)
  }

  // A shoe that's worn can be left wherever there's no stamp or shoe yet.
  spec is_vacant = not @has_stamp(here) and every foot: Foot { not is_at(@spot(foot), here) }
  claim (result is :drop(_)) == (is_vacant and (@spot(:left) == :worn or @spot(:right) == :worn))
  claim if result is :drop(foot) { @spot(foot) == :worn }

  // Otherwise, with a shoe to leave or reclaim, a press is ignored in just these two cases.
  claim (result == :already_stamped) == @has_stamp(here)
  claim (result == :keep_walking) == (call_lasts_until_mat(self, here) and has_needs(self, here))

  desk = nearest(@now)
  if @will_answer_call(desk) and @has_papers_for(desk) { return :keep_walking }
  if @shoe_at(:in_line(desk)) is some(foot) { return :reclaim(foot) }
  if @shoe_at(:set_aside(desk)) is some(foot) { return :reclaim(foot) }
  if @has_stamp(desk) { return :already_stamped }
  if @shoe_at(:worn) is some(foot) { :drop(foot) } else { :barefoot }
}

spec fn call_lasts_until_mat(visit: Visit, desk: Desk) -> Bool {
  waiting = visit.line(desk)
  if waiting.called() is none { return false }
  walk = stretch - counter_time - visit.now.floor_mod(stretch)
  walk <= 0
    or (waiting.spent + walk < waiting.places[0].turn_length
      and visit.now + walk < visit.office.closes_at)
}

// Whether this clerk is calling the player, and still will be when the player is on the mat.
fn Visit.will_answer_call(self, desk: Desk) -> Bool {
  waiting = @line(desk)
  if waiting.called() is none { return false }
  if is_at_counter(desk, @now) { return true }
  turn_ends_at = @now + waiting.places[0].turn_length - waiting.spent
  arrival(desk, @now) < min(turn_ends_at, @office.closes_at)
}

pub fn Visit.press(edit self) {
  claim @stamps == old @stamps and @now == old @now and identical(@office, old @office)
  claim if old @is_over() { identical(self, old self) } else { is_move_made(old self, self) }

  // A place that's given up on purpose doesn't count as lost.
  claim losses(self) == losses(old self)

  // The log has every press that changes anything.
  claim identical(self, old self) or presses(self) == presses(old self) + [@now]

  // Nothing happens at any other window, so a shoe can't be fetched from afar.
  claim every other: Desk {
    other == nearest(@now) or @line(other) == (old self).line(other)
  }

  claim every foot: Foot {
    was = (old self).spot(foot)
    was == :worn or is_at(was, nearest(@now)) or @spot(foot) == was
  }

  if @is_over() { return }
  desk = nearest(@now)
  match @move() {
    :drop(foot) => {
      @lines[Int(desk)].join(:shoe(foot), @office.patience)
      @shoes[Int(foot)] = :in_line(desk)
      @record(:dropped, desk, foot)
    }
    :reclaim(foot) => {
      @record(if @spot(foot) is :in_line(_) { :withdrawn } else { :fetched }, desk, foot)
      @put_on(foot)
    }
    :keep_walking | :already_stamped | :barefoot => return
  }
}

// A dropped shoe goes behind everyone, and a reclaimed one leaves everyone else as they were.
spec fn is_move_made(before: Visit, after: Visit) -> Bool {
  desk = nearest(before.now)
  (was, now) = (before.line(desk), after.line(desk))
  match before.move() {
    :drop(foot) => {
      turn_length = before.office.patience
      place = Place { ticket: was.next_ticket, holder: :shoe(foot), turn_length }
      moves_one_shoe(before, after, foot, :in_line(desk))
        and now.places == was.places + [place]
        and now.spent == was.spent
    }
    :reclaim(foot) => moves_one_shoe(before, after, foot, :worn)
      and now.places == was.places.filter(place => place.holder != :shoe(foot))
      and now.spent == if was.called() == foot { 0 } else { was.spent }
    :keep_walking | :already_stamped | :barefoot => identical(after, before)
  }
}

spec fn moves_one_shoe(before: Visit, after: Visit, moved: Foot, to: Spot) -> Bool {
  every foot: Foot {
    after.spot(foot) == if foot == moved { to } else { before.spot(foot) }
  }
}

pub fn Visit.tick(edit self) {
  // A stamp is given exactly when the player is at the counter, during their turn, with the stamps
  // that it needs, before closing. No stamp is ever taken away.
  claim every desk: Desk {
    @has_stamp(desk)
      == ((old self).has_stamp(desk) or (meets_clerk(old self, desk) and has_needs(old self, desk)))
  }

  // Whether or not the clerk stamps the form, the place is gone and the shoe is back on.
  claim every desk: Desk {
    if meets_clerk(old self, desk) and (old self).line(desk).called() is some(foot) {
      @spot(foot) == :worn
    }
  }

  // The clock moves by one tick, and each line is served for just as long. The winning stamp stops
  // both, and only its own place goes.
  spec was_open = not old @is_over()
  claim @now == old @now + if was_open and not @is_won() { 1 } else { 0 }
  claim every desk: Desk {
    has_met = meets_clerk(old self, desk)
    if was_open and not @is_won() {
      is_served_once(old self, self, desk, has_met)
    } else {
      @line(desk).places == (old self).line(desk).places[if has_met { 1 } else { 0 }..]
    }
  }

  // A shoe leaves its line only by meeting the clerk, or when its turn runs out.
  claim every foot: Foot {
    if was_open { @spot(foot) == spot_after_tick(old self, foot) }
  }

  // The log counts a loss for each shoe that leaves its line without the stamp, and no other.
  claim losses(self) == losses(old self) + newly_lost(old self, self)

  claim presses(self) == presses(old self)
  claim identical(@office, old @office)
  claim if old @is_over() { identical(self, old self) }

  if @is_over() { return }
  if is_at_counter(nearest(@now), @now) { @step_up(nearest(@now)) }

  // A win leaves no shoe in any line, so skipping the lines can't spare one.
  prove every foot: Foot {
    if @is_won() { @spot(foot) == :worn }
  }

  if @is_won() { return }

  @now += 1
  spec midway = self
  @serve_lines()

  // A meeting moves only the called shoe, and doesn't change whether the other's turn runs out.
  prove every foot: Foot {
    spot_after_serving(midway, foot, 5) == spot_after_tick(old self, foot)
  }

  // A place may be lost at the counter or by running out, but not both.
  prove every foot: Foot {
    loss(old self, self, foot) == loss(old self, midway, foot) + loss(midway, self, foot)
  }
}

spec fn meets_clerk(visit: Visit, desk: Desk) -> Bool {
  places = visit.line(desk).places
  not visit.is_over()
    and is_at_counter(desk, visit.now)
    and places.size > 0
    and places[0].holder is :shoe(_)
}

spec fn has_needs(visit: Visit, desk: Desk) -> Bool {
  every need in visit.office.clerk(desk).needs { visit.stamps[Int(need)] }
}

// A shoe whose owner has met the clerk leaves first. Then the front place gets one tick, and leaves
// if that ends its turn. Everyone else stays in order, ahead of any neighbor who joins.
spec fn is_served_once(before: Visit, after: Visit, desk: Desk, has_met: Bool) -> Bool {
  (was, now) = (before.line(desk), after.line(desk))
  front = if has_met { 1 } else { 0 }
  spent = if has_met { 1 } else { was.spent + 1 }
  is_turn_over = was.places.size > front and spent >= was.places[front].turn_length
  staying = was.places[if is_turn_over { front + 1 } else { front }..]
  now.places == staying + newcomers(before, desk, after.now, staying.size)
    and now.spent == if is_turn_over or staying.is_empty() { 0 } else { spent }
}

// The clerk's next neighbor, if they've come by this time and there's room.
spec fn newcomers(visit: Visit, desk: Desk, at: Int, line_size: Int) -> [Place] {
  next = visit.office.clerk(desk).neighbors.get(visit.admitted[Int(desk)]) else return []
  if at < next.comes_at or line_size >= full_line { return [] }
  [Place { ticket: visit.line(desk).next_ticket, holder: :neighbor(next), turn_length: next.takes }]
}

spec fn spot_after_tick(visit: Visit, foot: Foot) -> Spot {
  desk = nearest(visit.now)
  if meets_clerk(visit, desk) and visit.line(desk).called() == foot { return :worn }
  spot_after_serving(visit, foot, 5)
}

pub spec fn losses(visit: Visit) -> Int {
  visit.log.count(entry => entry.what == :missed or entry.what == :turned_away)
}

pub spec fn presses(visit: Visit) -> [Int] {
  visit.log.filter(entry => entry.is_press()).map(entry => entry.at)
}

spec fn newly_lost(before: Visit, after: Visit) -> Int {
  loss(before, after, :left) + loss(before, after, :right)
}

spec fn loss(before: Visit, after: Visit, foot: Foot) -> Int {
  :in_line(desk) = before.spot(foot) else return 0
  if after.spot(foot) == :in_line(desk) or after.has_stamp(desk) { 0 } else { 1 }
}

fn Visit.step_up(edit self, desk: Desk) {
  // Only the called shoe leaves, and whoever's next starts a whole turn.
  spec was = (old self).line(desk)
  claim if was.called() is not none {
    @line(desk).places == was.places[1..] and @line(desk).spent == 0
  }

  claim every other: Desk {
    other == desk or identical(@line(other), (old self).line(other))
  }

  claim every shoe: Foot {
    @spot(shoe) == if was.called() == shoe { :worn } else { (old self).spot(shoe) }
  }

  claim every other: Desk {
    is_earned = other == desk and was.called() is not none and has_needs(old self, desk)
    @has_stamp(other) == ((old self).has_stamp(other) or is_earned)
  }

  claim losses(self) == losses(old self) + newly_lost(old self, self)
  claim presses(self) == presses(old self)

  foot = @line(desk).called() else return
  @put_on(foot)
  if @has_papers_for(desk) {
    @stamps[Int(desk)] = true
    @record(:stamped, desk, foot)
  } else {
    @record(:turned_away, desk, foot)
  }
}

fn Visit.serve_lines(edit self) {
  // A shoe is set aside when its turn runs out, and otherwise stays where it is.
  claim every foot: Foot { @spot(foot) == spot_after_serving(old self, foot, 5) }
  claim every desk: Desk { is_served_once(old self, self, desk, false) }
  claim @stamps == old @stamps and @now == old @now and identical(@office, old @office)
  claim losses(self) == losses(old self) + newly_lost(old self, self)
  claim presses(self) == presses(old self)

  for done, desk in Desk.all {
    invariant every foot: Foot { @spot(foot) == spot_after_serving(old self, foot, done) }
    invariant every later in done..5 { identical(@lines[later], old @lines[later]) }
    invariant every later in done..5 { @admitted[later] == old @admitted[later] }
    invariant losses(self) == losses(old self) + newly_lost(old self, self)
    invariant presses(self) == presses(old self)
    invariant every served: Desk {
      if Int(served) < done { is_served_once(old self, self, served, false) }
    }

    @serve(desk)
    @admit_neighbor(desk)
  }
}

spec fn spot_after_serving(visit: Visit, foot: Foot, lines_served: Int) -> Spot {
  :in_line(desk) = visit.spot(foot) else return visit.spot(foot)
  waiting = visit.line(desk)
  runs_out = waiting.called() == foot and waiting.spent + 1 >= waiting.places[0].turn_length
  if runs_out and Int(desk) < lines_served { :set_aside(desk) } else { :in_line(desk) }
}

fn Visit.serve(edit self, desk: Desk) {
  if @line(desk).spent == 0 and @line(desk).called() is some(foot) { @record(:called, desk, foot) }
  if @lines[Int(desk)].serve() is some(:shoe(foot)) {
    @shoes[Int(foot)] = :set_aside(desk)
    @record(:missed, desk, foot)
  }
}

fn Visit.admit_neighbor(edit self, desk: Desk) {
  neighbor = @office.clerk(desk).neighbors.get(@admitted[Int(desk)]) else return
  if neighbor.comes_at > @now or @line(desk).places.size >= full_line { return }
  @lines[Int(desk)].join(:neighbor(neighbor), neighbor.takes)
  @admitted[Int(desk)] += 1
}

fn Visit.put_on(edit self, foot: Foot) {
  if @spot(foot) is :in_line(desk) { @lines[Int(desk)].withdraw(foot) }
  @shoes[Int(foot)] = :worn
}

fn Visit.record(edit self, what: Happening, desk: Desk, foot: Foot) {
  @log.push(Entry { at: @now, what, desk, foot })
}
