// What's proved of a press and a tick. The game never runs this file. Its spec functions work each
// rule out again in their own way, so don't merge them with the code in visit.stet.
part of visit

spec fn follows_press_rules(before: Visit, after: Visit) -> Bool {
  if before.is_over() { return identical(after, before) }
  is_move_made(before, after)
    and acts_only_at(before, after, nearest(before.now))
    and keeps_stamps_and_time(before, after)
    // A place that's given up on purpose doesn't count as lost.
    and losses(after) == losses(before)
    // The log has every press that changes anything.
    and (identical(after, before) or presses(after) == presses(before) + [before.now])
}

// A dropped shoe goes behind everyone, and a reclaimed one leaves everyone else as they were.
spec fn is_move_made(before: Visit, after: Visit) -> Bool {
  desk = nearest(before.now)
  (was, now) = (before.line(desk), after.line(desk))
  match before.move() {
    :drop(foot) => {
      turn_length = before.office.patience
      place = Place { ticket: was.next_ticket, holder: :shoe(foot), turn_length }
      moves_one_shoe(before, after, foot, :in_line(desk))
        and now.places == was.places + [place]
        and now.spent == was.spent
    }
    :reclaim(foot) => moves_one_shoe(before, after, foot, :worn)
      and now.places == was.places.filter(place => place.holder != :shoe(foot))
      and now.spent == if was.called() == foot { 0 } else { was.spent }
    :keep_walking | :already_stamped | :barefoot => identical(after, before)
  }
}

spec fn moves_one_shoe(before: Visit, after: Visit, moved: Foot, to: Spot) -> Bool {
  every foot: Foot {
    after.spot(foot) == if foot == moved { to } else { before.spot(foot) }
  }
}

// Nothing happens at any other window, so a shoe can't be fetched from afar.
spec fn acts_only_at(before: Visit, after: Visit, here: Desk) -> Bool {
  keeps_lines = every other: Desk { other == here or after.line(other) == before.line(other) }
  keeps_lines and every foot: Foot {
    was = before.spot(foot)
    was == :worn or is_at(was, here) or after.spot(foot) == was
  }
}

spec fn keeps_stamps_and_time(before: Visit, after: Visit) -> Bool {
  after.stamps == before.stamps
    and after.now == before.now
    and identical(after.office, before.office)
}

spec fn follows_move_rules(visit: Visit, move: Move) -> Bool {
  here = nearest(visit.now)

  // A shoe can be reclaimed at its own window and nowhere else, unless it's about to earn a stamp.
  reclaims_rightly = every foot: Foot {
    (move == :reclaim(foot)) == (is_at(visit.spot(foot), here) and move != :keep_walking)
  }

  // A shoe that's worn can be left wherever there's no stamp or shoe yet.
  is_vacant = not visit.has_stamp(here) and every foot: Foot { not is_at(visit.spot(foot), here) }
  has_shoe_on = visit.spot(:left) == :worn or visit.spot(:right) == :worn
  drops_rightly = if move is :drop(foot) {
    is_vacant and visit.spot(foot) == :worn
  } else {
    not (is_vacant and has_shoe_on)
  }

  // Otherwise, with a shoe to leave or reclaim, a press is ignored in just these two cases.
  ignores_rightly = (move == :already_stamped) == visit.has_stamp(here)
    and (move == :keep_walking) == (call_lasts_until_mat(visit, here) and has_needs(visit, here))

  reclaims_rightly and drops_rightly and ignores_rightly
}

spec fn call_lasts_until_mat(visit: Visit, desk: Desk) -> Bool {
  waiting = visit.line(desk)
  if waiting.called() is none { return false }
  walk = stretch - counter_time - visit.now.floor_mod(stretch)
  walk <= 0
    or (waiting.spent + walk < waiting.places[0].turn_length
      and visit.now + walk < visit.office.closes_at)
}

spec fn follows_tick_rules(before: Visit, after: Visit) -> Bool {
  if before.is_over() { return identical(after, before) }
  stamps_just_what_is_earned(before, after)
    and returns_shoe_at_meeting(before, after)
    and serves_for_one_tick(before, after)
    and moves_shoes_by_turn(before, after)
    and logs_losses(before, after)
    and identical(after.office, before.office)
}

// A stamp is given exactly when the player is at the counter, during their turn, with the stamps
// that it needs, before closing. No stamp is ever taken away.
spec fn stamps_just_what_is_earned(before: Visit, after: Visit) -> Bool {
  every desk: Desk {
    after.has_stamp(desk)
      == (before.has_stamp(desk) or (meets_clerk(before, desk) and has_needs(before, desk)))
  }
}

// Whether or not the clerk stamps the form, the place is gone and the shoe is back on.
spec fn returns_shoe_at_meeting(before: Visit, after: Visit) -> Bool {
  every desk: Desk {
    if meets_clerk(before, desk) and before.line(desk).called() is some(foot) {
      after.spot(foot) == :worn
    }
  }
}

// The clock moves by one tick, and each line is served for just as long. The winning stamp stops
// both, and only its own place goes.
spec fn serves_for_one_tick(before: Visit, after: Visit) -> Bool {
  goes_on = not before.is_over() and not after.is_won()
  after.now == before.now + (if goes_on { 1 } else { 0 }) and every desk: Desk {
    has_met = meets_clerk(before, desk)
    if goes_on {
      is_served_once(before, after, desk, has_met)
    } else {
      after.line(desk).places == before.line(desk).places[if has_met { 1 } else { 0 }..]
    }
  }
}

// A shoe whose owner has met the clerk leaves first. Then the front place gets one tick, and leaves
// if that ends its turn. Everyone else stays in order, ahead of any neighbor who joins.
spec fn is_served_once(before: Visit, after: Visit, desk: Desk, has_met: Bool) -> Bool {
  (was, now) = (before.line(desk), after.line(desk))
  front = if has_met { 1 } else { 0 }
  spent = if has_met { 1 } else { was.spent + 1 }
  is_turn_over = was.places.size > front and spent >= was.places[front].turn_length
  staying = was.places[if is_turn_over { front + 1 } else { front }..]
  now.places == staying + newcomers(before, desk, after.now, staying.size)
    and now.spent == if is_turn_over or staying.is_empty() { 0 } else { spent }
}

// The clerk's next neighbor, if they've come by this time and there's room.
spec fn newcomers(visit: Visit, desk: Desk, at: Int, line_size: Int) -> [Place] {
  next = visit.office.clerk(desk).neighbors.get(visit.admitted[Int(desk)]) else return []
  if at < next.comes_at or line_size >= full_line { return [] }
  [Place { ticket: visit.line(desk).next_ticket, holder: :neighbor(next), turn_length: next.takes }]
}

// A shoe leaves its line only by meeting the clerk, or when its turn runs out.
spec fn moves_shoes_by_turn(before: Visit, after: Visit) -> Bool {
  every foot: Foot { after.spot(foot) == spot_after_tick(before, foot) }
}

spec fn spot_after_tick(visit: Visit, foot: Foot) -> Spot {
  desk = nearest(visit.now)
  if meets_clerk(visit, desk) and visit.line(desk).called() == foot { return :worn }
  spot_after_serving(visit, foot)
}

spec fn spot_after_serving(visit: Visit, foot: Foot) -> Spot {
  :in_line(desk) = visit.spot(foot) else return visit.spot(foot)
  waiting = visit.line(desk)
  runs_out = waiting.called() == foot and waiting.spent + 1 >= waiting.places[0].turn_length
  if runs_out { :set_aside(desk) } else { :in_line(desk) }
}

// The log counts a loss for each shoe that leaves its line without the stamp, and no other. It
// gains no press.
spec fn logs_losses(before: Visit, after: Visit) -> Bool {
  losses(after) == losses(before) + loss(before, after, :left) + loss(before, after, :right)
    and presses(after) == presses(before)
}

spec fn loss(before: Visit, after: Visit, foot: Foot) -> Int {
  :in_line(desk) = before.spot(foot) else return 0
  if after.spot(foot) == :in_line(desk) or after.has_stamp(desk) { 0 } else { 1 }
}

pub spec fn losses(visit: Visit) -> Int {
  visit.log.count(entry => entry.what == :missed or entry.what == :turned_away)
}

pub spec fn presses(visit: Visit) -> [Int] {
  visit.log.filter(entry => entry.is_press()).map(entry => entry.at)
}

spec fn meets_clerk(visit: Visit, desk: Desk) -> Bool {
  places = visit.line(desk).places
  not visit.is_over()
    and is_at_counter(desk, visit.now)
    and places.size > 0
    and places[0].holder is :shoe(_)
}

spec fn has_needs(visit: Visit, desk: Desk) -> Bool {
  every need in visit.office.clerk(desk).needs { visit.stamps[Int(need)] }
}

spec fn is_at(spot: Spot, desk: Desk) -> Bool { spot == :in_line(desk) or spot == :set_aside(desk) }

// The rest are about the two halves of a tick, from which the whole is proved.

// Only the called shoe leaves, and whoever's next starts a whole turn.
spec fn is_stepped_up(before: Visit, after: Visit, desk: Desk) -> Bool {
  (was, now) = (before.line(desk), after.line(desk))
  is_called = was.called() is not none
  moves_line = if is_called { now.places == was.places[1..] and now.spent == 0 } else { true }
  keeps_other_lines = every other: Desk {
    other == desk or identical(after.line(other), before.line(other))
  }

  returns_shoe = every foot: Foot {
    after.spot(foot) == if was.called() == foot { :worn } else { before.spot(foot) }
  }

  stamps_rightly = every other: Desk {
    is_earned = other == desk and is_called and has_needs(before, desk)
    after.has_stamp(other) == (before.has_stamp(other) or is_earned)
  }

  moves_line
    and keeps_other_lines
    and returns_shoe
    and stamps_rightly
    and logs_losses(before, after)
}

// A shoe is set aside when its turn runs out, and otherwise stays where it is.
spec fn are_lines_served(before: Visit, after: Visit) -> Bool {
  moves_shoes = every foot: Foot { after.spot(foot) == spot_after_serving(before, foot) }
  serves_lines = every desk: Desk { is_served_once(before, after, desk, false) }
  moves_shoes
    and serves_lines
    and keeps_stamps_and_time(before, after)
    and logs_losses(before, after)
}

// The same, partway through: the first `count` lines are served, and the others are as they were.
spec fn are_first_lines_served(before: Visit, after: Visit, count: Int) -> Bool {
  require count >= 0

  moves_shoes = every foot: Foot {
    after.spot(foot) == spot_after_first_lines(before, foot, count)
  }

  keeps_later_lines = every later in count..Desk.all.size {
    identical(after.lines[later], before.lines[later])
  }

  admits_none_later = every later in count..Desk.all.size {
    after.admitted[later] == before.admitted[later]
  }

  serves_lines = every desk: Desk {
    if Int(desk) < count { is_served_once(before, after, desk, false) }
  }

  moves_shoes
    and keeps_later_lines
    and admits_none_later
    and serves_lines
    and logs_losses(before, after)
}

spec fn spot_after_first_lines(visit: Visit, foot: Foot, count: Int) -> Spot {
  if visit.spot(foot) is :in_line(desk) and Int(desk) < count {
    spot_after_serving(visit, foot)
  } else {
    visit.spot(foot)
  }
}
