// The player's best result on each day that they've won.
import json { Json }
import ./attempt { Attempt }
import ./score { Merit }

// The most stars and the earliest finish, which may be from different tries.
pub data Best { stars: Int, finished_at: Int }
pub Best is Json

pub data Record { bests: Map<Int, Best> = Map() }
pub Record is Json

// Saved text may have been edited. A result that can't be read, or that no win could give, is left
// out, and the rest are kept.
pub fn Record.parse(text: Str) -> Record? {
  var record = Record {}
  for (day, best) in try readable_results(text) {
    if 1 <= best.stars <= Merit.all.size and best.finished_at >= 0 { record.add_win(day, best) }
  }

  record
}

// A Record as it's saved, with each day and its Best as a pair that hasn't been read yet.
data Unread { bests: List<json.RawJson> = [] }
Unread is Json

// A sound record is read whole. Stet needs that reading, to check that no later change to Record or
// Best loses what players have saved. A damaged one is read a result at a time.
fn readable_results(text: Str) -> List<(Int, Best)>? {
  if json.try_decode<Record>(text) is some(sound) {
    return sound.bests.map((day, best) => (day, best))
  }

  unread = try json.try_decode<Unread>(text)
  unread.bests.filter_map(pair => json.try_decode<(Int, Best)>(pair.text()))
}

pub fn Record.add_attempt(edit self, day: Int, attempt: Attempt, par: Int) {
  claim if not attempt.visit.is_won() { identical(self, old self) }

  // A win is entered with its own stars and time, except where an earlier one did better.
  spec earned = Best { stars: score.stars(attempt, par), finished_at: attempt.visit.now }
  spec earlier = (old @bests).get(day) else earned
  claim if attempt.visit.is_won() {
    @bests.get(day) is some(best)
      and best.stars == max(earned.stars, earlier.stars)
      and best.finished_at == min(earned.finished_at, earlier.finished_at)
  }

  claim every other: Int { other == day or @bests.get(other) == (old @bests).get(other) }

  // Help never puts a second star in the record.
  claim if attempt.is_helped and @bests.get(day) is some(best) {
    best.stars <= 1 or (old @bests).get(day)?.stars == best.stars
  }

  if attempt.visit.is_won() {
    @add_win(day, Best { stars: score.stars(attempt, par), finished_at: attempt.visit.now })
  }
}

pub fn Record.add_all(edit self, other: Record) {
  // No result of either record is lost or made worse.
  claim every day, best in old @bests { has_as_good(self, day, best) }
  claim every day, best in other.bests { has_as_good(self, day, best) }

  // Every star and time is one that either had for that day.
  claim every day, best in @bests {
    ((old @bests).get(day)?.stars == best.stars or other.bests.get(day)?.stars == best.stars)
      and ((old @bests).get(day)?.finished_at == best.finished_at
        or other.bests.get(day)?.finished_at == best.finished_at)
  }

  for day, best in other.bests { @add_win(day, best) }
}

// Whether adding the other record would gain no day, star or time.
pub fn Record.covers(self, other: Record) -> Bool {
  claim result == every day, win in other.bests { has_as_good(self, day, win) }

  other.bests.all((day, win) => {
    @bests.get(day) is some(best)
      and best.stars >= win.stars
      and best.finished_at <= win.finished_at
  })
}

fn Record.add_win(edit self, day: Int, win: Best) {
  claim has_as_good(self, day, win)

  // Playing again never costs a star or a time.
  claim every number, earlier in old @bests { has_as_good(self, number, earlier) }

  // Nor does it give one that wasn't earned, on this day or another.
  claim every other: Int { other == day or @bests.get(other) == (old @bests).get(other) }
  spec previous = (old @bests).get(day)
  claim @bests.get(day) is some(best)
    and (best.stars == win.stars or previous?.stars == best.stars)
    and (best.finished_at == win.finished_at or previous?.finished_at == best.finished_at)

  known = @bests.get(day) else win
  @bests[day] = Best {
    stars: max(known.stars, win.stars),
    finished_at: min(known.finished_at, win.finished_at),
  }
}

spec fn has_as_good(record: Record, day: Int, win: Best) -> Bool {
  best = record.bests.get(day) else return false
  best.stars >= win.stars and best.finished_at <= win.finished_at
}

// The first day that hasn't been won, or the last day if they all have.
pub fn Record.next_day(self, day_count: Int) -> Int {
  for day in 0..day_count {
    if not @bests.has(day) { return day }
  }

  day_count - 1
}
