// A try that's under way, in a form that can be saved. The day is played again from its presses, so
// whatever was saved, the lines, shoes and stamps that come back are ones that the rules made.
import json { Json }
import ./attempt { Attempt, played, replayed, same_presses_same_try }
import ./calendar { days }
import ./visit { presses }

// `presses` has the time of each press that did something, in order.
pub data Bookmark { day: Int, now: Int, presses: List<Int>, is_helped: Bool }
pub Bookmark is Json { is_saved = true }

pub fn Bookmark.new(day: Int, attempt: Attempt) -> Bookmark {
  claim result.day == day and result.now == attempt.visit.now
  claim result.presses == presses(attempt.visit) and result.is_helped == attempt.is_helped

  Bookmark {
    day,
    now: attempt.visit.now,
    presses: attempt.visit.log.filter(entry => entry.is_press()).map(entry => entry.at),
    is_helped: attempt.is_helped,
  }
}

// Saved text may have been edited. This returns none unless it marks a try that's under way.
pub fn Bookmark.reopen(self) -> Attempt? {
  claim if result is some(attempt) { is_bookmark_of(self, attempt) }

  // A try that's under way always comes back whole, with its stops and its help.
  claim every left: Attempt {
    if is_bookmark_of(self, left) { identical(result, some(left)) }
  }

  day = try days.get(@day)
  var attempt = Attempt(day.office())
  for done, at in @presses {
    invariant identical(some(attempt.visit), played(day.office(), @presses[..done]))
    invariant not attempt.is_helped and identical(attempt.visit.office, day.office())

    attempt.press_at(at)
  }

  attempt.stroll_until(@now)
  if @is_helped { attempt.mark_helped() }
  prove identical(some(attempt.visit), replayed(day.office(), @presses, @now))
  prove every left: Attempt {
    if is_bookmark_of(self, left) { identical(attempt, left) }
  } by {
    if is_bookmark_of(self, left) { same_presses_same_try(attempt, left) }
  }

  if attempt.visit.is_over() or Bookmark(@day, attempt) != self { none } else { attempt }
}

spec fn is_bookmark_of(bookmark: Bookmark, attempt: Attempt) -> Bool {
  day = days.get(bookmark.day) else return false
  identical(attempt.visit.office, day.office())
    and not attempt.visit.is_over()
    and bookmark.now == attempt.visit.now
    and bookmark.presses == presses(attempt.visit)
    and bookmark.is_helped == attempt.is_helped
}
