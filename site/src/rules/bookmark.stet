// A try that's under way, in a form that can be saved. The day is played again from its presses, so
// whatever was saved, the lines, shoes and stamps that come back are ones that the rules made.
import json { Json }
import ./attempt { Attempt }
import ./calendar { days }

// `presses` has the time of each press that did something, in order.
pub data Bookmark { day: Int, now: Int, presses: List<Int>, is_helped: Bool }
pub Bookmark is Json { is_saved = true }

pub fn Bookmark.new(day: Int, attempt: Attempt) -> Bookmark {
  Bookmark {
    day,
    now: attempt.visit.now,
    presses: attempt.visit.log.filter(entry => entry.is_press()).map(entry => entry.at),
    is_helped: attempt.is_helped,
  }
}

// Saved text may have been edited. This returns none unless it marks a try that's under way.
pub fn Bookmark.reopen(self) -> Attempt? {
  day = try days.get(@day)
  var attempt = Attempt(day.office())
  for at in @presses { attempt.press_at(at) }
  attempt.stroll_until(@now)
  if @is_helped { attempt.mark_helped() }
  if attempt.visit.is_over() or Bookmark(@day, attempt) != self { none } else { attempt }
}
