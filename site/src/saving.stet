// When the day in progress and its result are saved. Watching a regular saves nothing.
import ./kept_day
import ./progress
import ./rules/calendar { days }
import ./rules/session { Session }

pub fn opening_session() -> Session {
  kept_day.load() else Session.briefing(progress.current.next_day(days.size))
}

pub fn keep(session: Session) {
  if session.is_own_day_under_way() { kept_day.keep(session.day_number, session.attempt) }
}

pub fn give_up(session: Session) {
  if session.is_own_day_under_way() { kept_day.give_up(session.day_number, session.attempt) }
}

pub fn finish(session: Session, par: Int) {
  if session.is_watching { return }

  // This comes first, in case the win needs the room.
  kept_day.clear()
  if session.attempt.visit.is_won() { progress.save_win(session.day_number, session.attempt, par) }
}
