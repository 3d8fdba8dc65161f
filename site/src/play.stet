// The session that's on the screen, and the ways to change it.
import ./rules/calendar { days }
import ./rules/session { Change, Session }
import ./saving

// This is read once, so the tab goes on with its own day whatever another keeps later.
pub var session = saving.opening_session()

// The part of the next tick that has gone by, which keeps the walk smooth. It's apart from the
// session because it changes on every frame, which would slow all that reads the session.
pub var tick_share = 0.0

pub live day = days[@session.day_number]
pub live visit = @session.attempt.visit
pub live button = @session.button()
pub live can_get_help = @session.can_get_help()

live plan = @day.plan()
pub live par = @plan.ends_at()

// The day is kept at every change, since a page that's thrown away gets no warning.
pub fn apply(change: Change) {
  @session.apply(change)
  if change.is_jump() { @tick_share = 0.0 }
  saving.keep(@session)
}

fn leave_for(take next: Session) {
  saving.give_up(@session)
  @session = next
  @tick_share = 0.0
}

pub fn open_day(number: Int) { leave_for(Session.briefing(number)) }
pub fn restart() { open_day(@session.day_number) }
pub fn watch_a_regular() { leave_for(Session.watching(@session.day_number)) }

pub fn go_back_to_stop(number: Int) {
  if number == 0 { restart() } else { apply(:go_back(number)) }
}

pub fn pause() { @session.pause() }
pub fn toggle_pause() { @session.toggle_pause() }
pub fn toggle_hurry() { @session.toggle_hurry() }

pub fn pass_time(ticks: F64) {
  @tick_share += ticks
  while @tick_share >= 1.0 {
    @tick_share -= 1.0
    if @session.is_watching and @plan.presses_at(@visit.now) { apply(:press) }
    apply(:tick)
  }
}

pub fn end_day() {
  saving.finish(@session, @par)
  @session.end()
}
