// The session that's on the screen, and the ways to change it.
import ./rules/calendar { days }
import ./rules/session { Change, Session }
import ./saving
import ./speaker { Speaker }

// A lap takes 20 seconds.
const ticks_a_second = 15.0
const hurry_factor = 3.0

// A page that stalls picks up where it was, so that no turn goes by unseen.
const longest_frame_ms = 250.0

// This is read once, so the tab goes on with its own day whatever another keeps later.
pub var session = saving.opening_session()

pub live day = days[@session.day_number]
pub live visit = @session.attempt.visit
pub live button = @session.button()
pub live can_get_help = @session.can_get_help()

live plan = @day.plan()
pub live par = @plan.ends_at()

// The day is kept at every change, since a page that's thrown away gets no warning.
pub fn apply(change: Change) {
  @session.apply(change)
  saving.keep(@session)
}

fn leave_for(take next: Session) {
  saving.give_up(@session)
  @session = next
}

pub fn open_day(number: Int) { leave_for(Session.briefing(number)) }
pub fn restart() { open_day(@session.day_number) }
pub fn watch_a_regular() { leave_for(Session.watching(@session.day_number)) }

pub fn go_back(stop: Int) {
  if stop == 0 { restart() } else { apply(:go_back(stop)) }
}

pub fn pause() { @session.pause() }
pub fn toggle_pause() { @session.toggle_pause() }
pub fn toggle_hurry() { @session.toggle_hurry() }

pub fn pass_time(ticks: F64) {
  @session.tick_share += ticks
  while @session.tick_share >= 1.0 {
    @session.tick_share -= 1.0
    if @session.is_watching and @plan.presses_at(@visit.now) { apply(:press) }
    apply(:tick)
  }
}

pub fn end_day() {
  saving.finish(@session, @par)
  @session.end()
}

task stroll {
  run while @session.phase == :strolling

  await play_out_day()
}

fn play_out_day() {
  // The clock and the saving of a win don't depend on a device that may be out of order.
  claim never uses Speaker

  var last_frame = await Window.next_frame()
  while not @visit.is_over() {
    frame = await Window.next_frame()
    seconds = min(frame - last_frame, longest_frame_ms) / 1000.0
    pass_time(seconds * ticks_a_second * if @session.is_hurrying { hurry_factor } else { 1.0 })
    last_frame = frame
  }

  end_day()
}

task pause_when_away {
  loop {
    await Window.wait_for(["blur", "visibilitychange"])
    pause()
  }
}
