// The visit that's on the screen, and the loop that moves it on.
import ./kept_day
import ./progress
import ./rules/attempt { Attempt }
import ./rules/calendar { days }
import ./speaker { Speaker }

// A lap takes 20 seconds.
const ticks_a_second = 15.0
const hurry_factor = 3.0

// A page that stalls picks up where it was, so that no turn goes by unseen.
const longest_frame_ms = 250.0

pub type Phase = ready | strolling | paused | over

// What the red button does next. Space and a click on the courtyard do the same.
pub type Button = start | carry_on | move_shoe | stop_watching | see_report

table button_for(phase: Phase, is_watching: Bool) -> Button {
  :ready              | _     => :start
  :paused             | _     => :carry_on
  :strolling or :over | true  => :stop_watching
  :strolling          | false => :move_shoe
  :over               | false => :see_report
}

// This is read once, so the tab goes on with its own day whatever another keeps later.
var resumed = kept_day.load()

pub var day_number = @resumed?.0 else progress.current.next_day(days.size)
pub var attempt = @resumed?.1 else Attempt(days[@day_number].office())
pub var phase = if @resumed is none { Phase.ready } else { Phase.paused }
pub var is_hurrying = false

// While the player watches, the planner does the pressing, and nothing is saved.
pub var is_watching = false

// The part of the next tick that has gone by, which keeps the walk smooth.
pub var tick_share = 0.0

pub live day = days[@day_number]
pub live visit = @attempt.visit
pub live button = button_for(@phase, @is_watching)
pub live is_own_day_under_way = not @is_watching and @phase is :strolling | :paused

// Whether Back and Ask do anything.
pub live can_get_help = not @is_watching and @phase != :ready and not @visit.is_won()

live plan = @day.plan()
pub live par = @plan.ends_at()

// Every way of playing the day ends with this, since a page that's thrown away gets no warning.
fn keep_day() {
  if @is_own_day_under_way { kept_day.keep(@day_number, @attempt) }
}

pub fn open_day(number: Int) {
  if @is_own_day_under_way { kept_day.give_up(@day_number, @attempt) }
  @day_number = number
  @attempt = Attempt(days[number].office())
  @phase = :ready
  @is_hurrying = false
  @is_watching = false
  @tick_share = 0.0
}

pub fn restart() { open_day(@day_number) }

pub fn go_back(stop: Int) {
  if stop == 0 {
    restart()
    return
  }

  @attempt.go_back(stop)
  @phase = :paused
  @is_hurrying = false
  @tick_share = 0.0
  keep_day()
}

pub fn mark_helped() {
  @attempt.mark_helped()
  keep_day()
}

// Strolls on in an instant, and presses once.
pub fn take_step(at: Int) {
  @attempt.press_at(at)
  @tick_share = 0.0
  keep_day()
}

pub fn watch_a_regular() {
  restart()
  @is_watching = true
  @phase = :strolling
}

pub fn carry_on() {
  @phase = :strolling
  keep_day()
}

pub fn move_shoe() {
  @attempt.press()
  keep_day()
}

pub fn pause() {
  if @phase == :strolling { @phase = :paused }
}

pub fn toggle_pause() {
  if @phase == :paused { @phase = :strolling } else { pause() }
}

pub fn toggle_hurry() { @is_hurrying = not @is_hurrying }

task stroll {
  run while @phase == :strolling

  await play_out_day()
}

fn play_out_day() {
  // The clock and the saving of a win don't depend on a device that may be out of order.
  claim never uses Speaker

  var last_frame = await Window.next_frame()
  while not @visit.is_over() {
    frame = await Window.next_frame()
    advance(min(frame - last_frame, longest_frame_ms) / 1000.0)
    last_frame = frame
  }

  if not @is_watching {
    // This comes first, in case the win needs the room.
    kept_day.clear()
    if @visit.is_won() { progress.save_win(@day_number, @attempt, @par) }
  }

  @phase = :over
}

fn advance(seconds: F64) {
  @tick_share += seconds * ticks_a_second * if @is_hurrying { hurry_factor } else { 1.0 }
  while @tick_share >= 1.0 {
    @tick_share -= 1.0
    if @is_watching and @plan.presses_at(@visit.now) { @attempt.press() }
    @attempt.tick()
    keep_day()
  }
}

task pause_when_away {
  loop {
    await Window.wait_for(["blur", "visibilitychange"])
    pause()
  }
}
