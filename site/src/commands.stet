// What the keys and the small buttons do, and which dialog is open.
import widgets/shortcuts { Command }
import ./play
import ./rules/visit { Entry }
import ./sound

pub type Order = press | pause | hurry | back | ask | restart | sound | days | help
pub type Overlay = ask | days | help | report

pub var overlay: Overlay? = none

// The clock never runs behind a dialog.
tested claim @overlay is none or play.session.phase != :strolling

live has_report = play.button == :see_report

// Whether the report has been opened since the day ended.
var is_report_seen = false

pub const all: List<Command<Order>> = [
  Command { id: Order.press, label: "Leave or reclaim a shoe", keys: "space" },
  Command { id: Order.pause, label: "Pause to plan", keys: "p" },
  Command { id: Order.hurry, label: "Hurry the day along", keys: "h" },
  Command { id: Order.back, label: "Go back in time", keys: "b" },
  Command { id: Order.ask, label: "Ask a regular", keys: "a" },
  Command { id: Order.restart, label: "Start the day over", keys: "r" },
  Command { id: Order.sound, label: "Mute or unmute", keys: "m" },
  Command { id: Order.days, label: "Choose a day", keys: "d" },
  Command { id: Order.help, label: "How to play", keys: "?" },
]

pub fn obey(order: Order) {
  match order {
    :press => press_button()
    :pause => play.toggle_pause()
    :hurry => play.toggle_hurry()
    :back => if play.can_get_help { play.go_back_to_stop(play.session.attempt.previous_stop()) }
    :ask => if play.can_get_help {
      open(if @has_report { :report } else { :ask })
    }
    :restart => play.restart()
    :sound => sound.toggle()
    :days => open(:days)
    :help => open(:help)
  }
}

fn press_button() {
  match play.button {
    :start | :carry_on => play.apply(:stroll_on)
    :move_shoe => play.apply(:press)
    :stop_watching => play.restart()
    :see_report => open(:report)
  }
}

fn open(chosen: Overlay) {
  play.pause()
  @overlay = chosen
  if chosen == :ask { play.apply(:ask) }
  if chosen == :report { @is_report_seen = true }
}

pub fn close_overlay() { @overlay = none }

pub fn go_to_day(number: Int) {
  close_overlay()
  if number == play.session.day_number and play.session.is_own_day_under_way() { return }
  play.open_day(number)
}

pub fn go_back_to_stop(number: Int) {
  close_overlay()
  play.go_back_to_stop(number)
}

pub fn take_step(step: Entry) {
  close_overlay()
  play.apply(:take_step(step))
}

pub fn watch_a_regular() {
  close_overlay()
  play.watch_a_regular()
}

// The wait lets the last stamp land, or the shutters fall, before the report covers them.
task show_report {
  run while @has_report

  @is_report_seen = false
  await sleep(1200ms)
  if @overlay is none and not @is_report_seen { open(:report) }
}
