// What the keys and the small buttons do, and which dialog is open.
import widgets/shortcuts { Command }
import ./play

pub type Order = press | pause | hurry | restart | help
pub type Overlay = help

pub var overlay: Overlay? = none

pub const all: List<Command<Order>> = [
  Command { id: Order.press, label: "Leave or reclaim a shoe", keys: "space" },
  Command { id: Order.pause, label: "Pause to plan", keys: "p" },
  Command { id: Order.hurry, label: "Hurry the day along", keys: "h" },
  Command { id: Order.restart, label: "Start the day over", keys: "r" },
  Command { id: Order.help, label: "How to play", keys: "?" },
]

pub fn obey(order: Order) {
  match order {
    :press => play.press()
    :pause => play.toggle_pause()
    :hurry => play.toggle_hurry()
    :restart => play.restart()
    :help => open(:help)
  }
}

fn open(chosen: Overlay) {
  play.pause()
  @overlay = chosen
}

pub fn close_overlay() { @overlay = none }
