// The office's time. It's counted in whole ticks since opening, so a day plays out the same way at
// any frame rate.

pub const minute = 5
pub const hour = 60 * minute

const opening_hour = 9

// What the office clock shows, such as "9:05" or "1:30".
pub fn time_of_day(ticks: Int) -> Text {
  hours = (opening_hour + ticks / hour - 1) % 12 + 1
  "{hours}:{(ticks % hour / minute).zero_pad(2)}"
}

// A length of time, such as "40 min", "2 h" or "1 h 20 min".
pub fn length(ticks: Int) -> Text {
  (hours, minutes) = (ticks / hour, ticks % hour / minute)
  if hours == 0 { return "{minutes} min" }
  if minutes == 0 { "{hours} h" } else { "{hours} h {minutes} min" }
}

expect time_of_day(0) == "9:00"
expect time_of_day(4 * hour - 1) == "12:59"
expect time_of_day(4 * hour + 5 * minute) == "1:05"
expect length(40 * minute) == "40 min"
expect length(2 * hour) == "2 h"
expect length(80 * minute) == "1 h 20 min"
