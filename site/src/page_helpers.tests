// The steps and questions that page tests share. Most of those tests play the first day.
//
// There, clerks wait for 45 minutes, and the office closes at 4:00. Health needs Tax and Records,
// and Notary needs Photo and Tax. The player reaches the five mats at :08, :20, :32, :44 and :56.
import json
import test_tabs { BrowserTab, becomes_true, css, open_tab, wait }
import ./rules/bookmark { Bookmark }
import ./rules/calendar { days }
import ./rules/clock { minute, time_of_day }
import ./rules/record { Record }

// A test that makes a sound has to move to Chromium, which is slower, so this mutes the page.
pub fn open_game(browser: Str = "tab") -> BrowserTab {
  tab = open_tab("/", browser: browser)
  tab.set_frame_rate(5)
  tab.press("m")
  tab
}

// This shares the first tab's storage, so it's muted already.
pub fn another_tab() -> BrowserTab {
  tab = open_tab("/")
  tab.set_frame_rate(5)
  tab
}

pub fn start_game() -> BrowserTab {
  tab = open_game()
  tab.click("Start strolling")
  tab
}

// Days are numbered from 0.
pub fn choose_day(tab: BrowserTab, number: Int) {
  tab.click("Days")
  tab.click(css(".day-{number}"))
}

pub fn start_day(number: Int, browser: Str = "tab") -> BrowserTab {
  tab = open_game(browser: browser)
  choose_day(tab, number)
  tab.click("Start strolling")
  tab
}

// What's kept of a day that's played as a regular would, one minute before it's won.
pub fn nearly_won(day: Int, is_helped: Bool) -> Bookmark {
  plan = days[day].plan()
  Bookmark { day, now: plan.ends_at() - minute, presses: plan.presses, is_helped }
}

// Reloads with this as the kept day.
pub fn open_on(tab: BrowserTab, bookmark: Bookmark) {
  tab.store(:local, "day", json.encode(bookmark))
  tab.reload()
  tab.set_frame_rate(5)
}

pub fn text(tab: BrowserTab, selector: Str) -> Text { tab.texts(css(selector)).join(" | ") }

// What Days says that the player has won.
pub fn tally(tab: BrowserTab) -> Text {
  tab.click("Days")
  shown = text(tab, ".tally")
  tab.click("Close")
  shown
}

pub fn saved_bests(tab: BrowserTab) -> List<Text> {
  stored = tab.stored(:local, "record") else return []
  json.decode<Record>(stored).bests
    .map((day, best) => "day {day}: {best.stars} stars, {time_of_day(best.finished_at)}")
}

// All the words on the page, and how many there are of each thing that's only drawn.
pub fn picture(tab: BrowserTab) -> (Text, List<Int>) {
  drawn = [".place", ".folder", ".sneaker", ".set-aside", ".inked", "[aria-pressed=true]"]
  (tab.screen(), drawn.map(selector => tab.count(css(selector))))
}

// Three of the office's minutes pass in each second.
pub fn stroll_for(minutes: Int) { wait(1s * minutes / 3) }

fn minutes_after_opening(time: Str) -> Int {
  [hours, minutes] =
    time.split(':').list().filter_map(digits => digits.to_int()) else panic("that isn't a time")
  (hours - 9).floor_mod(12) * 60 + minutes
}

// Strolls until the clock shows a time such as "9:30".
pub fn stroll_to(tab: BrowserTab, time: Str) {
  // Reading the clock on every frame is slow, so most of the way is one wait.
  gap = minutes_after_opening(time) - minutes_after_opening(text(tab, "[role=timer]"))
  if gap > 2 and tab.attribute("Hurry", "aria-pressed") == "false" { stroll_for(gap - 2) }
  expect becomes_true(3m, () => text(tab, "[role=timer]") == time)
}

// Strolls to each of these times, and presses there.
pub fn press_at(tab: BrowserTab, times: [Str]) {
  for time in times {
    stroll_to(tab, time)
    tab.press("space")
  }
}

// Hurries on to the moment that the day ends, before the report has opened.
pub fn hurry_to_end(tab: BrowserTab) {
  tab.click("Hurry")
  expect becomes_true(1m, () => text(tab, ".big") == "See how it went")
}

pub fn hurry_to_report(tab: BrowserTab) {
  tab.click("Hurry")
  for _ in 0..10 {
    wait(5s)
    if tab.count(css(".certificate")) == 1 { return }
  }

  panic("the report never came")
}

// Presses at each of these times on the clock, and hurries on to the report.
pub fn play_day(tab: BrowserTab, times: [Str]) {
  press_at(tab, times)
  hurry_to_report(tab)
}

// Photo, Records, Tax, Notary and Health, which are stamped at 10:08, 10:44, 11:20, 11:56 and
// 12:32.
pub const perfect_monday: [Str] = ["9:05", "9:41", "10:17", "10:53", "11:29"]

// Records isn't stamped until 12:44, which puts Health a lap behind, at 1:32.
pub const slow_monday: [Str] = ["9:05", "9:17", "10:41", "10:53", "12:29"]
