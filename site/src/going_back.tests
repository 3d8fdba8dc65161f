// Back on the page: where it goes, what it forgets and what it costs.
import random
import test_tabs { BrowserTab, css, wait }
import ./page_helpers {
  hurry_to_end, open_game, perfect_monday, picture, play_day, press_at, start_day, start_game,
  stroll_for, stroll_to, text,
}

with test_tabs

test "Back goes a stop at a time, and the day goes on from there" {
  set_time_limit(120s)
  tab = start_game()
  press_at(tab, ["9:05", "9:41"])
  stroll_to(tab, "10:13")
  tab.press("b")
  expect text(tab, "[role=timer], .big") == "10:12 | Carry on"
  expect tab.count(css(".box.stamped.desk-photo")) == 1

  tab.click("Back")
  expect text(tab, "[role=timer], .shoes b") == "10:00 | At Photo | At Records"
  expect tab.count(css(".box.stamped")) == 0
  for _ in 0..2 { tab.press("b") }
  expect text(tab, "[role=timer], .shoes b") == "9:36 | At Photo | On your foot"

  tab.click("Carry on")
  expect text(tab, ".news") == ""
  stroll_to(tab, "10:07")
  expect tab.count(css(".box.stamped")) == 0
  stroll_to(tab, "10:09")
  expect text(tab, ".news") == "Thunk! Photo stamped your form."
}

// Strolls for 80 minutes, with presses at moments that the seed settles.
fn wander(tab: BrowserTab, seed: Int) {
  var rng = random.new(seed)
  tab.click("Carry on")
  for _ in 0..8 {
    stroll_for(10)
    if rng.below(2) == 0 { tab.press("space") }
  }

  tab.press("p")
}

test "Back shows the page as it was, and the same presses lead to the same page again" {
  set_time_limit(180s)
  number = each(0, 8, 14)
  tab = start_day(number)
  press_at(tab, ["9:17"])
  stroll_to(tab, "9:30")
  tab.press("b")
  at_stop = picture(tab)
  wander(tab, number)
  later = picture(tab)

  // It's about 10:44, and the stop was at 9:24.
  for _ in 0..7 { tab.press("b") }
  expect picture(tab) == at_stop
  wander(tab, number)
  expect picture(tab) == later
}

test "Back works after a lost day, and the next report forgets what came after" {
  set_time_limit(180s)
  tab = start_game()
  tab.click("Hurry")
  press_at(tab, ["3:54"])
  wait(5s)
  expect tab.count(css(".stint")) == 1
  tab.press("escape")
  tab.press("b")
  wait(5s)
  expect text(tab, "[role=timer], .big") == "3:48 | Carry on" and tab.count(css("dialog")) == 0
  expect tab.attribute("Hurry", "aria-pressed") == "false" and tab.count(css(".shutter.shut")) == 0

  tab.click("Carry on")
  wait(6s)
  expect text(tab, "dialog h2") == "Come back tomorrow" and tab.count(css(".stint")) == 0
}

test "Back just as the shutters fall keeps the report from opening" {
  set_time_limit(180s)
  tab = start_game()
  hurry_to_end(tab)
  tab.press("b")
  wait(5s)
  expect text(tab, "[role=timer]") == "3:48" and tab.count(css("dialog")) == 0
}

test "going back to 9:00 is a Restart" {
  tab = open_game()
  briefing = picture(tab)
  tab.click("Start strolling")
  press_at(tab, [each("9:00", "9:12")])
  tab.press("b")
  expect picture(tab) == briefing
}

fn expect_no_help(tab: BrowserTab) {
  before = picture(tab)
  for key in ["b", "a"] { tab.press(key) }
  for label in ["Back", "Ask"] { tab.click(label) }
  expect picture(tab) == before and text(tab, ".toolbar .idle") == "Back | Ask"
}

test "there's no help at the briefing, after a win or while watching" {
  set_time_limit(180s)
  tab = open_game()
  expect_no_help(tab)
  tab.click("Start strolling")
  expect text(tab, ".toolbar .idle") == ""
  play_day(tab, perfect_monday)
  tab.press("escape")
  expect_no_help(tab)

  tab.click("See how it went")
  tab.click("Watch a regular")
  stroll_to(tab, "9:30")
  expect_no_help(tab)
  tab.press("p")
  expect_no_help(tab)
}

test "a try that has gone back is helped until the day starts afresh" {
  set_time_limit(120s)
  tab = start_game()
  stroll_to(tab, "9:30")
  expect text(tab, ".helped") == ""
  for _ in 0..2 { tab.press("b") }
  tab.press("d")
  tab.click(css(".day-0"))
  expect text(tab, ".helped") == "With help: one star" and text(tab, "[role=timer]") == "9:12"
  tab.press(each("b", "r"))
  expect text(tab, ".helped") == ""
}

test "a perfect day that has gone back saves its time and one star" {
  set_time_limit(180s)
  tab = start_game()
  press_at(tab, ["9:05", "9:17"])
  tab.press("b")
  tab.click("Carry on")
  play_day(tab, perfect_monday[1..])
  expect text(tab, ".certificate p") == "As of 12:32, the bearer may keep a goat."
  expect text(tab, "dialog .helped") == "With help: one star"
  expect tab.count(css(".merits .earned")) == tab.count(css(".merits li:first-child .earned")) == 1
  expect tab.stored(:local, "record") == `{"bests":[[0,{"stars":1,"finished_at":1060}]]}`
}
