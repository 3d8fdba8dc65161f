import random
import test_tabs { BrowserTab, css, wait }
import ./page_helpers {
  another_tab, choose_day, hurry_to_end, hurry_to_report, open_game, perfect_monday, picture,
  play_day, press_at, start_day, start_game, stroll_to, text,
}

with test_tabs

fn standing(tab: BrowserTab) -> Text { text(tab, "[role=timer], .shoes b, .big") }

const first_monday = "Get five stamps before closing"
const first_tuesday = "Tuesday, week 1"

fn expect_briefing(tab: BrowserTab, heading: Str) {
  expect text(tab, ".briefing h2") == heading and text(tab, ".big") == "Start strolling"
  expect text(tab, "[role=timer]") == "9:00" and tab.count(css(".walker .sneaker")) == 2
}

test "a reload in mid-stroll gives the day back paused, and it can still earn three stars" {
  set_time_limit(180s)
  tab = start_game()
  press_at(tab, perfect_monday[..2])
  stroll_to(tab, "10:13")
  tab.reload()
  expect standing(tab) == "10:13 | On your foot | At Records | Carry on"
  expect tab.count(css(".box.stamped")) == tab.count(css(".box.stamped.desk-photo")) == 1

  tab.click("Carry on")
  play_day(tab, perfect_monday[2..])
  expect text(tab, ".certificate p") == "As of 12:32, the bearer may keep a goat."
  expect tab.count(css(".merits .earned")) == 3 and tab.count(css(".stint")) == 5
  tab.reload()
  expect_briefing(tab, first_tuesday)
}

test "a tab that's closed comes back with no time gone, Hurry off and no dialog" {
  set_time_limit(180s)
  closed = start_game()
  press_at(closed, ["9:53"])
  closed.click("Hurry")
  closed.set_frame_rate(15)
  stroll_to(closed, "12:00")
  closed.click("Days")
  closed.close()
  wait(1m)

  tab = another_tab()
  wait(5s)
  expect standing(tab) == "12:00 | By Notary | On your foot | Carry on"
  expect tab.attribute("Hurry", "aria-pressed") == "false" and tab.count(css("dialog")) == 0
  tab.click("Carry on")
  press_at(tab, ["12:53"])
  expect text(tab, ".shoes b") == "On your foot | On your foot"
}

test "a later day is kept through two reloads, and its win goes on its own tile" {
  set_time_limit(180s)
  tab = start_day(10)
  press_at(tab, ["9:05", "9:41"])
  stroll_to(tab, "10:40")
  tab.press("p")
  paused = picture(tab)
  for _ in 0..2 { tab.reload() }
  expect picture(tab) == paused and text(tab, "[role=timer]") == "10:40"
  choose_day(tab, 10)
  expect picture(tab) == paused
  tab.reload()
  expect picture(tab) == paused

  tab.click("Carry on")
  play_day(tab, ["11:17", "11:29", "12:53"])
  tab.press("escape")
  tab.click("Days")
  expect tab.count(css(".day-10 .earned")) == 3 and text(tab, ".day-10 .result small") == "1:56"
  tab.reload()
  expect_briefing(tab, first_monday)
}

type Ending = restart | other_day | back_to_opening | closing_time

test "a day that's restarted, left for another or lost is no longer kept" {
  set_time_limit(180s)
  tab = start_game()
  press_at(tab, ["9:05"])
  stroll_to(tab, "9:30")
  if each(false, true) {
    tab.reload()
    tab.click("Carry on")
  }

  match each(Ending.restart, :other_day, :back_to_opening, :closing_time) {
    :restart => tab.press("r")
    :other_day => { choose_day(tab, 1) }
    :back_to_opening => for _ in 0..3 { tab.press("b") }
    :closing_time => hurry_to_end(tab)
  }

  tab.reload()
  expect_briefing(tab, first_monday)
}

test "a day is kept from the moment that it starts, and a press from the moment that it's made" {
  tab = start_game()
  tab.reload()
  expect standing(tab) == "9:00 | On your foot | On your foot | Carry on"
  for _ in 0..2 { tab.press("space") }
  tab.reload()
  expect standing(tab) == "9:00 | At Photo | On your foot | Carry on"
}

test "a kept day that can't be read leaves the page and the record as they'd be without it" {
  set_time_limit(180s)
  tab = start_game()
  play_day(tab, perfect_monday)
  tab.click("Next day")
  tab.click("Start strolling")
  stroll_to(tab, "9:30")
  tab.press("p")
  expect tab.stored(:local, "day") is not none

  for nonsense in [
    "goat",
    "",
    "null",
    "[]",
    `{"day":1,"now":150}`,
    `{"day":15,"now":150,"presses":[],"is_helped":false}`,
    `{"day":1,"now":9223372036854775807,"presses":[],"is_helped":false}`,
    `{"day":1,"now":150,"presses":[900],"is_helped":false}`,
  ] {
    tab.store(:local, "day", nonsense)
    tab.reload()
    expect_briefing(tab, first_tuesday)
  }

  tab.click("Days")
  expect tab.count(css(".day-0 .earned")) == 3 and text(tab, ".day-0 .result small") == "12:32"
}

fn pause_monday_at_half_past() -> BrowserTab {
  tab = start_game()
  press_at(tab, ["9:05"])
  stroll_to(tab, "9:30")
  tab.press("p")
  tab
}

fn pause_tuesday_at_twenty_past(tab: BrowserTab) {
  choose_day(tab, 1)
  tab.click("Start strolling")
  stroll_to(tab, "9:20")
  tab.press("p")
}

// Which day a new tab opens on, and at what time.
fn opening() -> Text {
  tab = another_tab()
  shown = text(tab, "[role=timer], .form h2, .big")
  tab.close()
  shown
}

const kept_tuesday = "9:20 | Application to paint a door blue | Carry on"

test "a new tab opens on the day that was played last, and an open one goes on with its own" {
  set_time_limit(120s)
  first = pause_monday_at_half_past()
  monday = picture(first)
  second = another_tab()
  expect standing(second) == "9:30 | At Photo | On your foot | Carry on"
  pause_tuesday_at_twenty_past(second)
  expect picture(first) == monday and opening() == kept_tuesday

  first.click("Carry on")
  stroll_to(first, "9:40")
  first.press("p")
  expect opening() == "9:40 | Application to keep a goat | Carry on"
  expect text(second, "[role=timer], .form h2, .big") == kept_tuesday
}

test "an old tab that's looked at, restarted or closed leaves the day that was played since" {
  set_time_limit(120s)
  old_tab = pause_monday_at_half_past()
  pause_tuesday_at_twenty_past(another_tab())
  old_tab.hide()
  old_tab.show()
  for key in ["h", "?", "escape", "d", "escape", "r", "r"] {
    old_tab.press(key)
    expect opening() == kept_tuesday
  }

  old_tab.close()
  expect opening() == kept_tuesday
}

test "carrying on or asking makes an old tab's day the kept one, before any time has passed" {
  set_time_limit(120s)
  old_tab = pause_monday_at_half_past()
  for key in ["a", "escape"] { old_tab.press(key) }
  pause_tuesday_at_twenty_past(another_tab())
  old_tab.press(each("space", "a"))
  expect opening() == "9:30 | Application to keep a goat | Carry on"
}

test "a restart in a second tab drops the day, unless the first has played on" {
  set_time_limit(120s)
  (first, second) = (pause_monday_at_half_past(), another_tab())
  has_played_on = each(false, true)
  if has_played_on {
    first.click("Carry on")
    stroll_to(first, "9:40")
    first.press("p")
  }

  second.press("r")
  expect opening()
    == if has_played_on {
      "9:40 | Application to keep a goat | Carry on"
    } else {
      "9:00 | Application to keep a goat | Start strolling"
    }
}

test "watching a regular keeps nothing, and leaves another tab's day kept" {
  set_time_limit(180s)
  watcher = start_game()
  hurry_to_report(watcher)
  watcher.click("Watch a regular")
  stroll_to(watcher, "9:30")
  for key in ["p", "space", "p"] { watcher.press(key) }
  expect opening() == "9:00 | Application to keep a goat | Start strolling"

  pause_tuesday_at_twenty_past(another_tab())
  for key in ["p", "h"] { watcher.press(key) }
  stroll_to(watcher, "12:32")
  wait(2s)
  expect watcher.count(css(".box.stamped")) == 5
  watcher.click("Stop watching, and try it")
  expect opening() == kept_tuesday
}

test "with storage full, the day plays just as it does with room" {
  set_time_limit(180s)
  (full, roomy) = (open_game(), open_game(browser: "other"))
  full.set_storage_full(true)
  for tab in [full, roomy] { tab.click("Start strolling") }
  for time in perfect_monday {
    press_at(full, [time])
    roomy.press("space")
    expect picture(full) == picture(roomy)
  }

  expect full.stored(:local, "day") is none and roomy.stored(:local, "day") is not none
  roomy.close()
  hurry_to_report(full)
  expect text(full, ".certificate p") == "As of 12:32, the bearer may keep a goat."
}

test "if storage fills up partway, a reload doesn't give an earlier moment" {
  set_time_limit(120s)
  tab = pause_monday_at_half_past()
  tab.set_storage_full(true)
  tab.click("Carry on")
  stroll_to(tab, "9:40")
  tab.reload()
  expect_briefing(tab, first_monday)
}

// Returns the size of a filler that leaves from 31 to 50 characters. A day that has just begun
// takes 51, and Chromium holds about 5 MiB.
fn fill_until_day_is_refused(tab: BrowserTab) -> Int {
  var size = 5 * 1024 * 1024 - 400
  loop {
    tab.store(:local, "filler", "x".repeat(size))
    tab.press("space")
    is_refused = tab.stored(:local, "day") is none
    tab.press("r")
    if is_refused { return size }
    size += 20
  }
}

test "a kept day never takes the room that its win needs" {
  set_time_limit(180s)
  tab = open_game()

  // This moves the test to Chromium, since the simulated browser has no quota.
  _ = tab.bounding_box(css(".big"))

  // There's room for the 72 characters of this day, or the 52 of its record, but not both.
  tab.store(:local, "filler", "x".repeat(fill_until_day_is_refused(tab) - 50))
  tab.click("Start strolling")
  press_at(tab, perfect_monday)
  stroll_to(tab, "12:30")
  expect tab.stored(:local, "day") is not none
  hurry_to_report(tab)
  expect tab.stored(:local, "record") == `{"bests":[[0,{"stars":3,"finished_at":1060}]]}`
}

test "a reload doesn't wash off help, even with Ask still open" {
  set_time_limit(180s)
  tab = pause_monday_at_half_past()
  tab.press(each("a", "b"))
  tab.reload()
  expect text(tab, ".helped") == "With help: one star" and tab.count(css("dialog")) == 0
  tab.click("Carry on")
  play_day(tab, perfect_monday[1..])
  expect tab.stored(:local, "record") == `{"bests":[[0,{"stars":1,"finished_at":1060}]]}`
}

test "Back reaches the stops from before a reload, and what it forgets stays forgotten" {
  set_time_limit(120s)
  tab = start_game()
  press_at(tab, ["9:05", "9:41"])
  stroll_to(tab, "10:13")
  tab.reload()
  for _ in 0..4 { tab.press("b") }
  expect standing(tab) == "9:36 | At Photo | On your foot | Carry on"
  tab.reload()
  expect standing(tab) == "9:36 | At Photo | On your foot | Carry on"
}

test "a regular's step is kept" {
  tab = start_game()
  tab.press("a")
  tab.click("Take the next step")
  tab.reload()
  expect standing(tab) == "9:05 | At Photo | On your foot | Carry on"
}

test "a lost day is kept again once the player goes back into it" {
  set_time_limit(120s)
  tab = start_game()
  hurry_to_report(tab)
  tab.click("Go back to 10:12")
  tab.reload()
  expect text(tab, "[role=timer], .big") == "10:12 | Carry on"
  expect text(tab, ".helped") == "With help: one star"
}

// At five frames a second, each frame is a whole number of ticks, so the two tabs keep in step.
test "a reload does just what a pause does, at any moment of random play" {
  set_time_limit(180s)
  day = each(2, 8, 14)
  var rng = random.new(day)
  (reloader, pauser) = (start_day(day), start_day(day, browser: "other"))
  for round in 0..8 {
    wait(200ms * rng.between(1, 60))
    for key in if round == 5 { ["space", "b"] } else { ["space", "p"] } { pauser.press(key) }
    for key in if round == 5 { ["space", "b"] } else { ["space", "h"] } { reloader.press(key) }
    reloader.reload()
    expect picture(reloader) == picture(pauser)
    for tab in [reloader, pauser] { tab.click("Carry on") }
  }
}
