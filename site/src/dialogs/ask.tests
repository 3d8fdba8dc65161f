import test_tabs { BrowserTab, css, wait }
import ../page_helpers {
  another_tab, choose_day, hurry_to_end, hurry_to_report, open_game, perfect_monday, picture,
  play_day, press_at, saved_bests, start_day, start_game, stroll_to, text,
}

with test_tabs

fn ask_at(tab: BrowserTab, time: Str) {
  stroll_to(tab, time)
  tab.press("a")
}

fn steps(tab: BrowserTab) -> List<Text> { tab.texts(css(".ask li")) }

// With Ask open, this takes a step and asks again, so many times. Then it walks on to the report.
fn follow(tab: BrowserTab, step_count: Int) {
  for _ in 0..step_count {
    tab.click("Take the next step")
    tab.press("a")
  }

  expect tab.texts(css(".ask p"))[1] == "Just keep walking."
  expect text(tab, ".ask li, .ask button") == "Close"
  tab.click("Close")
  tab.click("Carry on")
  hurry_to_report(tab)
}

test "Ask lists a regular's presses, and takes the first only when told to" {
  set_time_limit(120s)
  tab = start_game()
  press_at(tab, ["9:05", "9:29"])
  ask_at(tab, "9:35")
  expect text(tab, ".ask p") == "A regular would be done by 1:32." and tab.is_focused("Close")
  expect steps(tab) == [
    "10:17 Leave a shoe at Tax",
    "10:29 Take your shoe out at Health",
    "10:53 Leave a shoe at Notary",
    "11:41 Leave a shoe at Records",
    "12:29 Leave a shoe at Health",
  ]

  tab.press("space")
  wait(5s)
  expect tab.count(css("dialog")) == 0 and text(tab, "[role=timer], .big") == "9:35 | Carry on"
  expect text(tab, ".helped") == "With help: one star"

  tab.click("Ask")
  tab.click("Take the next step")
  wait(5s)
  expect text(tab, "[role=timer], .shoes b, .big") == "10:17 | At Tax | At Health | Carry on"
  expect tab.count(css("dialog")) == 0 and tab.count(css(".box.stamped.desk-photo")) == 1

  // The stops on the way were kept, as they are in a stroll.
  for _ in 0..2 { tab.press("b") }
  expect text(tab, "[role=timer], .shoes b") == "10:00 | At Photo | At Health"
}

fn win_with_help(tab: BrowserTab) {
  ask_at(tab, "9:03")
  expect text(tab, ".ask p") == "A regular would be done by 12:32."
  expect text(tab, ".ask li b") == "9:05 | 9:41 | 10:17 | 10:53 | 11:29"
  follow(tab, 5)
  expect text(tab, "dialog .helped") == "With help: one star"
}

// Checks the report and Monday's tile, and starts the next try.
fn expect_monday_won(tab: BrowserTab, stars: Int, on_tile: Int) {
  expect text(tab, ".certificate p") == "As of 12:32, the bearer may keep a goat."
  expect tab.count(css(".merits .earned")) == stars
  tab.press("escape")
  before = picture(tab)
  for key in ["b", "a"] { tab.press(key) }
  expect picture(tab) == before

  tab.press("d")
  expect tab.count(css(".day-0 .earned")) == on_tile
    and text(tab, ".day-0 .result small") == "12:32"
  tab.click("Close")
  tab.click("See how it went")
  tab.click("Try again")
  tab.click("Start strolling")
}

test "a regular's steps win one star, and the same presses by hand win three, which are kept" {
  set_time_limit(180s)
  tab = start_game()
  win_with_help(tab)
  expect_monday_won(tab, 1, 1)
  play_day(tab, perfect_monday)
  expect text(tab, ".helped") == ""
  expect_monday_won(tab, 3, 3)
  win_with_help(tab)
  expect_monday_won(tab, 1, 3)
}

test "a look at Ask is help, even if every press is then made by hand" {
  set_time_limit(180s)
  tab = start_game()
  ask_at(tab, "9:03")
  tab.click("Close")
  tab.click("Carry on")
  play_day(tab, perfect_monday)
  expect text(tab, ".certificate p") == "As of 12:32, the bearer may keep a goat."
  expect text(tab, "dialog .helped") == "With help: one star"
  expect saved_bests(tab) == ["day 0: 1 stars, 12:32"]
}

test "asking in a second tab doesn't mark the first tab's try" {
  set_time_limit(180s)
  first = start_game()
  stroll_to(first, "9:02")
  first.press("p")
  second = another_tab()
  second.press("a")
  expect text(second, ".helped") == "With help: one star"
  second.close()

  first.click("Carry on")
  play_day(first, perfect_monday)
  expect text(first, ".certificate p") == "As of 12:32, the bearer may keep a goat."
  expect first.count(css(".merits .earned")) == 3 and text(first, ".helped") == ""
}

test "a regular's step leaves Hurry on" {
  tab = start_game()
  for key in ["h", "a"] { tab.press(key) }
  tab.click("Take the next step")
  expect text(tab, "[role=timer]") == "9:05" and tab.attribute("Hurry", "aria-pressed") == "true"
}

test "where a regular couldn't finish, Ask goes back to where they could" {
  set_time_limit(180s)
  tab = start_game()
  press_at(tab, ["9:53"])
  ask_at(tab, "11:57")
  expect text(tab, ".ask p") == "A regular couldn’t finish from here." and tab.is_focused("Close")
  tab.click("Go back to 10:12")
  expect text(tab, "[role=timer], .shoes b, .big") == "10:12 | At Notary | On your foot | Carry on"

  tab.press("a")
  expect text(tab, ".ask p") == "A regular would be done by 3:56."
  expect steps(tab)[..2] == ["10:17 Leave a shoe at Tax", "10:53 Take your shoe out at Notary"]
  follow(tab, 6)
  expect text(tab, ".certificate p") == "As of 3:56, the bearer may keep a goat."
}

test "a regular fetches a shoe that's been set aside" {
  set_time_limit(120s)
  tab = start_day(5)
  press_at(tab, ["9:17"])
  ask_at(tab, "11:02")
  expect text(tab, ".ask p") == "A regular would be done by 3:56."
  expect steps(tab).size == 6 and steps(tab)[0] == "11:17 Fetch your shoe at Tax"
  tab.click("Take the next step")
  expect text(tab, "[role=timer], .shoes b") == "11:17 | On your foot | On your foot"
}

test "going back to 9:00 from Ask starts afresh, with all three stars to win" {
  set_time_limit(180s)
  tab = start_day(10)
  ask_at(tab, "9:30")
  expect text(tab, ".ask p") == "A regular couldn’t finish from here."
  tab.click("Go back to 9:00")
  for key in ["b", "a"] { tab.press(key) }
  expect text(tab, ".briefing h2") == "Monday, week 3" and tab.count(css("dialog, .helped")) == 0

  tab.click("Start strolling")
  play_day(tab, ["9:05", "9:41", "11:17", "11:29", "12:53"])
  expect tab.has_text(css(".certificate p"), "As of 1:56")
    and tab.count(css(".merits .earned")) == 3
}

test "at 9:00, Ask gives the briefing's time, with or without chalk" {
  set_time_limit(180s)
  tab = open_game()
  for day in 0..15 {
    choose_day(tab, day)
    (_, time) = text(tab, ".patience").cut_text("done by ")
    for key in ["space", "p", "a"] { tab.press(key) }
    expect text(tab, ".ask p") == "A regular would be done by {time else "no time"}"
    tab.click("Close")
  }
}

test "once the day is lost, Ask opens the report" {
  set_time_limit(180s)
  tab = start_game()
  hurry_to_end(tab)
  tab.press("a")
  expect text(tab, "dialog h2") == "Come back tomorrow" and text(tab, ".helped") == ""
  tab.press("escape")
  wait(5s)
  expect tab.count(css("dialog")) == 0
}
