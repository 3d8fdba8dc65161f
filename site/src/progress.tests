import json
import random
import test_tabs { BrowserTab, css, open_blank_tab, wait }
import ./page_helpers {
  another_tab, hurry_to_report, nearly_won, open_game, open_on, perfect_monday, play_day,
  saved_bests, slow_monday, start_day, start_game, stroll_to, tally, text,
}
import ./rules/calendar { days }
import ./rules/clock { minute, time_of_day }
import ./rules/record { Best }

with test_tabs

test "a win is saved under its own day, and offers the next one unless it's the last" {
  set_time_limit(180s)
  (day, has_next) = each((1, true), (14, false))
  plan = days[day].plan()
  tab = start_day(day)
  times = plan.presses.map(time_of_day)
  play_day(tab, times.map(time => time[..]))
  expect saved_bests(tab) == ["day {day}: 3 stars, {time_of_day(plan.ends_at())}"]
  expect tab.is_visible("Next day") == has_next
}

test "a slow win is saved with two stars, and the page reopens on the next day" {
  set_time_limit(180s)
  tab = start_game()
  play_day(tab, slow_monday)
  expect text(tab, ".certificate p") == "As of 1:32, the bearer may keep a goat."
  tab.reload()
  expect text(tab, ".briefing h2") == "Tuesday, week 1"
  expect tally(tab) == "You have 1 of 15 permits, and 2 of 45 stars."
  tab.click("Days")
  expect tab.count(css(".day-0 .earned")) == 2 and tab.count(css(".day .earned")) == 2
  expect text(tab, ".day-0 .result small") == "1:32"
}

test "with all fifteen days won, the page opens on the last" {
  bests = Map.of(List.filled_by(15, day => day), day => (day, Best { stars: 1, finished_at: 1800 }))
  tab = open_blank_tab()
  tab.store(:local, "record", json.encode(Record { bests }))
  tab.visit("/")
  expect text(tab, ".briefing h2") == "Friday, week 3"
}

test "a day that's lost saves nothing" {
  set_time_limit(180s)
  tab = start_game()
  play_day(tab, perfect_monday[..4])
  expect tab.has_text(css(".certificate p"), "4 of 5 stamps") and saved_bests(tab).is_empty()
}

test "a slower win in a second tab keeps the first tab's better one" {
  set_time_limit(180s)
  (quick, slow) = (open_game(), another_tab())
  for tab in [quick, slow] { tab.click("Start strolling") }

  for time in ["9:05", "9:17", "9:41", "10:17", "10:41", "10:53", "11:29", "12:29"] {
    stroll_to(slow, time)
    if perfect_monday.has(time) { quick.press("space") }
    if slow_monday.has(time) { slow.press("space") }
  }

  hurry_to_report(slow)
  expect text(slow, ".certificate p") == "As of 1:32, the bearer may keep a goat."
  expect saved_bests(slow) == ["day 0: 3 stars, 12:32"]
}

test "a win is still reported when it can't be saved" {
  set_time_limit(180s)
  tab = start_game()
  tab.set_storage_full(true)
  play_day(tab, perfect_monday)
  expect text(tab, ".certificate h2") == "Permit granted" and saved_bests(tab).is_empty()
}

test "a win keeps one that another tab saved while this one was frozen" {
  set_time_limit(180s)
  tab = start_game()
  tab.store(:local, "record", `{"bests":[[5,{"stars":2,"finished_at":1500}]]}`, is_heard: false)
  play_day(tab, perfect_monday)
  expect saved_bests(tab) == ["day 5: 2 stars, 2:00", "day 0: 3 stars, 12:32"]
}

fn local_storage(tab: BrowserTab) -> Map<Text, Text?> {
  Map.of(tab.stored_keys(:local), key => (key, tab.stored(:local, key)))
}

// A killed browser has its files, but its local storage is as it was when that last reached the
// disk. slow/killed_browser.py kills a real one.
fn reopen_after_kill(tab: BrowserTab, on_disk: Map<Text, Text?>) {
  for key in tab.stored_keys(:local) { tab.store(:local, key, none, is_heard: false) }
  for key, value in on_disk { tab.store(:local, key, value, is_heard: false) }
  tab.reload()
}

type Event = win | reach_disk | reload | kill

test "every win is still there after a kill, however long ago storage reached the disk" {
  set_time_limit(120s)
  var rng = random.new(each(1, 2, 3))
  var events = Event.all.flat_map(event => [event; 4])
  rng.shuffle(edit events)

  tab = open_game()
  var on_disk = local_storage(tab), stars = [0, 0, 0]
  for event in events + [Event.kill] {
    match event {
      :win => {
        (day, is_helped) = (rng.below(stars.size), rng.below(2) == 0)
        open_on(tab, nearly_won(day, is_helped))
        tab.click("Carry on")
        wait(10s)
        tab.press("escape")
        stars[day] = max(stars[day], if is_helped { 1 } else { 3 })
      }
      :reach_disk => on_disk = local_storage(tab)
      :reload => tab.reload()
      :kill => reopen_after_kill(tab, on_disk)
    }

    tab.click("Days")
    for day, earned in stars {
      expect tab.count(css(".day-{day} .earned")) == earned
      expect text(tab, ".day-{day} .result small")
        == if earned == 0 { "" } else { time_of_day(nearly_won(day, false).now + minute) }
    }

    tab.click("Close")
  }
}

test "wins in two tabs at the same moment both outlast a kill" {
  set_time_limit(120s)
  (first, second) = (open_game(), another_tab())
  on_disk = local_storage(first)
  open_on(first, nearly_won(0, false))
  open_on(second, nearly_won(1, true))
  for tab in [first, second] { tab.click("Carry on") }
  wait(10s)
  second.close()
  reopen_after_kill(first, on_disk)
  expect saved_bests(first).sorted() == ["day 0: 3 stars, 12:32", "day 1: 1 stars, 1:20"]
}

test "a win outlasts a kill even if the record can't be read, or there's no room to mend it" {
  set_time_limit(120s)
  tab = open_game()
  is_full = each(false, true)
  tab.store(:local, "record", "goat")
  open_on(tab, nearly_won(0, false))
  on_disk = local_storage(tab)
  tab.click("Carry on")
  wait(10s)
  tab.store_file("win/damaged", "goat")
  tab.close()

  reopened = open_blank_tab()
  for key, value in on_disk { reopened.store(:local, key, value) }
  reopened.set_storage_full(is_full)
  reopened.visit("/")
  expect tally(reopened) == "You have 1 of 15 permits, and 3 of 45 stars."
}

test "receipts give a day its best stars and time, after the opening day has been chosen" {
  set_time_limit(120s)
  tab = open_game()
  for receipt in [
    `{"bests":[[0,{"stars":2,"finished_at":1360}]]}`,
    `{"bests":[[0,{"stars":1,"finished_at":1060}]]}`,
  ] {
    tab.store_file("win/{receipt}", receipt)
  }

  expect tab.stored(:local, "record") is none
  tab.reload()
  wait(1s)
  expect text(tab, ".briefing h2") == "Get five stamps before closing"
  expect tally(tab) == "You have 1 of 15 permits, and 2 of 45 stars."
  tab.click("Days")
  expect text(tab, ".day-0 .result small") == "12:32"
  tab.reload()
  expect text(tab, ".briefing h2") == "Tuesday, week 1"
}

test "a receipt has just its own win, and opening the page rewrites no record that has it" {
  set_time_limit(120s)
  tab = open_game()
  tab.store(:local, "record", `{"bests":[[0,{"stars":3,"finished_at":1360}]]}`)
  open_on(tab, nearly_won(0, true))
  tab.click("Carry on")
  wait(10s)
  receipt = `{"bests":[[0,{"stars":1,"finished_at":1060}]]}`
  expect tab.stored_file("win/{receipt}")?.text() == receipt

  // A save would leave out the damaged result.
  record = `{"bests":[[7,"won"],[0,{"stars":3,"finished_at":1060}]]}`
  tab.store(:local, "record", record)
  tab.reload()
  wait(1s)
  expect tab.stored(:local, "record") == record
}

test "a record and a kept day from before there were receipts are read" {
  tab = open_blank_tab()
  tab.store(:local, "record", `{"bests":[[0,{"stars":3,"finished_at":1060}]]}`)
  tab.store(:local, "day", `{"day":0,"now":366,"presses":[27,207],"is_helped":false}`)
  tab.visit("/")
  expect text(tab, "[role=timer], .form h2, .big")
    == "10:13 | Application to keep a goat | Carry on"
  expect tally(tab) == "You have 1 of 15 permits, and 3 of 45 stars."
}
