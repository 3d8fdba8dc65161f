import json
import random
import test_tabs { BrowserTab, css, open_blank_tab, wait }
import ../box_helpers { fits_across, holds, widened }
import ../page_helpers { hurry_to_end, hurry_to_report, press_at, start_game, stroll_to, text }
import ../rules/record { Record }

with test_tabs

test "any day can be chosen, and one without chalk gives no estimates" {
  tab = start_game()
  tab.press("space")
  tab.press("d")
  tab.click("Friday, week 1: whistle after dusk, 0 stars")
  expect tab.count(css(".walker .sneaker")) == 2
  tab.click("Start strolling")
  tab.click("Leave a shoe at Photo")
  expect text(tab, ".slate") == "? | ? | ? | ? | ?" and tab.count(css(".timeline")) == 0
  expect text(tab, ".shoes small") == "waiting | ready to leave"
  expect 0 < tab.count(css(".close-up .folder")) == tab.count(css(".queue.desk-photo .folder"))
}

test "choosing today, by key or by click, leaves the day paused as it stood" {
  set_time_limit(120s)
  tab = start_game()
  press_at(tab, ["9:05"])
  stroll_to(tab, "9:30")
  tab.press("d")
  if each(true, false) { tab.press("space") } else { tab.click(css(".day-0")) }
  expect tab.count(css("dialog")) == 0 and text(tab, "[role=timer]") == "9:30"
  expect text(tab, ".shoes b") == "At Photo | On your foot"

  tab.click("Carry on")
  stroll_to(tab, "10:07")
  expect tab.count(css(".box .inked")) == 0
  stroll_to(tab, "10:08")
  wait(200ms)
  expect text(tab, ".news") == "Thunk! Photo stamped your form."
}

test "choosing today starts it afresh once it's over" {
  set_time_limit(120s)
  tab = start_game()
  hurry_to_end(tab)
  wait(2s)
  tab.press("escape")
  tab.press("d")
  tab.click(css(".day-0"))
  expect text(tab, "[role=timer]") == "9:00" and text(tab, ".big") == "Start strolling"
}

test "choosing today while watching a regular starts the player's own try" {
  set_time_limit(120s)
  tab = start_game()
  hurry_to_report(tab)
  tab.click("Watch a regular")
  stroll_to(tab, "9:30")
  tab.press("d")
  tab.click(css(".day-0"))
  expect text(tab, "[role=timer]") == "9:00" and tab.count(css(".walker .sneaker")) == 2
  tab.click("Start strolling")
  expect text(tab, ".big") == "Leave a shoe at Photo"
}

// Opens Days with each of these days won with three stars, at its time to beat. A touch screen
// gets larger type.
fn open_days(won: [Int], is_touch: Bool) -> BrowserTab {
  bests = Map.of(won, day => (day, Best { stars: 3, finished_at: days[day].plan().ends_at() }))
  tab = open_blank_tab()
  if is_touch { tab.add_touch_screen() }
  tab.store(:local, "record", json.encode(Record { bests }))
  tab.visit("/")
  tab.press("d")
  tab
}

test "on a phone, the tiles of fifteen won days all lie within the dialog's width" {
  set_time_limit(120s)
  tab = open_days(List.filled_by(days.size, day => day), each(true, false))
  (width, height) = each((320, 568), (390, 844))
  tab.resize(width, height)
  expect not tab.overflows_horizontally(css("html, dialog, .day"))
  dialog = tab.bounding_box(css("dialog"))
  for tile in tab.bounding_boxes(css(".day")) { expect fits_across(dialog, tile) }
  expect text(tab, ".day-2 small") == "Wednesday | 1:56"
}

// Whether nothing has to be scrolled to sideways, each tile holds all its parts, and no time
// touches a star.
fn are_tiles_whole(tab: BrowserTab) -> Bool {
  tiles = tab.bounding_boxes(css(".day"))
  stars = tab.bounding_boxes(css(".day .star svg"))
  times = tab.bounding_boxes(css(".result small"))
  words = tab.bounding_boxes(css(".day > small, .day > b"))
  not tab.overflows_horizontally(css("html, dialog, .weeks, .day, .day > *"))
    and (words + stars + times).all(part => tiles.any(tile => holds(tile, part)))
    and times.all(time => not stars.any(star => star.overlaps(widened(time, 3.0))))
}

// The type grows with the window's height too, so a narrow, tall one is the most cramped.
test "every tile is whole at any size from 320 wide, whichever days are won" {
  set_time_limit(180s)
  (won_count, is_touch) = each((15, true), (15, false), (1, true), (7, true))
  var rng = random.new(won_count)
  var numbers = List.filled_by(days.size, day => day)
  rng.shuffle(edit numbers)
  tab = open_days(numbers[..won_count], is_touch)

  var cramped = List<(Int, Int)>()
  for least in 320..1120 by 40 {
    (width, height) = (least + rng.below(40), rng.between(320, 1400))
    tab.resize(width, height)
    if not are_tiles_whole(tab) { cramped.push((width, height)) }
  }

  expect cramped == []
}
