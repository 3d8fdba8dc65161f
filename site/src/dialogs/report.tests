import test_tabs { BrowserTab, css, wait }
import ../page_helpers {
  hurry_to_end, hurry_to_report, perfect_monday, play_day, start_day, start_game, stroll_to, text,
}

with test_tabs

// On a seven-hour day, a minute is one unit wide, and the chart starts at 40.
fn bar(tab: BrowserTab, selector: Str) -> List<Text> {
  ["x", "width"].filter_map(name => tab.attribute(css("{selector} rect"), name))
}

test "a perfect day earns the permit and three stars, and leads to the next" {
  set_time_limit(180s)
  tab = start_game()
  play_day(tab, perfect_monday)
  tab.press("space")
  expect text(tab, ".certificate p") == "As of 12:32, the bearer may keep a goat."
  expect tab.count(css(".merits .earned")) == 3 and tab.has_text(css(".merits"), "regular’s 12:32")
  expect text(tab, ".foot-left .stint") == "Photo | Tax | Health"
  expect text(tab, ".foot-right .stint") == "Records | Notary"
  expect tab.count(css(".wasted")) == 0
  expect text(tab, "dialog button") == "Watch a regular | Try again | Next day"

  tab.click("Next day")
  expect text(tab, ".briefing h2") == "Tuesday, week 1"
  expect text(tab, ".form h2") == "Application to paint a door blue"
}

test "closing ends the day, and the report shows the wasted wait" {
  set_time_limit(180s)
  tab = start_game()
  play_day(tab, ["9:06", "9:54"])
  expect text(tab, ".certificate p")
    == "The shutters came down at 4:00, with 1 of 5 stamps on your form."
  expect tab.count(css(".merits .earned")) == 0 and not tab.is_visible("Next day")
  expect bar(tab, ".foot-left .desk-photo:not(.wasted)") == ["46", "62"]
  expect bar(tab, ".foot-right .desk-notary.wasted") == ["94", "121"]

  tab.press("escape")
  expect tab.count(css(".shutter.shut")) == 5
  tab.click("See how it went")
  tab.click("Try again")
  expect text(tab, "[role=timer]") == "9:00" and tab.count(css(".box .inked")) == 0
}

test "a regular shows how it's done, and the player gets no credit" {
  set_time_limit(180s)
  tab = start_game()
  hurry_to_report(tab)
  tab.click("Watch a regular")
  tab.press("p")
  tab.click("Carry on")
  tab.click("Hurry")
  wait(30s)
  expect text(tab, "[role=timer]") == "12:32" and tab.count(css(".box .inked")) == 5
  expect tab.count(css("dialog")) == 0 and tab.stored(:local, "record") is none

  tab.click("Stop watching, and try it")
  tab.click("Start strolling")
  wait(3s)
  expect tab.count(css(".walker .sneaker")) == 2
}

test "Space carries on with a regular who's paused, and then stops watching" {
  set_time_limit(180s)
  tab = start_game()
  hurry_to_report(tab)
  tab.click("Watch a regular")
  stroll_to(tab, "9:30")
  tab.press("p")
  expect text(tab, ".big") == "Carry on"
  tab.press("space")
  stroll_to(tab, "9:33")
  expect text(tab, ".shoes b, .big") == "At Photo | On your foot | Stop watching, and try it"
  tab.press("space")
  expect text(tab, "[role=timer], .briefing h2") == "9:00 | Get five stamps before closing"
  expect tab.stored(:local, "day") is none
}

test "restarting, trying again and watching a regular all keep to the day" {
  set_time_limit(180s)
  tab = start_day(2)
  stroll_to(tab, "9:15")
  tab.press("r")
  expect text(tab, ".briefing h2") == "Wednesday, week 1"

  tab.click("Start strolling")
  hurry_to_report(tab)
  tab.click("Try again")
  expect text(tab, ".briefing h2") == "Wednesday, week 1"

  tab.click("Start strolling")
  hurry_to_report(tab)
  tab.click("Watch a regular")
  expect text(tab, ".form h2") == "Application to sell lemonade"
  tab.click("Hurry")
  wait(40s)
  expect text(tab, "[role=timer]") == "1:56" and tab.count(css(".box .inked")) == 5

  tab.click("Stop watching, and try it")
  expect text(tab, ".briefing h2") == "Wednesday, week 1"
}

test "a report that's closed at once stays closed, and the next try's opens by itself" {
  set_time_limit(180s)
  tab = start_game()
  hurry_to_end(tab)
  tab.press("space")
  expect text(tab, "dialog h2") == "Come back tomorrow"
  tab.press("escape")
  wait(5s)
  expect tab.count(css("dialog")) == 0

  tab.click("Restart")
  tab.click("Start strolling")
  hurry_to_end(tab)
  wait(5s)
  expect text(tab, "dialog h2") == "Come back tomorrow"
}

test "the report doesn't open over Days, or once Days is closed, until it's asked for" {
  set_time_limit(180s)
  tab = start_game()
  hurry_to_end(tab)
  tab.press("d")
  wait(5s)
  expect text(tab, "dialog h2") == "Three weeks of paperwork"
  tab.click("Close")
  wait(5s)
  expect tab.count(css("dialog")) == 0
  tab.press("space")
  expect text(tab, "dialog h2") == "Come back tomorrow"
}

test "a lost day's report goes back to where a regular could finish, each time it's lost" {
  set_time_limit(180s)
  tab = start_game()
  hurry_to_report(tab)
  expect text(tab, "dialog button") == "Watch a regular | Go back to 10:12 | Try again"
  tab.press("escape")
  tab.press("b")
  expect text(tab, "[role=timer], .big") == "3:48 | Carry on"
  expect tab.attribute("Hurry", "aria-pressed") == "false"

  tab.click("Carry on")
  wait(6s)
  expect text(tab, "dialog .helped") == "With help: one star"
  tab.click("Go back to 10:12")
  wait(5s)
  expect text(tab, "[role=timer], .big") == "10:12 | Carry on" and tab.count(css("dialog")) == 0
}

// What a player might open, and close again, before the report comes.
type Glance = nothing | report_by_key | report_by_button | report_by_courtyard | days | help

fn take_a_glance(tab: BrowserTab, glance: Glance) {
  match glance {
    :nothing => return
    :report_by_key => tab.press("space")
    :report_by_button => tab.click("See how it went")
    :report_by_courtyard => tab.click(css(".stage"))
    :days => tab.press("d")
    :help => tab.press("?")
  }

  wait(200ms)
  expect tab.count(css("dialog")) == 1
  tab.press("escape")
}

test "the report opens by itself just once, and only if it hasn't been seen" {
  set_time_limit(180s)
  (first, second, is_seen) = each<(Glance, Glance, Bool)>(
    (:nothing, :nothing, false),
    (:days, :help, false),
    (:report_by_key, :days, true),
    (:help, :report_by_button, true),
    (:report_by_courtyard, :report_by_key, true),
  )

  tab = start_game()
  hurry_to_end(tab)
  take_a_glance(tab, first)
  take_a_glance(tab, second)
  expect tab.count(css("dialog")) == 0
  wait(5s)
  expect tab.count(css(".certificate")) == if is_seen { 0 } else { 1 }
  tab.press("escape")

  for later in Glance.all {
    take_a_glance(tab, later)
    wait(5s)
    expect tab.count(css("dialog")) == 0
  }
}
