import random
import test_tabs { BrowserTab, css, wait }
import ./page_helpers { open_game, picture, start_day, start_game, stroll_for, stroll_to, text }

with test_tabs

test "Space starts, and then leaves one shoe however long it's held" {
  tab = open_game()
  tab.focus("Start strolling")
  tab.press("space")
  tab.key_down("space")
  tab.key_repeat("space")
  tab.key_up("space")
  expect text(tab, ".shoes b") == "At Photo | On your foot"
}

test "Space leaves a shoe, once, whichever button was clicked last" {
  tab = start_game()
  tab.press("space")
  expect text(tab, ".shoes b") == "At Photo | On your foot"
  tab.click("Hurry")
  tab.press("space")
  expect text(tab, ".shoes b") == "On your foot | On your foot"
  expect tab.attribute("Hurry", "aria-pressed") == "true"
}

test "Space with Shift still down leaves a shoe, and doesn't restart the day" {
  tab = open_game()
  tab.click("Restart")
  tab.press("space")
  stroll_for(15)
  tab.press("shift+space")
  expect text(tab, ".shoes b") == "At Tax | On your foot"
}

test "Space leaves a shoe and does nothing else, whatever is held and whatever has the focus" {
  set_time_limit(120s)
  tab = start_game()
  tab.focus(
    each(
      "Leave a shoe at Photo",
      "Pause",
      "Hurry",
      "Back",
      "Ask",
      "Restart",
      "Mute",
      "Days",
      "Help",
    )
  )
  tab.press(each("space", "shift+space", "ctrl+space", "alt+space"))
  expect text(tab, ".shoes b") == "At Photo | On your foot" and tab.count(css("dialog")) == 0
  expect text(tab, "[aria-pressed=true]") == "Mute"
}

test "Enter works the button that has the focus, and leaves no shoe" {
  tab = start_game()
  tab.focus("Hurry")
  tab.press("enter")
  expect tab.attribute("Hurry", "aria-pressed") == "true"
  expect text(tab, ".shoes b") == "On your foot | On your foot"
}

test "R restarts, and ? explains" {
  tab = start_game()
  tab.press("r")
  expect tab.is_visible("Start strolling")
  tab.press("?")
  expect text(tab, "dialog h2") == "How to play"
}

test "a pause stops the clock, and carrying on leaves no shoe" {
  tab = start_game()
  wait(2300ms)
  tab.press("p")
  wait(1m)
  expect text(tab, "[role=timer]") == "9:06"
  tab.press("space")
  wait(1300ms)
  expect text(tab, "[role=timer]") == "9:10" and tab.count(css(".place .sneaker")) == 0
}

test "hurrying triples the pace" {
  set_time_limit(120s)
  tab = start_game()
  tab.press("h")
  wait(10300ms)
  expect text(tab, "[role=timer]") == "10:32"
}

test "at the briefing, H turns Hurry on and P does nothing" {
  set_time_limit(120s)
  tab = open_game()
  for key in ["h", "p"] { tab.press(key) }
  expect tab.attribute("Hurry", "aria-pressed") == "true"
  expect tab.attribute("Pause", "aria-pressed") == "false"
  tab.click("Start strolling")
  wait(10300ms)
  expect text(tab, "[role=timer]") == "10:32"
}

test "a restart brings back the morning and both shoes, and waits" {
  tab = start_game()
  tab.press("space")
  tab.click("Hurry")
  stroll_for(10)
  tab.click("Restart")
  wait(5s)
  expect text(tab, "[role=timer]") == "9:00" and tab.count(css(".walker .sneaker")) == 2
  expect tab.is_visible("Start strolling") and tab.attribute("Hurry", "aria-pressed") == "false"
}

test "the help pauses the day, and keeps its keys to itself" {
  tab = start_game()
  tab.click("Help")
  tab.press("p")
  wait(10s)
  tab.click("Got it")
  expect text(tab, "[role=timer]") == "9:00" and tab.is_visible("Carry on")
}

test "opening Days stops the clock" {
  tab = start_game()
  stroll_to(tab, "9:30")
  tab.press("d")
  wait(10s)
  tab.click("Close")
  expect text(tab, "[role=timer]") == "9:30" and text(tab, ".big") == "Carry on"
}

// Each way to look at Days or the help, named for how the player gets back to today.
type Look = space | enter | tile | close | escape | got_it | escape_from_help

fn take_a_look(tab: BrowserTab, look: Look, day: Int) {
  tab.press(if look is :got_it | :escape_from_help { "?" } else { "d" })
  wait(2s)
  match look {
    :space => tab.press("space")
    :enter => tab.press("enter")
    :tile => tab.click(css(".day-{day}"))
    :close => tab.click("Close")
    :got_it => tab.click("Got it")
    :escape | :escape_from_help => tab.press("escape")
  }
}

test "a look at Days or the help does just what a pause does, however it ends" {
  set_time_limit(180s)

  // These are one of each weekday, from all three weeks.
  day = each(0, 3, 6, 9, 12)
  var rng = random.new(day), looks = Look.all.map(look => look)
  rng.shuffle(edit looks)

  (looker, pauser) = (start_day(day), start_day(day, browser: "other"))
  for look in looks {
    stroll_for(rng.below(45))
    for tab in [looker, pauser] { tab.press("space") }
    pauser.press("p")
    take_a_look(looker, look, day)
    expect picture(looker) == picture(pauser)
    for tab in [looker, pauser] { tab.click("Carry on") }
  }

  stroll_for(15)
  expect picture(looker) == picture(pauser)
}
