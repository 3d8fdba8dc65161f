import test_tabs { css, wait }
import ./playing { open_game, start_game, stroll_for, text }

with test_tabs

test "Space starts, and then leaves one shoe however long it's held" {
  tab = open_game()
  tab.focus("Start strolling")
  tab.press("space")
  tab.key_down("space")
  tab.key_repeat("space")
  tab.key_up("space")
  expect text(tab, ".shoes b") == "At Photo | On your foot"
}

test "Space leaves a shoe, once, whichever button was clicked last" {
  tab = start_game()
  tab.press("space")
  expect text(tab, ".shoes b") == "At Photo | On your foot"
  tab.click("Hurry")
  tab.press("space")
  expect text(tab, ".shoes b") == "On your foot | On your foot"
  expect tab.attribute("Hurry", "aria-pressed") == "true"
}

test "Space with Shift still down leaves a shoe, and doesn't restart the day" {
  tab = open_game()
  tab.click("Restart")
  tab.press("space")
  stroll_for(15)
  tab.press("shift+space")
  expect text(tab, ".shoes b") == "At Tax | On your foot"
}

test "Space leaves a shoe and does nothing else, whatever is held and whatever has the focus" {
  set_time_limit(120s)
  tab = start_game()
  tab.focus(each("Leave a shoe at Photo", "Pause", "Hurry", "Restart", "Mute", "Days", "Help"))
  tab.press(each("space", "shift+space", "ctrl+space", "alt+space"))
  expect text(tab, ".shoes b") == "At Photo | On your foot" and tab.count(css("dialog")) == 0
  expect text(tab, "[aria-pressed=true]") == "Mute"
}

test "Enter works the button that has the focus, and leaves no shoe" {
  tab = start_game()
  tab.focus("Hurry")
  tab.press("enter")
  expect tab.attribute("Hurry", "aria-pressed") == "true"
  expect text(tab, ".shoes b") == "On your foot | On your foot"
}

test "R restarts, and ? explains" {
  tab = start_game()
  tab.press("r")
  expect tab.is_visible("Start strolling")
  tab.press("?")
  expect text(tab, "dialog h2") == "How to play"
}

test "a pause stops the clock, and carrying on leaves no shoe" {
  tab = start_game()
  wait(2300ms)
  tab.press("p")
  wait(1m)
  expect text(tab, "[role=timer]") == "9:06"
  tab.press("space")
  wait(1300ms)
  expect text(tab, "[role=timer]") == "9:10" and tab.count(css(".place .sneaker")) == 0
}

test "hurrying triples the pace" {
  set_time_limit(120s)
  tab = start_game()
  tab.press("h")
  wait(10300ms)
  expect text(tab, "[role=timer]") == "10:32"
}

test "a restart brings back the morning and both shoes, and waits" {
  tab = start_game()
  tab.press("space")
  tab.click("Hurry")
  stroll_for(10)
  tab.click("Restart")
  wait(5s)
  expect text(tab, "[role=timer]") == "9:00" and tab.count(css(".walker .sneaker")) == 2
  expect tab.is_visible("Start strolling") and tab.attribute("Hurry", "aria-pressed") == "false"
}

test "the help pauses the day, and keeps its keys to itself" {
  tab = start_game()
  tab.click("Help")
  tab.press("p")
  wait(10s)
  tab.click("Got it")
  expect text(tab, "[role=timer]") == "9:00" and tab.is_visible("Carry on")
}
