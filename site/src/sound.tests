import test_tabs
import ./playing { open_game, stroll_for, text }

with test_tabs

test "the page stays muted after a reload" {
  tab = open_game()
  tab.reload()
  expect tab.attribute("Mute", "aria-pressed") == "true"
}

test "the day goes on while notes play" {
  set_time_limit(120s)
  tab = open_game()
  tab.click("Mute")
  expect tab.attribute("Mute", "aria-pressed") == "false"
  tab.click("Start strolling")
  tab.click("Leave a shoe at Photo")
  stroll_for(70)
  expect text(tab, ".news") == "Thunk! Photo stamped your form."
}
