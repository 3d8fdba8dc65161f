// Playing a day on the page: the clock, and what a press does to the shoes.
import test_tabs { css, wait }
import ./page_helpers { open_game, start_day, start_game, stroll_for, text }

with test_tabs

test "nothing moves until the player starts, and starting leaves no shoe" {
  tab = open_game()
  wait(10s)
  tab.click("Start strolling")
  expect tab.is_visible("Leave a shoe at Photo") and tab.count(css(".walker .sneaker")) == 2
}

test "a shoe goes from a foot to the back of the line, and a second press takes it back" {
  tab = start_game()
  tab.click("Leave a shoe at Photo")
  expect tab.count(css(".queue.desk-photo .place:nth-child(3) .sneaker")) == 1
  expect tab.count(css(".walker .sneaker")) == 1 and tab.count(css(".walker .sock")) == 1
  tab.click("Take your shoe out of line")
  expect tab.count(css(".place .sneaker")) == 0 and tab.count(css(".walker .sneaker")) == 2
  expect text(tab, ".news") == "You gave up your place at Photo."
}

test "a tap on the courtyard leaves a shoe, which earns its stamp a lap later" {
  set_time_limit(120s)
  tab = start_game()
  tab.click(css(".stage"))
  stroll_for(55)
  expect text(tab, ".news") == "Photo is calling for the red shoe!"
  expect text(tab, ".desk-photo .slate") == "You!"
  stroll_for(8)
  tab.click("Your turn! Nearly there…")
  stroll_for(7)
  tab.click("Photo is done")
  expect text(tab, ".news") == "Thunk! Photo stamped your form."
  expect tab.count(css(".walker .sneaker")) == 2
  expect tab.count(css(".needs .inked")) == 1 and tab.count(css(".needs .inked.desk-photo")) == 1
}

test "with both shoes in line, a press does nothing" {
  set_time_limit(120s)
  tab = start_game()
  stroll_for(40)
  tab.click("Leave a shoe at Records")
  stroll_for(12)
  tab.click("Leave a shoe at Notary")
  stroll_for(12)
  tab.click("No shoes left")
  expect tab.count(css(".big.idle")) == 1
  expect tab.count(css(".place .sneaker")) == 2 and tab.count(css(".walker .sock")) == 2
}

test "leaving the tab pauses the day" {
  tab = start_game()
  tab.hide()
  tab.show()
  wait(10s)
  tab.click("Carry on")
  expect tab.is_visible("Leave a shoe at Photo")
}

// Twenty frames count for a quarter of a second each, which makes 15 of the office's minutes.
test "a page that stalls doesn't skip ahead" {
  tab = open_game()
  tab.set_frame_rate(1)
  tab.click("Start strolling")
  wait(20s)
  expect text(tab, "[role=timer]") == "9:15"
}

test "a shoe whose turn was missed lies by its window until it's fetched" {
  set_time_limit(120s)
  tab = start_game()
  stroll_for(53)
  tab.click("Leave a shoe at Notary")
  stroll_for(124)
  expect text(tab, ".news") == "You missed your turn at Notary. Fetch that shoe."
  expect tab.count(css(".desk-notary .set-aside")) == 1 and tab.count(css(".place .sneaker")) == 0
  expect tab.count(css(".big.idle")) == 0
  tab.click("Fetch your shoe")
  expect tab.count(css(".set-aside")) == 0 and tab.count(css(".walker .sneaker")) == 2
}

test "the button offers to take out a called shoe that will be missed" {
  set_time_limit(120s)
  tab = start_day(2)
  stroll_for(138)
  tab.click("Leave a shoe at Tax")
  stroll_for(116)
  expect text(tab, ".desk-tax .slate") == "You!"
  expect text(tab, ".shoes small") == "will be missed | ready to leave"
  tab.click("Take your shoe out of line")
  expect text(tab, ".news") == "You gave up your place at Tax."
}
