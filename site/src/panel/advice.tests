import test_tabs { css }
import ../playing { start_game, stroll_for, text }

with test_tabs

test "five folders put the turn across the next pass" {
  tab = start_game()
  expect text(tab, ".advice h2") == "If you join the line at Photo"
  expect text(tab, ".remark")
    == "Good timing: you’ll make it at 10:08. | This window needs no other stamps."
  expect text(tab, ".pass") == "here at 9:08 | here at 10:08 | here at 11:08"
  expect tab.count(css(".timeline .folder")) == 5

  // 180 minutes take 340 units, so 45 take 85, 50 take 94 and 68 take 128.
  expect tab.attribute(css(".turn"), "x") == "94" and tab.attribute(css(".turn"), "width") == "85"
  expect tab.attribute(css(".pass", text: "here at 10:08"), "transform") == "translate(128 0)"

  // Give or take a tenth, the turn falls between 45 and 100 minutes from now.
  expect tab.attribute(css(".doubt"), "x") == "85"
  expect tab.attribute(css(".doubt"), "width") == "103"

  tab.click("Leave a shoe at Photo")
  expect text(tab, ".advice h2") == "Your place at Photo"
}

test "the advice warns of a badly timed turn, and of missing stamps" {
  set_time_limit(120s)
  tab = start_game()
  stroll_for(89)
  expect text(tab, ".remark")
    == "You’ll probably miss this turn. | You’ll need Tax and Records by then."
}

test "the slate counts down to your turn, whoever joins behind you" {
  tab = start_game()
  tab.click("Leave a shoe at Photo")
  stroll_for(31)
  expect text(tab, ".slate.yours .minutes") == "20"
  expect tab.count(css(".queue.desk-photo .place:nth-child(1) .folder")) == 2
  expect tab.count(css(".queue.desk-photo .place:nth-child(3) .folder")) == 3
}
