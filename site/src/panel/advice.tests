import test_tabs { becomes_true, css }
import ../page_helpers { press_at, start_day, start_game, stroll_for, stroll_to, text }
import ../rules/clock { minute, time_of_day }

with test_tabs

test "five folders put the turn across the next pass" {
  tab = start_game()
  expect text(tab, ".advice h2") == "If you join the line at Photo"
  expect text(tab, ".remark")
    == "Good timing: you’ll make it at 10:08. | This window needs no other stamps."
  expect text(tab, ".pass") == "here at 9:08 | here at 10:08 | here at 11:08"
  expect tab.count(css(".timeline .folder")) == 5

  // 180 minutes take 340 units, so 45 take 85, 50 take 94 and 68 take 128.
  expect tab.attribute(css(".turn"), "x") == "94" and tab.attribute(css(".turn"), "width") == "85"
  expect tab.attribute(css(".pass", text: "here at 10:08"), "transform") == "translate(128 0)"

  // Give or take a tenth, the turn falls between 45 and 100 minutes from now.
  expect tab.attribute(css(".doubt"), "x") == "85"
  expect tab.attribute(css(".doubt"), "width") == "103"

  tab.click("Leave a shoe at Photo")
  expect text(tab, ".advice h2") == "Your place at Photo"
}

test "the advice warns of a badly timed turn, and of missing stamps" {
  set_time_limit(120s)
  tab = start_game()
  stroll_for(89)
  expect text(tab, ".remark")
    == "You’ll probably miss this turn. | You’ll need Tax and Records by then."
}

test "with no shoe to leave, the advice only says so" {
  set_time_limit(120s)
  tab = start_game()
  press_at(tab, ["9:05", "9:41"])
  stroll_to(tab, "9:58")
  expect text(tab, ".big") == "No shoes left" and text(tab, ".advice h2") == "Passing Notary"
  expect text(tab, ".remark") == "You have no shoe to leave here."
  expect tab.count(css(".timeline")) == 0
  stroll_to(tab, "10:09")
  expect text(tab, ".advice h2") == "Passing Photo"
  expect text(tab, ".remark") == "You have this stamp. Enjoy the stroll."
}

test "with no shoe to leave and no chalk, the advice only says so, even in a pause" {
  set_time_limit(120s)
  tab = start_day(4)
  press_at(tab, ["9:05", "9:17"])
  expect tab.count(css(".close-up")) == 1
  stroll_to(tab, "9:29")
  tab.press("p")
  expect text(tab, ".advice h2, .remark") == "Passing Health | You have no shoe to leave here."
  expect tab.count(css(".close-up")) == 0
}

test "a shoe that's set aside has to be fetched before it can rejoin" {
  set_time_limit(120s)
  tab = start_game()
  press_at(tab, ["9:53"])
  stroll_to(tab, "11:57")
  expect text(tab, ".big") == "Fetch your shoe"
  expect text(tab, ".advice h2") == "If you fetch and rejoin at Notary"
  rest = tab.texts(css(".pass, .remark"))
  tab.press("space")
  expect text(tab, ".advice h2") == "If you join the line at Notary"
  expect tab.texts(css(".pass, .remark")) == rest and rest.size == 5
}

test "on the mat, the timeline's first mark says now" {
  set_time_limit(120s)
  tab = start_game()
  press_at(tab, ["9:05"])
  stroll_to(tab, "9:52")
  expect text(tab, ".pass") == "here at 9:56 | here at 10:56 | here at 11:56"
  stroll_to(tab, "9:58")
  expect text(tab, ".pass") == "here now | here at 10:56 | here at 11:56"
}

// The mats are at minutes 8 to 11 of every twelve, and the first day is seven hours long.
fn marks_at(now: Int) -> List<Text> {
  mat = now / 12 * 12 + 8
  [mat, mat + 60, mat + 120]
    .filter(at => at < 7 * 60)
    .map(at => if at <= now { "here now" } else { "here at {time_of_day(at * minute)}" })
}

test "at every minute of a day, the timeline marks just the passes that aren't over" {
  set_time_limit(180s)
  tab = start_game()
  for now in 0..7 * 60 {
    stroll_to(tab, time_of_day(now * minute))
    expect tab.texts(css(".pass")) == marks_at(now)
  }
}

test "the slate counts down to your turn, whoever joins behind you" {
  tab = start_game()
  tab.click("Leave a shoe at Photo")
  stroll_for(31)
  expect text(tab, ".slate.yours .minutes") == "20"
  expect tab.count(css(".queue.desk-photo .place:nth-child(1) .folder")) == 2
  expect tab.count(css(".queue.desk-photo .place:nth-child(3) .folder")) == 3
}

test "with no chalk, the advice times a pillow that's ahead, and not one that's behind" {
  set_time_limit(120s)
  tab = start_day(14)
  press_at(tab, ["9:05"])
  stroll_to(tab, "9:18")
  expect text(tab, ".advice h2") == "If you join the line at Tax"
  expect tab.texts(css(".tone-plain"))
    == ["It’s 10 min a folder, and 25 min a turn.", "A pillow takes 30 min."]
  stroll_to(tab, "10:02")
  expect text(tab, ".advice h2") == "Your place at Photo"
  expect tab.count(css(".queue.desk-photo .pillow")) == 1
    and not tab.has_text(css(".advice"), "pillow")
}

test "with chalk, the estimate covers a pillow, and the advice doesn't time it" {
  set_time_limit(120s)
  tab = start_day(3)
  expect becomes_true(1m, () => tab.count(css(".timeline .pillow")) > 0)
  expect not tab.has_text(css(".advice"), "pillow")
}
