import test_tabs { BrowserTab, css, wait }
import ./page_helpers { open_game, start_day, start_game, stroll_for, stroll_to, text }

with test_tabs

test "nothing moves until the player starts, and starting leaves no shoe" {
  tab = open_game()
  wait(10s)
  tab.click("Start strolling")
  expect tab.is_visible("Leave a shoe at Photo") and tab.count(css(".walker .sneaker")) == 2
}

test "a shoe goes from a foot to the back of the line, and a second press takes it back" {
  tab = start_game()
  tab.click("Leave a shoe at Photo")
  expect tab.count(css(".queue.desk-photo .place:nth-child(3) .sneaker")) == 1
  expect tab.count(css(".walker .sneaker")) == 1 and tab.count(css(".walker .sock")) == 1
  tab.click("Take your shoe out of line")
  expect tab.count(css(".place .sneaker")) == 0 and tab.count(css(".walker .sneaker")) == 2
  expect text(tab, ".news") == "You gave up your place at Photo."
}

test "a tap on the courtyard leaves a shoe, which earns its stamp a lap later" {
  set_time_limit(120s)
  tab = start_game()
  tab.click(css(".stage"))
  stroll_for(55)
  expect text(tab, ".news") == "Photo is calling for the red shoe!"
  expect text(tab, ".desk-photo .slate") == "You!"
  stroll_for(8)
  tab.click("Your turn! Nearly there…")
  stroll_for(7)
  tab.click("Photo is done")
  expect text(tab, ".news") == "Thunk! Photo stamped your form."
  expect tab.count(css(".walker .sneaker")) == 2
  expect tab.count(css(".needs .inked")) == 1 and tab.count(css(".needs .inked.desk-photo")) == 1
}

test "with both shoes in line, a press does nothing" {
  set_time_limit(120s)
  tab = start_game()
  stroll_for(40)
  tab.click("Leave a shoe at Records")
  stroll_for(12)
  tab.click("Leave a shoe at Notary")
  stroll_for(12)
  tab.click("No shoes left")
  expect tab.count(css(".big.idle")) == 1
  expect tab.count(css(".place .sneaker")) == 2 and tab.count(css(".walker .sock")) == 2
}

test "leaving the tab pauses the day" {
  tab = start_game()
  tab.hide()
  tab.show()
  wait(10s)
  tab.click("Carry on")
  expect tab.is_visible("Leave a shoe at Photo")
}

// Twenty frames count for a quarter of a second each, which makes 15 of the office's minutes.
test "a page that stalls doesn't skip ahead" {
  tab = open_game()
  tab.set_frame_rate(1)
  tab.click("Start strolling")
  wait(20s)
  expect text(tab, "[role=timer]") == "9:15"
}

test "a shoe whose turn was missed lies by its window until it's fetched" {
  set_time_limit(120s)
  tab = start_game()
  stroll_for(53)
  tab.click("Leave a shoe at Notary")
  stroll_for(124)
  expect text(tab, ".news") == "You missed your turn at Notary. Fetch that shoe."
  expect tab.count(css(".desk-notary .set-aside")) == 1 and tab.count(css(".place .sneaker")) == 0
  expect tab.count(css(".big.idle")) == 0
  tab.click("Fetch your shoe")
  expect tab.count(css(".set-aside")) == 0 and tab.count(css(".walker .sneaker")) == 2
}

test "the button offers to take out a called shoe that will be missed" {
  set_time_limit(120s)
  tab = start_day(2)
  stroll_for(138)
  tab.click("Leave a shoe at Tax")
  stroll_for(116)
  expect text(tab, ".desk-tax .slate") == "You!"
  expect text(tab, ".shoes small") == "will be missed | ready to leave"
  tab.click("Take your shoe out of line")
  expect text(tab, ".news") == "You gave up your place at Tax."
}

test "the courtyard and the big button fit on the screen together" {
  set_time_limit(120s)
  (width, height) = each((360, 640), (820, 1180), (844, 390), (1280, 640))
  tab = open_game()
  tab.resize(width, height)
  tab.click("Start strolling")
  expect not tab.overflows_horizontally(css("html"))
  for selector in [".stage", ".big"] {
    box = tab.bounding_box(css(selector))
    expect box.y >= 0.0 and box.y + box.height <= F64(height)
  }
}

test "a phone shows the warning of missing stamps along with the good timing" {
  set_time_limit(120s)
  tab = start_game()
  tab.resize(390, 664)
  stroll_for(29)
  warning = tab.bounding_box(css(".remark", text: "You’ll need Tax and Records by then."))
  expect warning.y + warning.height <= tab.bounding_box(css(".controls")).y
}

test "the clock, the courtyard, the advice and the buttons are all in sight, from phones up" {
  set_time_limit(180s)

  // The last day has no chalk, and a pillow at Tax, which takes a third remark.
  (day, minutes, remarks) = each((0, 29, 2), (14, 18, 3))
  tab = start_day(day)
  stroll_for(minutes)
  tab.press("p")
  expect tab.count(css(".remark")) == remarks

  var cramped = List<(Int, Int)>()
  for short in [320, 360, 390, 430, 500, 545, 560, 580, 600, 620, 660, 768, 1024] {
    for long in [568, 640, 664, 740, 844, 1024, 1280].filter(side => side > short) {
      for (width, height) in [(short, long), (long, short)] {
        tab.resize(width, height)
        if not is_all_in_sight(tab, F64(width), F64(height)) { cramped.push((width, height)) }
      }
    }
  }

  expect cramped == []
}

test "at 390 by 844, the form's five boxes are in sight along with the advice and the shoes" {
  set_time_limit(180s)

  // After the first, these have the longest list of missing stamps, and pillows with no chalk.
  tab = start_day(each(0, 11, 14))
  tab.resize(390, 844)
  for time in ["9:06", "9:18", "9:30", "9:42", "9:54"] {
    stroll_to(tab, time)
    expect tab.count(css(".one-row .box")) == 5
    expect are_in_sight(tab, ".stage, .advice, .shoes, .box, .controls", 390.0, 844.0)
  }
}

test "at 320 by 568, all eight small buttons are in sight, and so is the mark of a helped try" {
  set_time_limit(120s)
  tab = start_game()
  tab.resize(320, 568)
  tab.click("Ask")
  tab.click("Close")
  expect text(tab, ".toolbar button") == "Pause | Hurry | Back | Ask | Restart | Mute | Days | Help"
  expect are_in_sight(tab, ".toolbar button, .big, .helped, .kiosk", 320.0, 568.0)
  for label in tab.texts(css(".toolbar button")) { expect not tab.overflows_horizontally(label) }
}

fn is_all_in_sight(tab: BrowserTab, width: F64, height: F64) -> Bool {
  are_in_sight(tab, ".day-clock, .stage, .timeline, .close-up, .remark, .controls", width, height)
}

// Whether they're all on the screen, and none covers another.
fn are_in_sight(tab: BrowserTab, selector: Str, width: F64, height: F64) -> Bool {
  boxes = tab.bounding_boxes(css(selector))
  boxes.all(box => box.x >= 0.0 and (box.x + box.width).round() <= width)
    and boxes.all(box => box.y >= 0.0 and (box.y + box.height).round() <= height)
    and boxes.all(box => boxes.count(other => other.overlaps(box)) == 1)
}

test "random clicks and reloads never break the page" {
  set_time_limit(120s)
  start_game().run_random_steps(40)
}
