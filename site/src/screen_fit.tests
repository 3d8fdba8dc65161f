// What has to be in sight, at each size of screen.
import test_tabs { BrowserTab, css }
import ./box_helpers { fits_down, holds, screen, snapped }
import ./page_helpers { open_game, start_day, start_game, stroll_for, stroll_to, text }

with test_tabs

// Whether they're all on the screen, and none covers another.
fn are_in_sight(tab: BrowserTab, selector: Str, width: Int, height: Int) -> Bool {
  boxes = tab.bounding_boxes(css(selector))
  boxes.all(box => holds(screen(width, height), snapped(box)))
    and boxes.all(box => boxes.count(other => other.overlaps(box)) == 1)
}

test "the courtyard and the big button fit on the screen together" {
  set_time_limit(120s)
  (width, height) = each((360, 640), (820, 1180), (844, 390), (1280, 640))
  tab = open_game()
  tab.resize(width, height)
  tab.click("Start strolling")
  expect not tab.overflows_horizontally(css("html"))
  for selector in [".stage", ".big"] {
    expect fits_down(screen(width, height), tab.bounding_box(css(selector)))
  }
}

test "a phone shows the warning of missing stamps along with the good timing" {
  set_time_limit(120s)
  tab = start_game()
  tab.resize(390, 664)
  stroll_for(29)
  warning = tab.bounding_box(css(".remark", text: "You’ll need Tax and Records by then."))
  expect warning.y + warning.height <= tab.bounding_box(css(".controls")).y
}

test "the clock, the courtyard, the advice and the buttons are all in sight, from phones up" {
  set_time_limit(180s)

  // The last day has no chalk, and a pillow at Tax, which takes a third remark.
  (day, minutes, remarks) = each((0, 29, 2), (14, 18, 3))
  tab = start_day(day)
  stroll_for(minutes)
  tab.press("p")
  expect tab.count(css(".remark")) == remarks

  needed = ".day-clock, .stage, .timeline, .close-up, .remark, .controls"
  var cramped = List<(Int, Int)>()
  for short in [320, 360, 390, 430, 500, 545, 560, 580, 600, 620, 660, 768, 1024] {
    for long in [568, 640, 664, 740, 844, 1024, 1280].filter(side => side > short) {
      for (width, height) in [(short, long), (long, short)] {
        tab.resize(width, height)
        if not are_in_sight(tab, needed, width, height) { cramped.push((width, height)) }
      }
    }
  }

  expect cramped == []
}

test "at 390 by 844, the form's five boxes are in sight along with the advice and the shoes" {
  set_time_limit(180s)

  // After the first, these have the longest list of missing stamps, and pillows with no chalk.
  tab = start_day(each(0, 11, 14))
  tab.resize(390, 844)
  for time in ["9:06", "9:18", "9:30", "9:42", "9:54"] {
    stroll_to(tab, time)
    expect tab.count(css(".one-row .box")) == 5
    expect are_in_sight(tab, ".stage, .advice, .shoes, .box, .controls", 390, 844)
  }
}

test "at 320 by 568, all eight small buttons are in sight, and so is the mark of a helped try" {
  set_time_limit(120s)
  tab = start_game()
  tab.resize(320, 568)
  tab.click("Ask")
  tab.click("Close")
  expect text(tab, ".toolbar button") == "Pause | Hurry | Back | Ask | Restart | Mute | Days | Help"
  expect are_in_sight(tab, ".toolbar button, .big, .helped, .kiosk", 320, 568)
  for label in tab.texts(css(".toolbar button")) { expect not tab.overflows_horizontally(label) }
}
