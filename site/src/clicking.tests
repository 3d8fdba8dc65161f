// Presses by mouse and by touch. These run in Chromium, since they depend on what's under the
// pointer.
import test_tabs { BoundingBox, BrowserTab, css, wait }
import ./playing { press_at, start_game, stroll_to, text }

with test_tabs

// Points at whatever is drawn in the middle of this box, which lies in the courtyard.
fn point_at_middle(tab: BrowserTab, box: BoundingBox) {
  stage = tab.bounding_box(css(".stage"))
  (x, y) = (box.x + box.width / 2.0, box.y + box.height / 2.0)
  tab.point_at(css(".stage"), x - stage.x, y - stage.y)
}

test "a click on the news leaves a shoe, even if the news goes during it" {
  set_time_limit(180s)
  tab = start_game()
  press_at(tab, ["9:05", "9:41"])
  stroll_to(tab, "10:15")
  point_at_middle(tab, tab.bounding_box(css(".news span", text: "Thunk! Photo stamped your form.")))
  tab.pointer_down()
  stroll_to(tab, "10:16")
  expect text(tab, ".news span") == ""
  tab.pointer_up()
  expect text(tab, ".shoes b") == "At Tax | At Records"
}

test "a right click on the courtyard is no press, and a tap is just one" {
  set_time_limit(120s)
  tab = start_game()
  stroll_to(tab, "9:05")
  tab.right_click(css(".stage"))
  expect text(tab, ".shoes b") == "On your foot | On your foot"
  tab.tap(css(".stage"))
  wait(1s)
  expect text(tab, ".shoes b") == "At Photo | On your foot"
}

test "a finger that scrolls the page from the courtyard is no press" {
  set_time_limit(120s)
  tab = start_game()
  tab.resize(390, 664)
  top = tab.bounding_box(css(".stage")).y
  tab.finger_down(css(".stage"), 200.0, 200.0)
  tab.finger_move(css(".stage"), 200.0, 100.0)
  tab.finger_up()
  expect tab.bounding_box(css(".stage")).y < top
  expect text(tab, ".shoes b") == "On your foot | On your foot"
}

test "a click on the courtyard outside a dialog only closes it" {
  set_time_limit(120s)
  tab = start_game()
  _ = tab.bounding_box(css(".stage"))
  tab.point_at(css(".stage"), 40.0, 400.0)
  tab.press("d")
  tab.pointer_down()
  tab.pointer_up()
  expect tab.count(css("dialog")) == 0
  expect text(tab, ".shoes b, .big") == "On your foot | On your foot | Carry on"
}
