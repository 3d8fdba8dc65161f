// Presses by mouse and by touch. These run in Chromium, since they depend on what's under the
// pointer.
import random
import test_tabs { BoundingBox, BrowserTab, css, wait }
import ./box_helpers { middle, rim }
import ./page_helpers { open_game, open_on, press_at, start_game, stroll_to, text }
import ./rules/bookmark { Bookmark }

with test_tabs

// Points at whatever is drawn in the middle of this box, which lies in the courtyard.
fn point_at_middle(tab: BrowserTab, box: BoundingBox) {
  stage = tab.bounding_box(css(".stage"))
  tab.point_at(css(".stage"), middle(box).x - stage.x, middle(box).y - stage.y)
}

test "a click on the news leaves a shoe, even if the news goes during it" {
  set_time_limit(180s)
  tab = start_game()
  press_at(tab, ["9:05", "9:41"])
  stroll_to(tab, "10:15")
  point_at_middle(tab, tab.bounding_box(css(".news span", text: "Thunk! Photo stamped your form.")))
  tab.pointer_down()
  stroll_to(tab, "10:16")
  expect text(tab, ".news span") == ""
  tab.pointer_up()
  expect text(tab, ".shoes b") == "At Tax | At Records"
}

fn drawn(tab: BrowserTab) -> List<BoundingBox> {
  stage = tab.bounding_box(css(".stage"))
  shapes = css(".stage :is(circle, ellipse, path, rect, text, span, p):not(defs *)")
  tab.bounding_boxes(shapes).filter(box => middle(box).overlaps(stage))
}

// Restarting takes away or moves all that a day has put in the courtyard. One press then starts the
// stroll, and a second would leave a shoe.
test "a click on the courtyard is one press, whatever appears, moves or goes under it" {
  set_time_limit(180s)

  // These have a stamp that has just landed, and a shoe that has just been set aside.
  busy = each(
    Bookmark { day: 0, now: 345, presses: [25, 205], is_helped: true },
    Bookmark { day: 0, now: 885, presses: [265], is_helped: false },
  )
  tab = open_game()
  morning = drawn(tab)
  open_on(tab, busy)
  later = drawn(tab)
  var changing =
    later.filter(box => not morning.has(box)) + morning.filter(box => not later.has(box))
  var rng = random.new(busy.now)
  rng.shuffle(edit changing)

  for box in changing[..20] + tab.bounding_boxes(css(".stage .needs .emblem")) {
    open_on(tab, busy)
    point_at_middle(tab, box)
    tab.pointer_down()
    tab.press("r")
    tab.pointer_up()
    expect text(tab, ".shoes b, .big") == "On your foot | On your foot | Leave a shoe at Photo"
  }
}

test "a right click on the courtyard is no press, and a tap is just one" {
  set_time_limit(120s)
  tab = start_game()
  stroll_to(tab, "9:05")
  tab.right_click(css(".stage"))
  expect text(tab, ".shoes b") == "On your foot | On your foot"
  tab.tap(css(".stage"))
  wait(1s)
  expect text(tab, ".shoes b") == "At Photo | On your foot"
}

test "a finger that scrolls the page from the courtyard is no press" {
  set_time_limit(120s)
  tab = start_game()
  tab.resize(390, 664)
  top = tab.bounding_box(css(".stage")).y
  tab.finger_down(css(".stage"), 200.0, 200.0)
  tab.finger_move(css(".stage"), 200.0, 100.0)
  tab.finger_up()
  expect tab.bounding_box(css(".stage")).y < top
  expect text(tab, ".shoes b") == "On your foot | On your foot"
}

test "a click on the courtyard outside a dialog only closes it" {
  set_time_limit(120s)
  tab = start_game()
  _ = tab.bounding_box(css(".stage"))
  tab.point_at(css(".stage"), 40.0, 400.0)
  tab.press("d")
  tab.pointer_down()
  tab.pointer_up()
  expect tab.count(css("dialog")) == 0
  expect text(tab, ".shoes b, .big") == "On your foot | On your foot | Carry on"
}

test "an emblem on a kiosk can be pointed at, to show its name" {
  set_time_limit(120s)
  tab = open_game()
  emblem = css(".kiosk.desk-health .needs .emblem.desk-tax")
  point_at_middle(tab, tab.bounding_box(emblem))
  expect tab.count(css(".kiosk.desk-health .needs .emblem.desk-tax:hover")) == 1
  expect tab.name_of(emblem) == "Tax"
}

test "the red button takes a click or a tap two pixels below its top edge" {
  set_time_limit(120s)
  is_touch = each(false, true)
  tab = start_game()
  if is_touch { tab.resize(390, 844) }
  stroll_to(tab, "9:05")
  press_by_hand(tab, css(".big"), 150.0, 2.0, is_touch, 100ms)
  expect text(tab, ".shoes b") == "At Photo | On your foot"
}

fn press_by_hand(tab: BrowserTab, target: Str, x: F64, y: F64, is_touch: Bool, held: Duration) {
  if is_touch {
    tab.finger_down(target, x, y)
    wait(held)
    tab.finger_up()
  } else {
    tab.point_at(target, x, y)
    tab.pointer_down()
    wait(held)
    tab.pointer_up()
  }
}

test "every side and corner of the red button's face takes exactly one press" {
  set_time_limit(120s)
  (width, height) = each((1280, 800), (390, 844), (320, 568))
  tab = start_game()
  tab.resize(width, height)
  face = tab.bounding_box(css(".big"))

  // The button is 3.75rem high, and its corners have a radius of 1rem.
  var dead = List<(F64, F64, Bool)>()
  for (x, y) in rim(face, face.height / 3.75) {
    for is_touch in [false, true] {
      before = text(tab, ".shoes b")
      press_by_hand(tab, css(".big"), x, y, is_touch, 100ms)
      if text(tab, ".shoes b") == before { dead.push((x.round(), y.round(), is_touch)) }
    }
  }

  expect dead == []
}

test "no other button shrinks or moves from under the pointer that's pressing it" {
  set_time_limit(120s)
  tab = start_game()
  (key, button) = each(("p", "Hurry"), ("a", "Take the next step"), ("d", css(".day-1")))
  tab.press(key)
  wait(1s)
  tab.hover(button)
  at_rest = tab.bounding_box(button)
  tab.pointer_down()
  expect tab.bounding_box(button) == at_rest
}
