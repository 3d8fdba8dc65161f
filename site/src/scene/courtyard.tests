// On the first day, the lines start with these stacks of folders, from the front.
//   Photo 2 3, Tax 1 1 1 2, Health 1 2 2 1 2 1, Records 2 3, Notary 2 1 2 2 3
import test_tabs { css, open_tab, wait }
import ../page_helpers { choose_day, open_game, start_game, text }

with test_tabs

test "each slate shows ten minutes for each folder in its line" {
  tab = open_tab("/")
  expect tab.texts(css(".kiosk .name")) == ["Photo", "Tax", "Health", "Records", "Notary"]
  expect tab.texts(css(".slate .minutes")) == ["50", "50", "90", "50", "100"]
}

test "each window shows the stamps that it needs" {
  tab = open_tab("/")
  expect tab.count(css(".needs .emblem")) == 4
  for (desk, need) in [
    ("health", "tax"), ("health", "records"), ("notary", "photo"), ("notary", "tax"),
  ] {
    expect tab.count(css(".kiosk.desk-{desk} .needs .desk-{need}:not(.inked)")) == 1
  }
}

test "a drowsy clerk's pace is posted" {
  tab = open_game()
  choose_day(tab, 2)
  expect text(tab, ".pace") == "15 min a folder"
}

test "every stack of folders is drawn, and has an owner" {
  tab = open_tab("/")
  expect Desk.all.map(desk => tab.count(css(".queue.desk-{desk.name} .place"))) == [2, 4, 6, 2, 5]
  expect Desk.all.map(desk => tab.count(css(".queue.desk-{desk.name} .folder"))) == [5, 5, 9, 5, 10]
  expect tab.count(css(".neighbor")) == 19 and tab.count(css(".neighbor.up")) == 5
}

test "the player is on Health's mat, at the top of the path, at 9:34" {
  tab = open_tab("/")
  tab.set_frame_rate(5)
  tab.click("Start strolling")

  // This is one tick, or 1.2 degrees, past the top.
  wait(11_400ms)
  expect tab.count(css(".carpet.nearest")) == 1 and tab.count(css(".nearest.desk-health")) == 1
  expect tab.count(css(".walker[transform^='translate(525.8 300.0)']")) == 1
}

test "a called shoe stands at the front, in a ring that shows what's left of its turn" {
  set_time_limit(120s)
  tab = start_game()
  tab.click("Leave a shoe at Photo")

  // The turn starts at tick 257, so at tick 303 it has 179 of its 225 ticks left.
  wait(20_230ms)
  expect tab.attribute(css(".called .patience"), "stroke-dasharray") == "80 100"
  front = ".queue.desk-photo .place:nth-child(1)"
  expect tab.count(css("{front} .called")) == 1
  expect tab.attribute(css(front), "style") == "translate: 274px 786px;"
}

test "after a jump of the clock, the player stands just where a reload would put them" {
  set_time_limit(120s)
  tab = start_game()

  // At this rate, the stroll stops partway through a tick.
  tab.set_frame_rate(60)
  wait(5030ms)
  match each("step", "b", "r") {
    "step" => {
      tab.press("a")
      tab.click("Take the next step")
    }
    key => tab.press(key)
  }

  place = tab.attribute(css(".walker"), "transform")
  tab.reload()
  expect place is not none and tab.attribute(css(".walker"), "transform") == place
}
