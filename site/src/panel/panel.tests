import test_tabs { BrowserTab, css, wait }
import ../page_helpers { open_game, start_game, stroll_for, text }
import ../rules/circuit { Desk }

with test_tabs

fn boxes(tab: BrowserTab, attribute: Str) -> List<Text> {
  Desk.all.filter_map(desk => tab.attribute(css(".box.desk-{desk.name}"), attribute))
}

test "the clock and the time left add up to closing time" {
  set_time_limit(120s)
  tab = start_game()
  stroll_for(100)
  wait(300ms)
  expect text(tab, ".day-clock strong, .day-clock span")
    == "10:40 | 5 h 20 min left | Closes at 4:00"
  expect [1, 2, 3].filter_map(lap => tab.attribute(css(".laps > :nth-child({lap}) > div"), "style"))
    == ["width: 100%;", "width: 68%;", "width: 0%;"]
}

test "the form puts each window to the right of those that it needs, with an arrow from each" {
  tab = open_game()
  expect boxes(tab, "transform") == [
    "translate(85.0 26.0)",
    "translate(85.0 88.0)",
    "translate(255.0 119.0)",
    "translate(85.0 150.0)",
    "translate(255.0 57.0)",
  ]
  expect Desk.all.map(desk => tab.count(css(".arrow.desk-{desk.name}"))) == [1, 2, 0, 1, 0]
  expect tab.attribute(css(".arrow.desk-records"), "d")
    == "M109 150 C170 150 170 119 230 119 m-5 -4l5 4l-5 4"
}

test "a tall phone has the form's boxes in one row, in an order that they can be stamped in" {
  tab = open_game()
  tab.resize(390, 844)
  expect boxes(tab, "transform") == [34, 102, 238, 170, 306].map(x => "translate({x}.0 42.0)")
  expect tab.count(css(".arrow")) == 4
  tab.resize(844, 390)
  expect boxes(tab, "transform")[0] == "translate(85.0 26.0)"
}

test "the form shows where a shoe is, and then its stamp" {
  set_time_limit(120s)
  tab = start_game()
  tab.click("Leave a shoe at Photo")
  expect tab.count(css(".box .sneaker")) == 1 and tab.count(css(".box.desk-photo .sneaker")) == 1
  expect text(tab, ".shoes small") == "served at 10:08 | ready to leave"
  stroll_for(70)
  expect boxes(tab, "aria-label") == [
    "Photo: stamped",
    "Tax: ready to stamp",
    "Health: needs Tax and Records",
    "Records: ready to stamp",
    "Notary: needs Tax",
  ]
  expect tab.count(css(".box .inked")) == 1 and tab.count(css(".box .sneaker")) == 0
}

test "each shoe's card follows it into a line, aside, and back" {
  set_time_limit(120s)
  tab = start_game()
  stroll_for(29)
  tab.click("Leave a shoe at Health")
  stroll_for(24)
  tab.click("Leave a shoe at Notary")
  stroll_for(90)
  expect text(tab, ".shoes b, .shoes small")
    == "At Health | 11:32, lacks stamps | At Notary | will be missed"
  stroll_for(11)
  expect text(tab, ".verdict.desk-health") == "REFUSED"
  expect text(tab, ".news") == "Health turned you away for want of a stamp."
  stroll_for(12)
  expect text(tab, ".verdict, .news span") == ""
  stroll_for(12)
  expect text(tab, ".shoes b, .shoes small")
    == "On your foot | ready to leave | By Notary | needs fetching"
  expect text(tab, ".verdict.desk-notary") == "MISSED"
  expect tab.count(css(".desk-notary .set-aside")) == 1 and tab.count(css(".walker .sneaker")) == 1
}

test "the briefing gives the length of a turn, and the time to beat" {
  expect text(open_game(), ".briefing .patience")
    == "Today, a turn lasts 45 minutes, and a regular would be done by 12:32."
}
