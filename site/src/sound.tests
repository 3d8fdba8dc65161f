import test_tabs
import ./page_helpers { open_game, perfect_monday, play_day, press_at, stroll_for, stroll_to, text }

with test_tabs

test "the page stays muted after a reload" {
  tab = open_game()
  tab.reload()
  expect tab.attribute("Mute", "aria-pressed") == "true"
}

test "the day goes on while notes play" {
  set_time_limit(120s)
  tab = open_game()
  tab.click("Mute")
  expect tab.attribute("Mute", "aria-pressed") == "false"
  tab.click("Start strolling")
  tab.click("Leave a shoe at Photo")
  stroll_for(70)
  expect text(tab, ".news") == "Thunk! Photo stamped your form."
}

type SilentSpeaker {}

SilentSpeaker is Speaker {
  fn play(self, _notes: List<Note>) {}
}

// The pitch that each tune began at.
fn heard() -> List<F64> { Speaker.play.calls.map(call => call.args.notes[0].hertz) }

test "a drop, a call and a stamp sound once each, unless the page is muted"
    with Speaker = SilentSpeaker {} {
  set_time_limit(120s)
  is_muted = each(false, true)
  tab = open_game()
  if not is_muted { tab.click("Mute") }
  tab.click("Start strolling")
  tab.click("Leave a shoe at Photo")
  stroll_for(70)
  if is_muted { expect heard().is_empty() } else { expect heard() == [260.0, 1568.0, 523.0] }
}

test "a day ends with one tune, and the next try has its own sounds"
    with Speaker = SilentSpeaker {} {
  set_time_limit(180s)
  tab = open_game()
  tab.click("Mute")
  tab.click("Start strolling")
  play_day(tab, perfect_monday[..1])
  tab.click("Try again")
  tab.click("Start strolling")
  tab.click("Leave a shoe at Photo")
  expect heard() == [260.0, 1568.0, 523.0, 659.0, 260.0]
}

test "going back plays no old sound, and what happens again sounds again"
    with Speaker = SilentSpeaker {} {
  set_time_limit(120s)
  tab = open_game()
  tab.click("Mute")
  tab.click("Start strolling")
  press_at(tab, ["9:05", "9:41"])
  stroll_to(tab, "10:13")
  before = heard()
  expect before == [260.0, 260.0, 1568.0, 523.0]
  for _ in 0..4 { tab.press("b") }
  tab.click("Carry on")
  stroll_to(tab, "9:45")
  expect heard() == before
  stroll_to(tab, "10:09")
  expect heard() == before + [1568.0, 523.0]
}

test "a regular's step sounds what happened on the way, once" with Speaker = SilentSpeaker {} {
  set_time_limit(120s)
  tab = open_game()
  tab.click("Mute")
  tab.click("Start strolling")
  for _ in 0..3 {
    tab.press("a")
    tab.click("Take the next step")
  }

  tab.click("Carry on")
  stroll_to(tab, "10:19")
  expect heard() == [260.0, 260.0, 1568.0, 523.0, 260.0]
}

test "a reload plays no old sound, and what happens next sounds as usual"
    with Speaker = SilentSpeaker {} {
  set_time_limit(120s)
  tab = open_game()
  tab.click("Mute")
  tab.click("Start strolling")
  press_at(tab, ["9:05", "9:41"])
  stroll_to(tab, "10:13")
  tab.reload()
  tab.click("Carry on")
  press_at(tab, ["10:17"])
  expect heard() == [260.0, 260.0, 1568.0, 523.0, 260.0]
}
