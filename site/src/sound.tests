import test_tabs
import ./playing { open_game, stroll_for, text }

with test_tabs

test "the page stays muted after a reload" {
  tab = open_game()
  tab.reload()
  expect tab.attribute("Mute", "aria-pressed") == "true"
}

test "the day goes on while notes play" {
  set_time_limit(120s)
  tab = open_game()
  tab.click("Mute")
  expect tab.attribute("Mute", "aria-pressed") == "false"
  tab.click("Start strolling")
  tab.click("Leave a shoe at Photo")
  stroll_for(70)
  expect text(tab, ".news") == "Thunk! Photo stamped your form."
}

type SilentSpeaker {}

SilentSpeaker is Speaker {
  fn play(self, _notes: List<Note>) {}
}

test "a drop, a call and a stamp sound once each, unless the page is muted"
    with Speaker = SilentSpeaker {} {
  set_time_limit(120s)
  is_muted = each(false, true)
  tab = open_game()
  if not is_muted { tab.click("Mute") }
  tab.click("Start strolling")
  tab.click("Leave a shoe at Photo")
  stroll_for(70)
  pitches = Speaker.play.calls.map(call => call.args.notes[0].hertz)
  if is_muted { expect pitches.is_empty() } else { expect pitches == [260.0, 1568.0, 523.0] }
}
