// Turns the browser's frames into the office's time, for as long as the player is there to see it.
import ./play
import ./speaker { Speaker }

// A lap takes 20 seconds.
const ticks_a_second = 15.0
const hurry_factor = 3.0

// A page that stalls picks up where it was, so that no turn goes by unseen.
const longest_frame_ms = 250.0

task stroll {
  run while play.session.phase == :strolling

  await play_out_day()
}

fn play_out_day() {
  // The clock and the saving of a win don't depend on a device that may be out of order.
  claim never uses Speaker

  var last_frame = await Window.next_frame()
  while not play.visit.is_over() {
    frame = await Window.next_frame()
    play.pass_time(ticks_in(min(frame - last_frame, longest_frame_ms) / 1000.0))
    last_frame = frame
  }

  play.end_day()
}

fn ticks_in(seconds: F64) -> F64 {
  seconds * ticks_a_second * if play.session.is_hurrying { hurry_factor } else { 1.0 }
}

task pause_when_away {
  loop {
    await Window.wait_for(["blur", "visibilitychange"])
    play.pause()
  }
}
