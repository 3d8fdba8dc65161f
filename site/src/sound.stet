// A few notes for each thing that happens.
import storage
import ./play
import ./rules/visit { Happening }
import ./speaker { Note, Speaker }

live saved_choice = storage.slot("has-sound", true)
pub live is_on = @saved_choice.value

pub fn toggle() { @saved_choice.set(not @is_on) }

// How many entries of the visit's log have had their sound.
var announced = play.visit.log.size

// Going back or starting afresh only shortens the log, and then there's nothing new to hear.
task announce_news {
  restart on play.visit.log.size

  log = play.visit.log
  for entry in log[min(@announced, log.size)..] { announce(entry.what) }
  @announced = log.size
}

task announce_end {
  run while play.session.phase == :over

  end_day(play.visit.is_won())
}

fn tune(pitches: [F64], step: F64) -> List<Note> {
  List.filled_by(pitches.size, i => Note {
    hertz: pitches[i],
    delay: step * F64(i),
    length: 0.6,
    volume: 0.12,
  })
}

fn announce(what: Happening) {
  perform(match what {
    :dropped => [Note { hertz: 260.0, bend: 0.4 }]
    :withdrawn | :fetched => [Note { hertz: 240.0, bend: 2.2 }]
    :called => tune([1568.0, 1568.0], 0.14)
    :stamped => tune([523.0, 659.0, 784.0], 0.07) + [Note { hertz: 150.0, bend: 0.3, volume: 0.6 }]
    :turned_away | :missed => tune([233.0, 175.0], 0.18)
  })
}

fn end_day(is_won: Bool) {
  if is_won {
    perform(tune([523.0, 659.0, 784.0, 1047.0, 784.0, 1047.0, 1319.0], 0.13))
  } else {
    perform(tune([659.0, 523.0, 587.0, 392.0], 0.3))
  }
}

fn perform(notes: List<Note>) {
  if @is_on { Speaker.play(notes) }
}
