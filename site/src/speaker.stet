// The device that plays notes. It's a port, so that a test can listen to it.
import browser

// Times are in seconds. The pitch slides to `bend` times what it began at.
pub data Note {
  hertz: F64,
  delay: F64 = 0.0,
  length: F64 = 0.15,
  bend: F64 = 1.0,
  volume: F64 = 0.2,
}

pub port Speaker {
  play(notes: List<Note>)
}

// A browser allows sound only after a press, so this is made for the first note.
var audio: AudioContext? = none

pub data BrowserSpeaker {}

pub BrowserSpeaker is Speaker {
  fn play(self, notes: List<Note>) {
    context = open_audio() else return
    for note in notes { schedule(context, note) }
  }
}

// The game is silent if the browser has no audio, or can't open the device.
fn open_audio() -> AudioContext? {
  if @audio is none and window.supports("AudioContext") {
    @audio = AudioContext() catch _ { return none }
  }

  @audio
}

fn schedule(context: AudioContext, note: Note) {
  start = context.current_time + note.delay
  end = start + note.length

  tone = OscillatorNode(context, type: :triangle)
  tone.frequency.set_value_at_time(note.hertz, start)
  tone.frequency.exponential_ramp_to_value_at_time(note.hertz * note.bend, end)

  fade = GainNode(context)
  fade.gain.set_value_at_time(note.volume, start)
  fade.gain.exponential_ramp_to_value_at_time(0.001, end)

  tone.connect(fade)
  fade.connect(context.destination)
  tone.start(start)
  tone.stop(end)
}
