// Makes a note heard. It's a port, so that a test can listen.
import browser

pub table Instrument | wave: OscillatorType | loudness: F64 | seconds: F64 {
  accordion          | :sawtooth            | 0.028         | 1.3
  piano              | :triangle            | 0.045         | 0.4
  tuba               | :triangle            | 0.2           | 0.7
  bell               | :sine                | 0.14          | 1.0
  whistle            | :sine                | 0.16          | 0.9
  drip               | :sine                | 0.1           | 0.14
}

// `pitch` is a MIDI number, `slide` is in semitones, and `detune` is in cents.
pub data Note { instrument: Instrument, pitch: Int, slide: Int, detune: F64 }

pub port Speaker {
  play(note: Note)
}

pub data WebAudio {}

pub WebAudio is Speaker {
  fn play(self, note: Note) { synthesize(note) }
}

var audio: AudioContext? = none

// A browser only lets sound begin during a click or a key press, so call this from one.
pub fn tune_up() {
  if @audio is none and window.supports("AudioContext") { @audio = AudioContext() }
}

fn hertz(pitch: Int) -> F64 { 440.0 * (F64(pitch - 69) / 12.0).exp2() }

fn synthesize(note: Note) {
  context = @audio else return
  start = context.current_time
  end = start + note.instrument.seconds

  tone = OscillatorNode(context, type: note.instrument.wave, detune: note.detune)
  tone.frequency.set_value_at_time(hertz(note.pitch), start)
  tone.frequency.exponential_ramp_to_value_at_time(hertz(note.pitch + note.slide), end)
  volume = GainNode(context, gain: 0)
  volume.gain.set_value_at_time(0, start)
  volume.gain.linear_ramp_to_value_at_time(note.instrument.loudness, start + 0.02)
  volume.gain.exponential_ramp_to_value_at_time(0.001, end)
  tone.connect(volume)
  volume.connect(context.destination)
  tone.start(start)
  tone.stop(end)
}
