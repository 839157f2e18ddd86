// The puppet's strings are also a harp's. Each has a note of a pentatonic scale, so any tug is a
// chord.
import browser
import ./senses { Pulls }

const notes = [196.0, 220.0, 261.63, 293.66, 329.63, 392.0, 440.0, 523.25]

pub var is_on = false

// A browser allows sound only after a click, so this is made when the sound is turned on.
var audio: AudioContext? = none

pub fn turn_on(on: Bool) {
  @is_on = on
  if on and @audio is none and window.supports("AudioContext") { @audio = AudioContext() }
  chime()
}

// A harder pull is a louder note.
pub fn strum(pulls: Pulls) {
  for i, pull in pulls {
    if pull >= 10 { pluck(notes[i], 0.001 * F64(pull), 0.035 * F64(i)) }
  }
}

pub fn chime() { pluck(1046.5, 0.07, 0.0) }

pub fn fanfare() {
  for i, note in [523.25, 659.25, 783.99, 1046.5] { pluck(note, 0.12, 0.11 * F64(i)) }
}

pub fn twang() { pluck(330.0, 0.2, 0.0, slide: 0.25) }

// The pitch ends at `slide` times what it began at.
fn pluck(frequency: F64, loudness: F64, delay: F64, slide: F64 = 1.0) {
  if not @is_on { return }
  context = @audio else return
  start = context.current_time + delay
  (tone, volume) = (OscillatorNode(context, type: :triangle), GainNode(context, gain: 0.0))
  tone.frequency.set_value_at_time(frequency, start)
  tone.frequency.exponential_ramp_to_value_at_time(frequency * slide, start + 0.6)
  volume.gain.set_value_at_time(0.0, start)
  volume.gain.linear_ramp_to_value_at_time(loudness, start + 0.01)
  volume.gain.exponential_ramp_to_value_at_time(0.0005, start + 1.1)
  tone.connect(volume)
  volume.connect(context.destination)
  tone.start(start)
  tone.stop(start + 1.1)
}
