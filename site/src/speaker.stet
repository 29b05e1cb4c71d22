// The one way to make a sound. It's a port, so that a test can listen.
import browser

pub port Speaker {
  play(frequencies: [F64], seconds_apart: F64)
}

pub data BrowserSpeaker {}

pub BrowserSpeaker is Speaker {
  fn play(self, frequencies: [F64], seconds_apart: F64) { sound_notes(frequencies, seconds_apart) }
}

// A browser allows sound only after a click or a key press, so this is made for the first note.
var audio: AudioContext? = none

fn sound_notes(frequencies: [F64], seconds_apart: F64) {
  if @audio is none and window.supports("AudioContext") { @audio = AudioContext() }
  context = @audio else return
  if context.state != :running { wake_audio() }
  for index, frequency in frequencies {
    pluck(context, frequency, context.current_time + F64(index) * seconds_apart)
  }
}

// A phone suspends the sound during a call, and may not start it again by itself.
action wake_audio() {
  restart if running

  context = @audio else return
  await context.resume()
}

fn pluck(context: AudioContext, frequency: F64, start: F64) {
  tone = OscillatorNode(context, frequency: frequency, type: :triangle)
  volume = GainNode(context, gain: 0.0)
  volume.gain.set_value_at_time(0.0, start)
  volume.gain.linear_ramp_to_value_at_time(0.12, start + 0.01)
  volume.gain.exponential_ramp_to_value_at_time(0.001, start + 0.4)
  tone.connect(volume)
  volume.connect(context.destination)
  tone.start(start)
  tone.stop(start + 0.4)
}
