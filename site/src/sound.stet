// The playground chant, a note or two for each beat, and the sounds that end a turn.
import browser
import storage
import ./rules/turn { Turn }

live setting = storage.slot("sound", true)
pub live is_on = @setting.value

// A browser allows sound only after a click or a key press, so this is made for the first note.
var audio: AudioContext? = none

const c = 523.25
const d = 587.33
const e = 659.25
const g = 783.99
const a = 880.0
const high_c = 1046.5

const tune = [
  [g, g], [e, a], [g, g], [e, e],
  [g, g], [e, a], [g, e], [d, d],
  [g, g], [e, a], [g, g], [e, e],
  [a, a], [g, e], [d, d], [c, c],
]

pub fn toggle() { @setting.set(not @is_on) }

// Plays the sound for whatever has just happened in this turn.
pub fn announce(turn: Turn) {
  match turn.stage {
    :skipping if turn.streak() > 0 => play_notes(tune[turn.streak() - 1], 0.16)
    :skipping => {}
    :stepped_out => play_notes([c, e, g, high_c], 0.1)
    :tripped(_) => play_notes([311.13, 293.66, 277.18, 196.0], 0.18)
  }
}

fn play_notes(frequencies: [F64], seconds_apart: F64) {
  if not @is_on { return }
  if @audio is none and window.supports("AudioContext") { @audio = AudioContext() }
  context = @audio else return
  if context.state != :running { wake_audio() }
  for index, frequency in frequencies {
    pluck(context, frequency, context.current_time + F64(index) * seconds_apart)
  }
}

// A phone suspends the sound during a call, and may not start it again by itself.
action wake_audio() {
  restart if running

  context = @audio else return
  await context.resume()
}

fn pluck(context: AudioContext, frequency: F64, start: F64) {
  tone = OscillatorNode(context, frequency: frequency, type: :triangle)
  volume = GainNode(context, gain: 0.0)
  volume.gain.set_value_at_time(0.0, start)
  volume.gain.linear_ramp_to_value_at_time(0.12, start + 0.01)
  volume.gain.exponential_ramp_to_value_at_time(0.001, start + 0.4)
  tone.connect(volume)
  volume.connect(context.destination)
  tone.start(start)
  tone.stop(start + 0.4)
}
