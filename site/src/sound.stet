// The playground chant, a note or two for each beat, and the sounds that end a turn.
import storage
import ./rules/turn { Turn }
import ./speaker { Speaker }

live setting = storage.slot("sound", true)
pub live is_on = @setting.value

const c = 523.25
const d = 587.33
const e = 659.25
const g = 783.99
const a = 880.0
const high_c = 1046.5

const tune = [
  [g, g], [e, a], [g, g], [e, e],
  [g, g], [e, a], [g, e], [d, d],
  [g, g], [e, a], [g, g], [e, e],
  [a, a], [g, e], [d, d], [c, c],
]

pub fn toggle() { @setting.set(not @is_on) }

// Plays the sound for whatever has just happened in this turn.
pub fn announce(turn: Turn) {
  claim before Speaker.play(_, _) { @is_on }

  match turn.stage {
    :skipping if turn.streak() > 0 => play_notes(tune[turn.streak() - 1], 0.16)
    :skipping => {}
    :stepped_out => play_notes([c, e, g, high_c], 0.1)
    :tripped(_) => play_notes([311.13, 293.66, 277.18, 196.0], 0.18)
  }
}

fn play_notes(frequencies: [F64], seconds_apart: F64) {
  if not @is_on { return }
  Speaker.play(frequencies, seconds_apart)
}
