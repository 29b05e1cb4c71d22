// A turn as the player goes at it, which is with hints. A game and a practice both play one, so
// their hints differ only in that a game counts them.
import ./game { Step }
import ./hint { Hint }
import ./lookahead { safe_beats }
import ./turn { Turn, line_beats }

pub type Attempt {
  pub readonly turn: Turn,
  // A hint lasts until the streak gets to here, which is the end of a line.
  hinted_until: Int = 0,
}
  claim @hinted_until % line_beats == 0 and @hinted_until <= @turn.jumps.size + line_beats

pub fn Attempt.new(turn: Turn) -> Attempt { Attempt { turn } }

pub fn Attempt.is_hinted(self) -> Bool { @turn.can_jump() and @turn.streak() < @hinted_until }

// It has no moves unless a hint has been taken, and still lasts.
pub fn Attempt.hint(self) -> Hint {
  claim result == if @is_hinted() { Hint.of(@turn) } else { Hint {} }

  if @is_hinted() { Hint.of(@turn) } else { Hint {} }
}

pub fn Attempt.allows(self, step: Step) -> Bool {
  match step {
    :jump(_) => @turn.can_jump()
    :step_out => @turn.can_step_out()
    :next_turn => false
    :hint => not @is_hinted() and @turn.can_jump() and safe_beats(@turn.board) > 0
  }
}

pub fn Attempt.apply(edit self, step: Step) {
  proved require @allows(step)

  match step {
    :jump(move) => @turn.jump(move)
    :step_out => @turn.step_out()
    :next_turn => {}
    :hint => @hinted_until = @turn.streak() + @turn.beats_to_line_end()
  }
}
