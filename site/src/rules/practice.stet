// A finished turn, put back on the table. It has no part in any game, so it can't change one.
import ./game { Step }
import ./hint { Hint }
import ./look_back { LookBack }
import ./lookahead { is_safe_run, none_played, safe_beats }
import ./rhymes { Rhyme }
import ./turn { Streak, Turn }

pub type Practice {
  pub readonly rhyme: Rhyme,
  pub readonly turn: Turn,
  // Where "Try again" goes back to.
  start: Turn,
  // As in a game, a hint lasts until the streak gets to here.
  hinted_until: Int = 0,
}
  claim @hinted_until % 4 == 0 and @hinted_until <= @turn.jumps.size + 4
  claim every method { @start == old @start and @rhyme == old @rhyme }

// It takes a look back, so only a turn that's finished can be practised.
pub fn Practice.new(look_back: LookBack, streak: Streak) -> Practice {
  require streak <= look_back.turn.streak()
  claim result.turn == look_back.turn.as_it_stood(streak) and result.start == result.turn
  claim result.rhyme == look_back.rhyme and not result.is_hinted()

  start = look_back.turn.as_it_stood(streak)
  Practice { rhyme: look_back.rhyme, turn: start, start }
}

pub fn Practice.try_again(edit self) {
  claim @turn == @start and not @is_hinted()

  @turn = @start
  @hinted_until = 0
}

fn Practice.is_hinted(self) -> Bool { @turn.can_jump() and @turn.streak() < @hinted_until }

pub fn Practice.hint(self) -> Hint {
  claim is_safe_run(@turn.board.sight(), result.moves, none_played, 0, 0)
  claim result == if @is_hinted() { Hint.of(@turn) } else { Hint {} }

  if @is_hinted() { Hint.of(@turn) } else { Hint {} }
}

pub fn Practice.allows(self, step: Step) -> Bool {
  match step {
    :jump(_) => @turn.can_jump()
    :step_out => @turn.can_step_out()
    :next_turn => false
    :hint => not @is_hinted() and @turn.can_jump() and safe_beats(@turn.board) > 0
  }
}

pub fn Practice.apply(edit self, step: Step) {
  spec before = old self
  claim @turn == by_the_usual_rules(before.turn, step)

  // A hint never runs out. It can be had if there's a safe jump, and lasts until the line ends.
  claim @is_hinted()
    == ((step == :hint and before.turn.can_jump() and safe_beats(before.turn.board) > 0)
      or (before.is_hinted()
        and not @turn.is_over()
        and @turn.streak() / 4 == before.turn.streak() / 4))

  if not @allows(step) { return }
  match step {
    :jump(move) => @turn.jump(move)
    :step_out => @turn.step_out()
    :next_turn => {}
    :hint => @hinted_until = @turn.streak() + @turn.beats_to_line_end()
  }
}

spec fn by_the_usual_rules(turn: Turn, step: Step) -> Turn {
  var next = turn
  if step is :jump(move) { next.jump(move) }
  if step == :step_out { next.step_out() }
  next
}
