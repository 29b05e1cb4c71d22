// A finished turn, put back on the table. It has no part in any game, so it can't change one.
import ./attempt { Attempt }
import ./game { Step }
import ./look_back { LookBack }
import ./lookahead { safe_beats }
import ./rhymes { Rhyme }
import ./turn { Streak, Turn }

pub type Practice {
  pub readonly rhyme: Rhyme,
  pub readonly attempt: Attempt,
  // Where "Try again" goes back to.
  start: Turn,
}
  claim every method { @start == old @start and @rhyme == old @rhyme }

// It takes a look back, so only a turn that's finished can be practised.
pub fn Practice.new(look_back: LookBack, streak: Streak) -> Practice {
  require streak <= look_back.turn.streak()
  claim result.start == look_back.turn.as_it_stood(streak) and result.attempt.turn == result.start
  claim result.rhyme == look_back.rhyme and not result.attempt.is_hinted()

  start = look_back.turn.as_it_stood(streak)
  Practice { rhyme: look_back.rhyme, attempt: Attempt(start), start }
}

pub fn Practice.try_again(edit self) {
  claim @attempt.turn == @start and not @attempt.is_hinted()

  @attempt = Attempt(@start)
}

pub fn Practice.apply(edit self, step: Step) {
  spec before = old @attempt
  claim @attempt.turn == by_the_usual_rules(before.turn, step)

  // A hint never runs out. It can be had if there's a safe jump, and lasts until the line ends.
  claim @attempt.is_hinted()
    == ((step == :hint and before.turn.can_jump() and safe_beats(before.turn.board) > 0)
      or (before.is_hinted()
        and not @attempt.turn.is_over()
        and @attempt.turn.streak() / 4 == before.turn.streak() / 4))

  if @attempt.allows(step) { @attempt.apply(step) }
}

spec fn by_the_usual_rules(turn: Turn, step: Step) -> Turn {
  var next = turn
  if step is :jump(move) { next.jump(move) }
  if step == :step_out { next.step_out() }
  next
}
