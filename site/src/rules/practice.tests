import random
import ./board { Move, Side }
import ./game { Game }
import ./lookahead { longest_safe_run }

// Mostly follows the safe run, so that turns get some way.
fn some_step(turn: Turn, edit rng: random.Rng) -> Step {
  if turn.can_step_out() and (not turn.can_jump() or rng.chance(0.2)) { return :step_out }
  if longest_safe_run(turn.board).first() is some(move) and rng.chance(0.9) { return :jump(move) }
  :jump(Move { slot: rng.below(5), side: Side.all[rng.below(2)] })
}

test "a practice from any row goes as the real game would have from there" (seed: u32) {
  var game = Game(seed), rng = random.new(seed), earlier = List<Game>()
  while not game.turn().is_over() {
    earlier.push(game)
    game.apply(some_step(game.turn(), edit rng))
  }

  look_back = LookBack.of(game, 0) else panic("the turn is over")
  streak = rng.below(earlier.size)
  var practice = Practice(look_back, streak)
  for _ in 0..2 {
    var real = copy earlier[streak]
    while not real.turn().is_over() {
      expect practice.turn == real.turn() and practice.hint() == real.hint()
      step = if real.hints_left > 0 and rng.chance(0.2) {
        Step.hint
      } else {
        some_step(real.turn(), edit rng)
      }

      real.apply(step)
      practice.apply(step)
    }

    expect practice.turn == real.turn()
    practice.try_again()
  }
}
