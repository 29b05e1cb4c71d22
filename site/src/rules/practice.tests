import random
import ./fixtures { Player }
import ./game { Game }

test "a practice from any row goes as the real game would have from there" (seed: u32) {
  player = Player { steps_out: 0.2, plays_safe: 0.9 }
  var game = Game(seed), rng = random.new(seed), earlier = List<Game>()
  while not game.turn().is_over() {
    earlier.push(game)
    game.apply(player.next_step(game, edit rng))
  }

  look_back = LookBack.of(game, 0) else panic("the turn is over")
  streak = rng.below(earlier.size)
  var practice = Practice(look_back, streak)
  for _ in 0..2 {
    var real = copy earlier[streak]
    while not real.turn().is_over() {
      expect practice.attempt.turn == real.turn()
        and practice.attempt.hint() == real.attempt().hint()
      step = if real.hints_left > 0 and rng.chance(0.2) {
        Step.hint
      } else {
        player.next_step(real, edit rng)
      }

      real.apply(step)
      practice.apply(step)
    }

    expect practice.attempt.turn == real.turn()
    practice.try_again()
  }
}
