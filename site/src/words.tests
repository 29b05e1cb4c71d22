import ./rules/game { Game }
import ./rules/lookahead { safe_beats }
import ./rules/queue { Queue }

// After four jumps the ropes are at 1 and 2, and nothing fits.
fn cornered(jumps: Int) -> Turn {
  var turn =
    Turn(Board { left: Queue([1; 5]), right: Queue([20, 20, 20, 20, 2]), hand: [9; 5] }, [9; 16])
  for _ in 0..jumps { turn.jump(Move { slot: 0, side: :right }) }
  turn
}

test "a player who can't make another jump is told to step out, and not to go on" {
  expect advice(cornered(4), none, 0, Hint {})
    == "Line done, and nothing fits the next gap. Step out!"
}

test "a card that fits gets no warning" {
  expect advice(cornered(0), 0, 3, Hint {})
    == "9 fits. Now give it to Dot or Moe, and their queue moves up."
}

test "the end of a turn says how far it got, and mentions a pot only if one was lost" {
  var scored = cornered(4)
  scored.step_out()
  expect turn_detail(scored) == "You stepped out after 4 beats."

  var tripped = Turn(Board { ..cornered(0).board, hand: [20, 20, 20, 20, 9] }, [9; 16])
  tripped.jump(Move { slot: 0, side: :left })
  expect turn_detail(tripped) == "20 isn't between 1 and 20."
}

test "a trip blames the hand and not a card, if none fitted" {
  var tripped = Turn(Board { ..cornered(0).board, hand: [20; 5] }, [9; 16])
  tripped.jump(Move { slot: 0, side: :left })
  expect turn_detail(tripped) == "Nothing in your hand was between 1 and 20."
}

test against_best {
  0, 0, :dealt   => ""
  0, 10, :dealt  => "Your best is 10."
  45, 46, :dealt => "Your best is 46."
  46, 46, :dealt => "That's your best so far."
  46, 0, :picked => "A game picked by number doesn't count toward your best."
}

// This plays each hint's run to see where it really ends.
test "a hint leaves a player in the middle of a line only after a warning" (seed: u32) {
  var game = Game(seed)
  while game.turn().can_jump() and safe_beats(game.turn().board) > 0 {
    var hinted = copy game
    hinted.apply(:hint)
    (turn, run) = (hinted.turn(), hinted.attempt().hint().moves)
    said = advice(turn, none, safe_beats(turn.board), hinted.attempt().hint())

    var followed = copy turn, could_have_left = false
    for move in run {
      if followed.can_step_out() { could_have_left = true }
      followed.jump(move)
    }

    if could_have_left and not followed.can_step_out() {
      expect said.ends_with(
        ". That's only {followed.streak() - turn.streak()} of the 4 beats you need, so going on risks your {turn.pot()}. You can step out now."
      )
    } else {
      expect not said.contains("risks")
    }

    game.apply(:jump(run[0]))
  }
}

expect verdict(:gambled(10, 1)) == "You gambled your 10 on 1 safe beat."
expect verdict(:gambled(78, 0)) == "You gambled your 78 on 0 safe beats."
