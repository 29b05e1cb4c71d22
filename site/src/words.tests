import ./rules/queue { Queue }

// After four jumps the ropes are at 1 and 2, and nothing fits.
fn cornered(jumps: Int) -> Turn {
  var turn =
    Turn(Board { left: Queue([1; 5]), right: Queue([20, 20, 20, 20, 2]), hand: [9; 5] }, [9; 16])
  for _ in 0..jumps { turn.jump(Move { slot: 0, side: :right }) }
  turn
}

test "a player who can't make another jump is told to step out, and not to go on" {
  expect advice(cornered(4), none, 0, []) == "Line done, and nothing fits the next gap. Step out!"
}

test "a card that fits gets no warning" {
  expect advice(cornered(0), 0, 3, [])
    == "9 fits. Now give it to Dot or Moe, and their queue moves up."
}

test "the end of a turn says how far it got, and mentions a pot only if one was lost" {
  var scored = cornered(4)
  scored.step_out()
  expect turn_detail(scored) == "You stepped out after 4 beats."

  var tripped = Turn(Board { ..cornered(0).board, hand: [20; 5] }, [9; 16])
  tripped.jump(Move { slot: 0, side: :left })
  expect turn_detail(tripped) == "20 isn't between 1 and 20."
}

test against_best {
  0, 0   => ""
  0, 10  => "Your best is 10."
  45, 46 => "Your best is 46."
  46, 46 => "That's your best so far."
}
