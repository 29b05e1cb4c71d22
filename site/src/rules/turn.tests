import ./fixtures { after_jumps }

expect [0, 1, 4, 8, 12, 16].map(streak => pot_after(streak)) == [0, 1, 10, 36, 78, 136]

test "the pot is scored only by stepping out" {
  var turn = after_jumps(8)
  expect turn.pot() == 36 and turn.score() == 0
  turn.step_out()
  expect turn.score() == 36
}

test "a card that's level with a rope trips, and it's then too late to step out" {
  var turn = after_jumps(4)
  turn.jump(Move { slot: 4, side: :left })
  turn.step_out()
  expect turn.stage == :tripped(20) and turn.score() == 0 and turn.streak() == 4
}

test "stepping out has to wait for the end of a line" {
  for count in 0..=16 {
    expect after_jumps(count).can_step_out() == [4, 8, 12, 16].has(count)
  }
}

test "the first leftover comes round as a rope on the sixth beat" {
  expect after_jumps(4).board.right.rope() == 20
  expect after_jumps(5).board.right.rope() == 19
  expect after_jumps(5).cards_given(:right) == 5 and after_jumps(5).cards_given(:left) == 0
}

test "once the rhyme is finished, all that's left is to step out" {
  var turn = after_jumps(16)
  turn.jump(Move { slot: 4, side: :left })
  turn.step_out()
  expect turn.score() == 136
}
