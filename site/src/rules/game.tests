import ./lookahead { longest_safe_run }

fn bank_first_line(edit game: Game) {
  for move in longest_safe_run(game.turn().board)[..4] { game.apply(:jump(move)) }
  game.apply(:step_out)
}

test "a game is three turns, and its total is their sum" (seed: u32) {
  var game = Game(seed)
  for index in 0..3 {
    expect game.current == index and not game.is_over()
    bank_first_line(edit game)
    game.apply(:next_turn)
  }

  expect game.is_over() and game.total() == 30
  expect Set.of(game.rhymes).size == 3
}

test "a turn can't be skipped, or scored twice" {
  var game = Game(7)
  game.apply(:next_turn)
  expect game.current == 0
  bank_first_line(edit game)
  game.apply(:step_out)
  expect game.total() == 10
}

test "a seed always deals the same cards" { expect replay(7, []) == Game(7) and Game(7) != Game(8) }

test "there are three hints in a game, and each lasts to the end of a line" {
  var game = Game(7)
  for left in reverse 0..3 {
    expect not game.attempt().is_hinted()
    game.apply(:hint)
    game.apply(:hint)
    expect game.attempt().is_hinted() and game.hints_left == left
    bank_first_line(edit game)
    game.apply(:next_turn)
  }
}
