import ./lookahead { longest_safe_run }

test "following the safe run always finishes the first line" (seed: u32) {
  var rng = random.new(seed), turn = deal(edit rng)
  for move in longest_safe_run(turn.board) { turn.jump(move) }
  expect turn.stage == :skipping and turn.streak() >= 4
}

test "the player never holds a 1, a 20 or three of a number" (seed: u32) {
  var rng = random.new(seed), turn = deal(edit rng)
  var seen = turn.board.hand.map(card => card)
  while turn.can_jump() {
    [move, ..] = longest_safe_run(turn.board) else break
    turn.jump(move)
    seen.push(turn.board.hand[move.slot])
  }

  for card in seen {
    expect 2 <= card <= 19 and seen.count(other => other == card) <= 2
  }
}
