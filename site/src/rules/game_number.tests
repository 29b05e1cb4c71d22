import ./fixtures { first_of_march, listed }
import ./game { Game }
import ./lookahead { longest_safe_run }

// A line for each turn, with its rhyme, Dot's queue, Moe's queue, the hand and the draws.
fn dealt(number: GameNumber) -> Text {
  var game = Game(seed_of(number)), lines = List<Text>()
  for _ in 0..3 {
    turn = game.turn()
    (left, right) = (turn.board.left.turned_up(), turn.board.right.turned_up())
    queues = "{listed(left, " ")} / {listed(right, " ")}"
    own = "{listed(turn.board.hand, " ")} / {listed(turn.turned_up_stock(), " ")}"
    lines.push("{game.rhyme().name}: {queues} / {own}")
    for move in longest_safe_run(turn.board)[..4] { game.apply(:jump(move)) }
    game.apply(:step_out)
    game.apply(:next_turn)
  }

  lines.join("\n")
}

test number_of {
  0               => none
  first_of_march  => none
  1_999_999_999   => none
  2_000_000_000   => none
  2_000_000_001   => 1
  2_000_999_999   => 999_999
  2_001_000_000   => none
  Int.min_value() => none
}

test parse_number {
  "1"                              => 1
  "999999"                         => 999_999
  " 0600123 "                      => 600_123
  "\u{a0}4821\t"                   => 4821
  "000000000000000000000000000007" => 7
  ""                               => none
  "  "                             => none
  "0"                              => none
  "1000000"                        => none
  "18446744073709551617"           => none
  "-3"                             => none
  "+3"                             => none
  "1.5"                            => none
  "1e3"                            => none
  "4,821"                          => none
  "48 29"                          => none
  "hen"                            => none
}

test "any number can be typed, with zeros and spaces" (number: GameNumber, zeros: u8, spaces: u8) {
  around = " ".repeat(spaces)
  expect parse_number("{around}{"0".repeat(zeros)}{number}{around}") == number
}

// People have sent these numbers to their friends, so the cards below must never change.
test "a number always deals the same cards and rhymes" {
  expect dealt(1) == """
    moon: 6 4 15 18 2 / 19 14 16 15 13 / 7 5 19 16 10 / 17 9 14 15 2 12 8 11 16 4 17 18 4 11 13 13
    hen: 17 19 15 13 5 / 11 5 4 9 14 / 14 10 13 15 5 / 18 6 7 14 10 16 16 3 4 9 11 17 3 8 18 15
    pig: 9 1 10 4 15 / 18 16 16 20 15 / 10 13 4 15 7 / 5 8 3 16 8 4 9 12 14 6 2 18 11 14 18 7
    """
  expect dealt(482_913) == """
    sneeze: 2 5 4 20 7 / 16 18 15 17 19 / 16 5 3 14 4 / 10 7 16 12 6 11 17 19 14 15 4 19 8 13 11 13
    dragon: 20 4 13 5 19 / 6 15 8 17 1 / 15 12 5 4 14 / 8 19 19 7 6 17 7 11 9 16 5 2 6 15 16 17
    goat: 11 12 2 5 14 / 19 18 4 1 6 / 12 15 6 13 16 / 12 13 3 17 5 7 15 19 10 8 2 18 2 5 3 6
    """
  expect dealt(999_999) == """
    captain: 1 4 5 13 1 / 7 16 8 4 16 / 5 11 11 16 9 / 5 3 13 14 10 16 2 7 6 6 9 12 3 8 15 17
    ghost: 3 2 15 8 18 / 19 16 16 20 1 / 7 4 8 6 15 / 3 7 15 18 10 2 9 19 11 8 17 13 17 11 10 2
    goat: 20 2 4 13 18 / 11 15 8 16 8 / 8 15 13 4 10 / 14 2 7 19 15 11 3 2 5 12 13 4 14 12 16 18
    """
}
