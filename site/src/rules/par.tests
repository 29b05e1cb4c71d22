import ./fixtures { numbers }

fn jumps_without_a_trip(start: Board, run: [Move], draws: [Card]) -> Bool {
  var board = start
  for beat, move in run {
    if not board.fits(move.slot) { return false }
    board = board.after(move, draws[beat])
  }

  true
}

fn par_beats(left: [Card; 5], right: [Card; 5], hand: [Card; 5], draws: [Card; 16]) -> Int {
  board = Board { left: Queue(left), right: Queue(right), hand }
  run = best_run(board, draws)
  expect jumps_without_a_trip(board, run, draws)
  run.size
}

test "a deal with no whole line has no run" {
  expect par_beats([8; 5], [9; 5], [2, 8, 9, 10, 19], [5; 16]) == 0
  expect par_beats([1; 5], [20; 5], [5, 6, 7, 20, 20], [20; 16]) == 0
}

test "a run stops at the end of its last whole line" {
  // The leftovers are all 9s, so the tenth jump is blocked on either side.
  expect par_beats([1; 5], [20; 5], [9; 5], [9; 16]) == 8
}

test "the whole rhyme is found when it takes every card in order" {
  draws: [Card; 16] = [18, 17, 16, 15, 14, 13, 12, 11, 10, 9, 8, 7, 6, 5, 4, 3]
  expect par_beats([1; 5], [20; 5], [19, 1, 1, 20, 20], draws) == 16
}

// A slow model, which tries every card on each side. It gives up when its budget is spent.
fn most_jumps(left: [Int], right: [Int], hand: [Int], draws: [Int], edit budget: Int) -> Int {
  budget -= 1
  if draws.is_empty() or budget < 0 { return 0 }

  var most = 0
  for index, card in hand {
    if (card - left[0]) * (card - right[0]) >= 0 or most == draws.size { continue }
    next = hand[..index] + hand[index + 1..] + [draws[0]]
    most = max(most, 1 + most_jumps(left[1..] + [card], right, next, draws[1..], edit budget))
    most = max(most, 1 + most_jumps(left, right[1..] + [card], next, draws[1..], edit budget))
  }

  most
}

test "the par agrees with a model that tries everything" (
  left: [Card; 5],
  right: [Card; 5],
  hand: [Card; 5],
  draws: [Card; 16],
) {
  var budget = 20_000
  most = most_jumps(numbers(left), numbers(right), numbers(hand), numbers(draws), edit budget)
  beats = par_beats(left, right, hand, draws)
  expect if budget < 0 { beats >= most / 4 * 4 } else { beats == most / 4 * 4 }
}
