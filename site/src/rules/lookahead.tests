import ./fixtures { numbers }
import ./queue { Queue }

fn count(left: [Card; 5], right: [Card; 5], hand: [Card; 5]) -> Int {
  safe_beats(Board { left: Queue(left), right: Queue(right), hand })
}

test "there are no safe beats when every card is on a rope or outside them" {
  expect count([8, 1, 1, 1, 1], [10, 20, 20, 20, 20], [8, 10, 2, 19, 8]) == 0
}

test "wide ropes let the whole hand be played" {
  expect count([1, 2, 3, 9, 9], [20, 19, 18, 9, 9], [9, 9, 10, 11, 12]) == 5
}

test "a card counts once, however many gaps it would fit" {
  expect count([5, 5, 5, 5, 5], [9, 9, 9, 9, 9], [7, 2, 3, 18, 19]) == 1
}

test "the count stops at a face-down card, even one that would have helped" {
  // Moving the right queue leaves no gap, and the left one has only three cards face up.
  expect count([1, 1, 1, 1, 1], [20, 1, 1, 20, 20], [9, 10, 11, 12, 13]) == 3
}

test "a card is saved for the one gap that needs it" {
  board = Board {
    left: Queue([2, 9, 12, 1, 1]),
    right: Queue([11, 2, 2, 1, 1]),
    hand: [10, 4, 20, 20, 20],
  }

  expect longest_safe_run(board).map(move => board.hand[move.slot]) == [4, 10]
}

// A slow model, which is only ever given the face-up cards and throws each away as it's used.
fn model(left: [Int], right: [Int], hand: [Int]) -> Int {
  if left.is_empty() or right.is_empty() { return 0 }

  var longest = 0
  for index, card in hand {
    if (card - left[0]) * (card - right[0]) >= 0 { continue }
    others = hand[..index] + hand[index + 1..]
    longest =
      max(longest, 1 + max(model(left[1..], right, others), model(left, right[1..], others)))
  }

  longest
}

test "the counter agrees with a model that can't see the hidden cards" (
  left: [Card; 5],
  right: [Card; 5],
  hand: [Card; 5],
) {
  expect count(left, right, hand) == model(numbers(left[..3]), numbers(right[..3]), numbers(hand))
}

test "the run holds up when the hidden cards are swapped" (
  seen: Board,
  hidden: [Card; 4],
  draws: [Card; 5],
) {
  (left, right) = (seen.left.face_up_cards(), seen.right.face_up_cards())
  var real = Board {
    left: Queue([left[0], left[1], left[2], hidden[0], hidden[1]]),
    right: Queue([right[0], right[1], right[2], hidden[2], hidden[3]]),
    hand: seen.hand,
  }

  expect safe_beats(real) == safe_beats(seen)
  for beat, move in longest_safe_run(seen) {
    expect real.fits(move.slot)
    real = real.after(move, draws[beat])
  }
}
