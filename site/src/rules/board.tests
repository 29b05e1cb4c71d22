const crossed = Board {
  left: Queue([15, 3, 8, 1, 2]),
  right: Queue([6, 19, 12, 20, 18]),
  hand: [6, 7, 14, 15, 2],
}

test "a card fits when the left rope is the higher one, but not on either rope" {
  expect [0, 1, 2, 3, 4].map(slot => crossed.fits(slot)) == [false, true, true, false, false]
}

test "only the chosen queue moves, and the hand is filled again" {
  next = crossed.after(Move { slot: 2, side: :right }, 11)
  expect next.left == Queue([15, 3, 8, 1, 2])
  expect next.right == Queue([19, 12, 20, 18, 14])
  expect next.hand == [6, 7, 11, 15, 2]
}
