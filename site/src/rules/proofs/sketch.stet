// Why a sketch never rules out a run that would work.
part of sketch

spec fn has(numbers: Numbers, card: Card) -> Bool { (numbers & just(card)) != 0 }

// Whether the board is one of those that the sketch stands for.
spec fn covers(sketch: Sketch, board: Board) -> Bool {
  (every place in 0..queue_size { has(sketch.left[place], board.left.all_cards()[place]) })
    and (every place in 0..queue_size { has(sketch.right[place], board.right.all_cards()[place]) })
    and covers_hand(sketch.held, sketch.stuck, sketch.stuck_twice, board.hand)
}

spec fn covers_hand(held: Numbers, stuck: Numbers, stuck_twice: Numbers, hand: [Card; 5]) -> Bool {
  (once(hand) & ~held) == 0 and (stuck & ~once(hand)) == 0 and (stuck_twice & ~twice(hand)) == 0
}

// The numbers that a hand has at least once.
spec fn once(hand: [Card; 5]) -> Numbers {
  just(hand[0]) | just(hand[1]) | just(hand[2]) | just(hand[3]) | just(hand[4])
}

// Those that it has at least twice.
spec fn twice(hand: [Card; 5]) -> Numbers {
  (a, b, c, d, e) = (just(hand[0]), just(hand[1]), just(hand[2]), just(hand[3]), just(hand[4]))
  (a & b) | ((a | b) & c) | ((a | b | c) & d) | ((a | b | c | d) & e)
}

// The facts that `Sketch.jump` needs, for each board that it stands for and each card that fits.
proof fn every_jump_is_covered(sketch: Sketch, side: Side, drawn: Card) {
  spec gap = inside(sketch.left[0] | sketch.right[0])
  claim every board: Board {
    every slot: Slot {
      if covers(sketch, board) and board.fits(slot) {
        has(gap, board.hand[slot])
          and has(sketch.held & gap, board.hand[slot])
          and (sketch.stuck & ~gap).count_ones() + (sketch.stuck_twice & ~gap).count_ones()
            < hand_size
          and covers_hand(
            sketch.held | just(drawn),
            (sketch.stuck & ~gap) | just(drawn),
            (sketch.stuck_twice & ~gap) | (sketch.stuck & ~gap & just(drawn)),
            board.after(Move { slot, side }, drawn).hand,
          )
      }
    }
  } by {
    gap_has_card(
      sketch.left[0],
      sketch.right[0],
      board.left.rope(),
      board.right.rope(),
      board.hand[slot],
    )
    hand_stays_covered(
      sketch.held,
      sketch.stuck,
      sketch.stuck_twice,
      board.hand,
      board.after(Move { slot, side }, drawn).hand,
      slot,
      gap,
      drawn,
    )
  }
}

proof fn gap_has_card(left: Numbers, right: Numbers, one: Card, other: Card, card: Card) {
  require has(left, one) and has(right, other) and is_between(card, one, other)
  claim has(inside(left | right), card)
}

// A real jump leaves at most four cards stuck, and the sketch's hand still covers the real one.
proof fn hand_stays_covered(
  held: Numbers,
  stuck: Numbers,
  stuck_twice: Numbers,
  hand: [Card; 5],
  next: [Card; 5],
  slot: Slot,
  gap: Numbers,
  drawn: Card,
) {
  require covers_hand(held, stuck, stuck_twice, hand) and has(gap, hand[slot])
  require every other: Slot {
    next[other] == if other == slot { drawn } else { hand[other] }
  }

  claim has(held & gap, hand[slot])
  claim (stuck & ~gap).count_ones() + (stuck_twice & ~gap).count_ones() < hand_size
  claim covers_hand(
    held | just(drawn),
    (stuck & ~gap) | just(drawn),
    (stuck_twice & ~gap) | (stuck & ~gap & just(drawn)),
    next,
  )

  // A stuck card isn't the one that was played, so it's among the other four.
  (a, b) = (just(hand[(slot + 1) % 5]), just(hand[(slot + 2) % 5]))
  (c, d) = (just(hand[(slot + 3) % 5]), just(hand[(slot + 4) % 5]))
  kept = a | b | c | d
  kept_twice = (a & b) | ((a | b) & c) | ((a | b | c) & d)
  prove once(hand) == (kept | just(hand[slot])) by { cases slot }
  prove twice(hand) == (kept_twice | (kept & just(hand[slot]))) by { cases slot }
  prove once(next) == (kept | just(drawn))
  prove twice(next) == (kept_twice | (kept & just(drawn)))
  four_cards_are_four_bits(
    hand[(slot + 1) % 5],
    hand[(slot + 2) % 5],
    hand[(slot + 3) % 5],
    hand[(slot + 4) % 5],
  )
  stuck_cards_are_kept(
    held,
    stuck,
    stuck_twice,
    gap,
    kept,
    kept_twice,
    just(hand[slot]),
    just(drawn),
  )
  fewer_bits(stuck & ~gap, kept)
  fewer_bits(stuck_twice & ~gap, kept_twice)
}

proof fn stuck_cards_are_kept(
  held: Numbers,
  stuck: Numbers,
  stuck_twice: Numbers,
  gap: Numbers,
  kept: Numbers,
  kept_twice: Numbers,
  played: Numbers,
  drawn: Numbers,
) {
  require (played & ~gap) == 0 and ((kept | played) & ~held) == 0
  require (stuck & ~(kept | played)) == 0 and (stuck_twice & ~(kept_twice | (kept & played))) == 0
  claim (stuck & ~gap & ~kept) == 0 and (stuck_twice & ~gap & ~kept_twice) == 0
  claim ((kept | drawn) & ~(held | drawn)) == 0
  claim (((stuck & ~gap) | drawn) & ~(kept | drawn)) == 0
  claim (((stuck_twice & ~gap) | (stuck & ~gap & drawn)) & ~(kept_twice | (kept & drawn))) == 0
}

proof fn four_cards_are_four_bits(one: Card, two: Card, three: Card, four: Card) {
  spec (a, b, c, d) = (just(one), just(two), just(three), just(four))
  claim (a | b | c | d).count_ones() + ((a & b) | ((a | b) & c) | ((a | b | c) & d)).count_ones()
    <= 4 by bits
}

proof fn fewer_bits(part: Numbers, whole: Numbers) {
  require (part & ~whole) == 0
  claim part.count_ones() <= whole.count_ones() by bits
}
