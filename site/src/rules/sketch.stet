// A quick way to rule out an order of sides, without choosing any cards. It plays every card that
// might fit at once, so it only knows which numbers each leftover could be.
import ./board { Board, Move, Side, Slot, hand_size }
import ./card { Card, is_between }
import ./queue { queue_size }

part proofs/sketch

// A set of numbers, with a bit for each.
type Numbers = u32

fn just(card: Card) -> Numbers { u32(1) << card }

// The numbers that are strictly between the lowest and the highest of these.
fn inside(ropes: Numbers) -> Numbers {
  below_highest = (u32(1) << (ropes >> 1).bit_width()) - 1
  up_to_lowest = ropes ^ (ropes -% 1)
  below_highest & ~up_to_lowest
}

type Sketch {
  // What each card of the queues could be.
  left: [Numbers; queue_size],
  right: [Numbers; queue_size],
  // What could be in the hand.
  held: Numbers = 0,
  // What has to be in the hand, once or twice, since it hasn't fitted any gap yet.
  stuck: Numbers = 0,
  stuck_twice: Numbers = 0,
}

fn Sketch.new(board: Board) -> Sketch {
  claim covers(result, board)

  var sketch = Sketch {
    left: exactly(board.left.turned_up()),
    right: exactly(board.right.turned_up()),
  }

  for card in board.hand { sketch.draw(card) }
  sketch
}

fn exactly(cards: [Card; queue_size]) -> [Numbers; queue_size] {
  [just(cards[0]), just(cards[1]), just(cards[2]), just(cards[3]), just(cards[4])]
}

fn Sketch.draw(edit self, card: Card) {
  @held |= just(card)
  @stuck_twice |= @stuck & just(card)
  @stuck |= just(card)
}

// Returns false if no card could make this jump.
fn Sketch.jump(edit self, side: Side, drawn: Card) -> Bool {
  claim every board: Board {
    every slot: Slot {
      if covers(old self, board) and board.fits(slot) {
        result and covers(self, board.after(Move { slot, side }, drawn))
      }
    }
  }

  proof every_jump_is_covered(self, side, drawn)
  gap = inside(@left[0] | @right[0])
  played = @held & gap
  @stuck &= ~gap
  @stuck_twice &= ~gap
  if played == 0 or @stuck.count_ones() + @stuck_twice.count_ones() >= hand_size { return false }

  match side {
    :left => feed(edit @left, played)
    :right => feed(edit @right, played)
  }

  @draw(drawn)
  true
}

fn feed(edit queue: [Numbers; queue_size], played: Numbers) {
  for place in 1..queue_size { queue[place - 1] = queue[place] }
  queue[queue_size - 1] = played
}

// Whether some run gives its cards to just these sides without a trip.
pub spec fn can_survive(board: Board, sides: [Side], draws: [Card]) -> Bool {
  side = sides.first() else return true
  drawn = draws.first() else return false
  any slot: Slot {
    board.fits(slot)
      and can_survive(board.after(Move { slot, side }, drawn), sides[1..], draws[1..])
  }
}

// It never rules out sides that would work, though it may let through some that wouldn't.
pub fn might_survive(board: Board, sides: [Side], draws: [Card]) -> Bool {
  require sides.size <= draws.size
  claim if can_survive(board, sides, draws) { result }

  var sketch = Sketch(board)
  sketch.jump_all(sides, draws)
}

fn Sketch.jump_all(edit self, sides: [Side], draws: [Card]) -> Bool {
  require sides.size <= draws.size
  claim every board: Board {
    if covers(old self, board) and can_survive(board, sides, draws) { result }
  }

  side = sides.first() else return true
  @jump(side, draws[0]) and @jump_all(sides[1..], draws[1..])
}
