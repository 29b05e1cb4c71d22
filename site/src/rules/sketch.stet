// A quick way to rule out an order of sides, without choosing any cards. It plays every card that
// might fit at once, so it only knows which numbers each leftover could be.
import ./board { Board, Side, hand_size }
import ./card { Card }
import ./queue { queue_size }

// A set of numbers, with a bit for each.
type Numbers = u32

fn just(card: Card) -> Numbers { u32(1) << card }

// The numbers that are strictly between the lowest and the highest of these.
fn inside(ropes: Numbers) -> Numbers {
  below_highest = (u32(1) << (ropes >> 1).bit_width()) - 1
  up_to_lowest = ropes ^ (ropes -% 1)
  below_highest & ~up_to_lowest
}

type Sketch {
  // What each card of the queues could be.
  left: [Numbers; queue_size],
  right: [Numbers; queue_size],
  // What could be in the hand.
  held: Numbers = 0,
  // What has to be in the hand, once or twice, since it hasn't fitted any gap yet.
  stuck: Numbers = 0,
  stuck_twice: Numbers = 0,
}

fn Sketch.new(board: Board) -> Sketch {
  var sketch = Sketch { left: exactly(board.left.turned_up()), right: exactly(board.right.turned_up()) }
  for card in board.hand { sketch.draw(card) }
  sketch
}

fn exactly(cards: [Card; queue_size]) -> [Numbers; queue_size] {
  [just(cards[0]), just(cards[1]), just(cards[2]), just(cards[3]), just(cards[4])]
}

fn Sketch.draw(edit self, card: Card) {
  @held |= just(card)
  @stuck_twice |= @stuck & just(card)
  @stuck |= just(card)
}

// Returns false if no card could make this jump.
fn Sketch.jump(edit self, side: Side, drawn: Card) -> Bool {
  gap = inside(@left[0] | @right[0])
  played = @held & gap
  @stuck &= ~gap
  @stuck_twice &= ~gap
  if played == 0 or @stuck.count_ones() + @stuck_twice.count_ones() >= hand_size { return false }

  match side {
    :left => feed(edit @left, played)
    :right => feed(edit @right, played)
  }

  @draw(drawn)
  true
}

fn feed(edit queue: [Numbers; queue_size], played: Numbers) {
  for place in 1..queue_size { queue[place - 1] = queue[place] }
  queue[queue_size - 1] = played
}

// If this is false, every run that gives its cards to these sides trips. If it's true, one may not.
pub fn might_survive(board: Board, sides: [Side], draws: [Card]) -> Bool {
  require sides.size <= draws.size

  var sketch = Sketch(board)
  for beat, side in sides {
    if not sketch.jump(side, draws[beat]) { return false }
  }

  true
}
