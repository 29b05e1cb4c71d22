// A turner's cards. The one at the front is the height of their rope.
import ./card { Card }

pub const queue_size = 5
pub const face_up = 3

// The cards are private, so that no other file can show one that's face down, or go by it.
pub type Queue { cards: [Card; queue_size] }

pub fn Queue.new(cards: [Card; queue_size]) -> Queue { Queue { cards } }

// Every card from front to back, which only a claim can ask for.
pub spec fn Queue.all_cards(self) -> [Card; queue_size] { @cards }

// The same for working out a finished turn's par. package.stet keeps it from everything else.
pub fn Queue.turned_up(self) -> [Card; queue_size] { @cards }

pub fn Queue.face_up_cards(self) -> [Card; face_up] {
  claim result[..] == @cards[..3]

  [@cards[0], @cards[1], @cards[2]]
}

pub fn Queue.rope(self) -> Card { @cards[0] }

// Spends the front card, moves the others up, and puts the played card at the hidden end.
pub fn Queue.fed(self, played: Card) -> Queue {
  claim every place in 1..queue_size { result.cards[place - 1] == @cards[place] }
  claim result.cards[queue_size - 1] == played

  Queue { cards: [@cards[1], @cards[2], @cards[3], @cards[4], played] }
}

expect Queue([3, 1, 4, 15, 9]).fed(2).cards == [1, 4, 15, 9, 2]

test "a played card comes round as the rope after four more" {
  var queue = Queue([3, 1, 4, 15, 9]).fed(7), ropes = List<Card>()
  for _ in 0..5 {
    ropes.push(queue.rope())
    queue = queue.fed(20)
  }

  expect ropes == [1, 4, 15, 9, 7]
}
