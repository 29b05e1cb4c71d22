// Shuffles and deals. A saved game is dealt again from its seed, so a change here changes the cards
// of every game that's been saved.
import random { Rng }
import ./board { Board, hand_size }
import ./card { Card, highest, lowest }
import ./lookahead { safe_beats }
import ./queue { Queue, queue_size }
import ./turn { Turn, line_beats, rhyme_beats }

// A player can't step out before the end of the first line, so that line is always possible.
pub fn deal(edit rng: Rng) -> Turn {
  claim safe_beats(result.board) >= line_beats
  claim result.jumps.is_empty() and result.stage == :skipping
  claim is_from_two_packs(result)

  loop {
    turn = deal_blindly(edit rng)
    if safe_beats(turn.board) >= line_beats { return turn }
  }
}

// The player never gets a 1 or a 20, and neither they nor the turners get three of a number.
spec fn is_from_two_packs(turn: Turn) -> Bool {
  own = turn.board.hand[..] + turn.draws()[..]
  ropes = turn.board.left.all_cards()[..] + turn.board.right.all_cards()[..]
  (every card in own { 2 <= card <= 19 }) and has_two_at_most(own) and has_two_at_most(ropes)
}

spec fn has_two_at_most(cards: [Card]) -> Bool {
  opaque

  every number: Card { cards.count(card => card == number) <= 2 }
}

proof fn top_has_two_at_most(pack: [Card], top: [Card]) {
  require has_two_at_most(pack) and top.size <= pack.size and top == pack[..top.size]
  claim has_two_at_most(top)
}

fn deal_blindly(edit rng: Rng) -> Turn {
  claim is_from_two_packs(result)
  claim result.jumps.is_empty() and result.stage == :skipping

  ropes = shuffled_pack(edit rng, lowest, highest)

  // The lowest and highest numbers could never be between two ropes, so the player gets none.
  own = shuffled_pack(edit rng, lowest + 1, highest - 1)

  left = Queue(top_cards(ropes))
  right = Queue(top_cards(ropes[queue_size..]))
  turn = Turn(Board { left, right, hand: top_cards(own) }, top_cards(own[hand_size..]))

  // The player's cards are the top of one pack.
  prove turn.board.hand[..] + turn.draws()[..] == own[..hand_size + rhyme_beats]
  proof top_has_two_at_most(own, turn.board.hand[..] + turn.draws()[..])

  // The turners' are the top of the other.
  prove left.all_cards()[..] + right.all_cards()[..] == ropes[..2 * queue_size]
  proof top_has_two_at_most(ropes, left.all_cards()[..] + right.all_cards()[..])
  turn
}

fn top_cards<count>(pack: [Card]) -> [Card; count] {
  claim result[..] == pack[..count]

  var cards: [Card; count] = [lowest; count]
  for place in 0..count { cards[place] = pack[place] }
  cards
}

// A pack has two of each number.
fn shuffled_pack(edit rng: Rng, from: Card, to: Card) -> List<Card> {
  claim every number: Card {
    result.count(card => card == number) == if from <= number <= to { 2 } else { 0 }
  }

  claim every card in result { from <= card <= to }

  var pack = List<Card>()
  for card in from..=to { pack.extend([card, card]) }
  rng.shuffle(edit pack)
  pack
}
