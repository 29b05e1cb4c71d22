// Shuffles and deals. A saved game is dealt again from its seed, so a change here changes the cards
// of every game that's been saved.
import random { Rng }
import ./board { Board, hand_size }
import ./card { Card, highest, lowest }
import ./lookahead { safe_beats }
import ./queue { Queue, queue_size }
import ./turn { Turn, line_beats }

// A player can't step out before the end of the first line, so that line is always possible.
pub fn deal(edit rng: Rng) -> Turn {
  claim safe_beats(result.board) >= line_beats
  claim result.jumps.is_empty() and result.stage == :skipping

  loop {
    turn = deal_blindly(edit rng)
    if safe_beats(turn.board) >= line_beats { return turn }
  }
}

fn deal_blindly(edit rng: Rng) -> Turn {
  ropes = shuffled_pack(edit rng, lowest, highest)

  // The lowest and highest numbers could never be between two ropes, so the player gets none.
  own = shuffled_pack(edit rng, lowest + 1, highest - 1)

  left = Queue(top_cards(ropes))
  right = Queue(top_cards(ropes[queue_size..]))
  Turn(Board { left, right, hand: top_cards(own) }, top_cards(own[hand_size..]))
}

fn top_cards<count>(pack: [Card]) -> [Card; count] {
  var cards: [Card; count] = [lowest; count]
  for place in 0..count { cards[place] = pack[place] }
  cards
}

// A pack has two of each number.
fn shuffled_pack(edit rng: Rng, from: Card, to: Card) -> List<Card> {
  var pack = List<Card>()
  for card in from..=to { pack.extend([card, card]) }
  rng.shuffle(edit pack)
  pack
}
