// The cards in play, and what one beat does to them.
import json { Json }
import ./card { Card, is_between }
import ./queue { Queue, face_up }

pub const hand_size = 5

pub type Side = left | right
pub Side is Json

// A place in the hand. A card keeps its slot until it's played.
pub type Slot = Int where 0 <= it < hand_size

pub data Move { slot: Slot, side: Side }
pub Move is Json

pub data Board { left: Queue, right: Queue, hand: [Card; hand_size] }

// As much of a board as the player can see.
pub data Sight { left: [Card; face_up], right: [Card; face_up], hand: [Card; hand_size] }

pub fn Board.sight(self) -> Sight {
  claim result.left[..] == @left.all_cards()[..3] and result.right[..] == @right.all_cards()[..3]
  claim result.hand == @hand

  Sight { left: @left.face_up_cards(), right: @right.face_up_cards(), hand: @hand }
}

pub fn Board.queue(self, side: Side) -> Queue {
  claim result == if side == :left { @left } else { @right }

  match side {
    :left => @left
    :right => @right
  }
}

pub fn Board.fits(self, slot: Slot) -> Bool {
  spec left = @left.all_cards()[0]
  spec right = @right.all_cards()[0]
  claim result == (left < @hand[slot] < right or right < @hand[slot] < left)

  is_between(@hand[slot], @left.rope(), @right.rope())
}

pub fn Board.any_card_fits(self) -> Bool {
  claim result == any slot: Slot { @fits(slot) }

  @hand.any(card => is_between(card, @left.rope(), @right.rope()))
}

// The board after a good jump, in which `drawn` has taken the played card's slot.
pub fn Board.after(self, move: Move, drawn: Card) -> Board {
  claim every side: Side {
    result.queue(side)
      == if side == move.side { @queue(side).fed(@hand[move.slot]) } else { @queue(side) }
  }

  claim every slot: Slot {
    result.hand[slot] == if slot == move.slot { drawn } else { @hand[slot] }
  }

  var next = self
  match move.side {
    :left => next.left = @left.fed(@hand[move.slot])
    :right => next.right = @right.fed(@hand[move.slot])
  }

  next.hand[move.slot] = drawn
  next
}

// The hand's slots, from its lowest card to its highest.
pub fn Board.slots_in_order(self) -> List<Slot> {
  claim result.size == 5 and every slot: Slot { result.has(slot) }
  claim every place in 1..result.size { @hand[result[place - 1]] <= @hand[result[place]] }

  var slots = List<Slot>()
  for slot in 0..hand_size { slots.push(slot) }
  slots.sorted_by(slot => @hand[slot])
}
