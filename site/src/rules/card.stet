// A card is just its number. This file has the one test that decides every jump.

pub const lowest = 1
pub const highest = 20

pub type Card = Int where lowest <= it <= highest

pub fn is_between(card: Card, one_rope: Card, other_rope: Card) -> Bool {
  claim result == (one_rope < card < other_rope or other_rope < card < one_rope)

  // Landing on a rope is never a jump.
  claim if card == one_rope or card == other_rope { not result }

  min(one_rope, other_rope) < card < max(one_rope, other_rope)
}

expect is_between(5, 4, 6) and is_between(5, 6, 4)
expect not is_between(4, 4, 6) and not is_between(6, 4, 6)
expect not is_between(3, 6, 4) and not is_between(7, 6, 4)
expect not is_between(9, 9, 9)
