// The number by which a friend can play the same free game.
import time
import unicode

pub const highest_number = 999_999

pub type GameNumber = Int where 1 <= it <= highest_number

// The seeds of numbered games come after every day's, and after those that free play drew before it
// had numbers. A change here changes the cards of every number.
const seed_offset = 2_000_000_000

pub fn seed_of(number: GameNumber) -> Int { seed_offset + number }

pub fn number_of(seed: Int) -> GameNumber? {
  // A number is shown for its own seed, and for no other.
  claim every number: GameNumber { (result == number) == (seed == seed_of(number)) }

  if seed > seed_offset { GameNumber.of(seed - seed_offset) } else { none }
}

// A number that's pasted from a message may come with a space that isn't ASCII.
pub fn parse_number(typed: Str) -> GameNumber? {
  GameNumber.of(try unicode.trim(typed).bytes.parse_digits(10))
}

// Nobody can rehearse a daily game by typing a number.
pub proof fn no_day_has_a_number(date: time.Date) { claim number_of(date.day_number()) is none }
