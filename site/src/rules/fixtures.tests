// What the tests share that needs no page.
import random { Rng }
import ./board { Board, Move, Side }
import ./card { Card }
import ./game { Game, Step }
import ./lookahead { longest_safe_run }
import ./queue { Queue }
import ./turn { Turn }

// The seed of the daily game of 1 March 2027, which is the number of that day.
pub const first_of_march = 20878

pub fn listed(cards: [Int], separator: Str) -> Text { cards.map(card => "{card}").join(separator) }
pub fn numbers(cards: [Card]) -> List<Int> { cards.map(card => Int(card)) }

// A turn in which the first slot's card always fits, and the last slot's never does. The left rope
// stays at 1, and each card is lower than the leftover that it has to pass under.
pub fn after_jumps(count: Int) -> Turn {
  board = Board { left: Queue([1; 5]), right: Queue([20; 5]), hand: [19, 2, 2, 2, 20] }
  var turn = Turn(board, [18, 17, 16, 15, 14, 13, 12, 11, 10, 9, 8, 7, 6, 5, 4, 3])
  for _ in 0..count { turn.jump(Move { slot: 0, side: :right }) }
  turn
}

// A random player, who has these chances of doing each thing when it's possible. Tests have them
// mostly follow the safe run, since a player who picked any card would trip at once.
pub data Player { steps_out: F64, takes_hint: F64 = 0.0, plays_safe: F64 }

pub fn Player.next_step(self, game: Game, edit rng: Rng) -> Step {
  turn = game.turn()
  if game.allows(:next_turn) { return :next_turn }
  if turn.can_step_out() and (not turn.can_jump() or rng.chance(@steps_out)) { return :step_out }
  if game.allows(:hint) and rng.chance(@takes_hint) { return :hint }
  if longest_safe_run(turn.board).first() is some(move) and rng.chance(@plays_safe) {
    return :jump(move)
  }

  :jump(Move { slot: rng.below(5), side: Side.all[rng.below(2)] })
}
