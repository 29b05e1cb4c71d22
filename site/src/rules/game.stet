// A game is three turns, each with its own cards and rhyme. It's made from a seed and a list of
// steps, which is all that has to be saved.
import json { Json }
import random
import ./attempt { Attempt }
import ./board { Move }
import ./dealer
import ./lookahead { safe_beats }
import ./rhymes { Rhyme }
import ./turn { Turn }

pub const turns_in_game = 3
pub const hints_in_game = 3

pub type TurnIndex = Int where 0 <= it < turns_in_game
pub type Step = jump(Move) | step_out | next_turn | hint
pub Step is Json

pub type Game {
  // These are private, so that no other file can show the cards of a turn that's still to come.
  attempts: [Attempt; turns_in_game],
  pub readonly rhymes: [Rhyme; turns_in_game],
  pub readonly current: TurnIndex = 0,
  pub readonly hints_left: Int = hints_in_game,
}
  claim every index in 0..@current { @attempts[index].turn.is_over() }
  // Every turn that's still to come is untouched.
  claim every index in @current + 1..turns_in_game { is_fresh(@attempts[index]) }
  claim 0 <= @hints_left <= 3
  // A hint that's been spent never comes back.
  claim every method { @hints_left <= old @hints_left }

spec fn is_fresh(attempt: Attempt) -> Bool {
  attempt.turn.jumps.is_empty() and attempt.turn.stage == :skipping and not attempt.is_hinted()
}

pub fn Game.new(seed: Int) -> Game {
  claim result.current == 0
  claim every attempt in result.attempts {
    is_fresh(attempt) and safe_beats(attempt.turn.board) >= 4
  }

  claim every later: TurnIndex {
    every earlier in 0..later { result.rhymes[earlier] != result.rhymes[later] }
  }

  claim result.hints_left == 3 and not result.attempt().is_hinted()

  var rng = random.new(seed)
  rhymes = rng.sample(Rhyme.all, turns_in_game)
  (first, second, third) = (dealer.deal(edit rng), dealer.deal(edit rng), dealer.deal(edit rng))
  Game {
    attempts: [Attempt(first), Attempt(second), Attempt(third)],
    rhymes: [rhymes[0], rhymes[1], rhymes[2]],
  }
}

pub fn Game.attempt(self) -> read Attempt { @attempts[@current] }
pub fn Game.turn(self) -> Turn { @attempt().turn }
pub fn Game.rhyme(self) -> Rhyme { @rhymes[@current] }

pub fn Game.attempts_so_far(self) -> [Attempt] {
  claim result == @attempts[..@current + 1]

  @attempts[..@current + 1]
}

pub fn Game.is_over(self) -> Bool {
  claim result == every attempt in @attempts { attempt.turn.stage != :skipping }

  @current == turns_in_game - 1 and @turn().is_over()
}

pub fn Game.total(self) -> Int {
  claim result == @attempts.sum(attempt => attempt.turn.score())

  @attempts[0].turn.score() + @attempts[1].turn.score() + @attempts[2].turn.score()
}

pub fn Game.allows(self, step: Step) -> Bool {
  // Saving trusts this answer, and would put a tripped turn's lines in the book if it were wrong.
  spec playing = @attempts[@current].turn
  claim if step == :step_out { result == playing.can_step_out() }
  claim if step is :jump(_) { result == playing.can_jump() }
  claim if step == :next_turn { result == (playing.stage != :skipping and @current < 2) }

  match step {
    :next_turn => @turn().is_over() and not @is_over()
    :hint if @hints_left == 0 => false
    else => @attempt().allows(step)
  }
}

pub fn Game.apply(edit self, step: Step) {
  spec before = old self

  // Stepping out adds the pot to the total, and nothing else adds to it or takes from it.
  claim @total()
    == before.total()
      + if step == :step_out and before.turn().can_step_out() { before.turn().pot() } else { 0 }

  // Every jump reaches the turn that's being played.
  claim if step is :jump(move) and before.turn().can_jump() {
    if before.turn().board.fits(move.slot) {
      @turn().streak() == before.turn().streak() + 1
        and not @turn().is_over()
        and @turn().board
          == before.turn().board.after(move, before.turn().draws()[before.turn().streak()])
    } else {
      @turn().stage is :tripped(_)
    }
  }

  // A turn that's over can't be played again.
  claim every index: TurnIndex {
    if before.attempts[index].turn.is_over() {
      identical(@attempts[index].turn, before.attempts[index].turn)
    }
  }

  // Only a jump or stepping out changes a turn, and then only the one that's being played.
  claim every index: TurnIndex {
    if index != before.current or step is :hint | :next_turn {
      identical(@attempts[index].turn, before.attempts[index].turn)
    }
  }

  // The next turn comes when it's asked for, if this one is over and wasn't the third.
  spec moves_on = step == :next_turn and before.turn().is_over() and before.current < 2
  claim @current == before.current + if moves_on { 1 } else { 0 }
  claim @rhymes == before.rhymes and @rhyme() == @rhymes[@current]

  // A hint can be had if one is left, none is showing, and there's a safe jump to show. It costs
  // one, and no other step changes how many are left.
  spec takes_hint = step == :hint
    and before.hints_left > 0
    and not before.attempt().is_hinted()
    and before.turn().can_jump()
    and safe_beats(before.turn().board) > 0
  claim @hints_left == before.hints_left - if takes_hint { 1 } else { 0 }

  // It then shows until the line or the turn ends, and at no other time.
  claim @attempt().is_hinted()
    == (takes_hint
      or (before.attempt().is_hinted()
        and not @turn().is_over()
        and @turn().streak() / 4 == before.turn().streak() / 4))

  if not @allows(step) { return }
  if step == :hint { @hints_left -= 1 }
  if step == :next_turn { @current += 1 } else { @attempts[@current].apply(step) }
}

// Nobody is ever stuck in a game that isn't over.
pub proof fn there_is_always_a_step(game: Game, move: Move) {
  claim game.is_over()
    != (game.allows(:jump(move)) or game.allows(:step_out) or game.allows(:next_turn))
}

// Two games that differ only in what's face down, still to be drawn or dealt for another turn get
// the same counter, the same hint and the same choice of steps. So none of those gives a card away.
pub proof fn hidden_cards_make_no_difference(one: Game, other: Game, step: Step) {
  require one.turn().board.sight() == other.turn().board.sight()
  require one.turn().jumps == other.turn().jumps and one.turn().stage == other.turn().stage
  require one.current == other.current
  require one.hints_left == other.hints_left
  require one.attempt().is_hinted() == other.attempt().is_hinted()

  claim safe_beats(one.turn().board) == safe_beats(other.turn().board)
  claim one.attempt().hint() == other.attempt().hint()
  claim one.allows(step) == other.allows(step)
}

pub fn replay(seed: Int, steps: [Step]) -> Game {
  var game = Game(seed)
  for step in steps { game.apply(step) }
  game
}
