// The par: the highest score that any play of a deal reaches, with every card known.
//
// Trying every run takes many millions of steps on some deals. So this chooses the sides first, a
// line at a time, and looks for cards only where a sketch can't rule those sides out.
import ./board { Board, Move, Side, Slot, hand_size }
import ./card { Card }
import ./lookahead { survives }
import ./queue { Queue, queue_size }
import ./sketch { can_survive, might_survive }
import ./turn { Jump, Turn, line_beats, rhyme_beats }

part proofs/par

// Every card of a turn, as plain data that can be passed to Wasm.
pub data Deal {
  left: [Card; queue_size],
  right: [Card; queue_size],
  hand: [Card; hand_size],
  draws: [Card; rhyme_beats],
}

pub fn Deal.turn(self) -> Turn {
  Turn(Board { left: Queue(@left), right: Queue(@right), hand: @hand }, @draws)
}

// The highest score that the deal allows, and jumps that reach it.
pub data Par { score: Int, jumps: List<Jump> }

pub fn Deal.par(self) -> Par {
  spec dealt = @turn()
  claim any run: List<Move> {
    played_out(dealt, run).jumps == result.jumps and played_out(dealt, run).score() == result.score
  }

  claim every run: List<Move> { played_out(dealt, run).score() <= result.score }

  start = @turn()
  best = played_out(start, best_run(start.board, @draws))
  Par { score: best.score(), jumps: best.jumps }
}

// The turn after playing these moves, and then stepping out if that's allowed.
fn played_out(turn: Turn, run: [Move]) -> Turn {
  spec draws = turn.draws()[turn.jumps.size..]
  spec jumped = run[..min(run.size, draws.size)]
  claim if turn.stage != :skipping {
    result == turn
  } else if survives(turn.board, jumped, draws) {
    result.jumps.size == turn.jumps.size + jumped.size
      and (result.stage == :stepped_out) == (result.jumps.size is 4 | 8 | 12 | 16)
  } else {
    result.stage is :tripped(_)
  }

  var next = turn
  if run.first() is some(move) {
    next.jump(move)
    return played_out(next, run[1..])
  }

  next.step_out()
  next
}

fn best_run(board: Board, draws: [Card; rhyme_beats]) -> List<Move> {
  claim survives(board, result, draws) and result.size % 4 == 0 and result.size <= 16
  claim every run: List<Move> {
    if survives(board, run, draws) and run.size % 4 == 0 { run.size <= result.size }
  }

  prove every run: List<Move> {
    if survives(board, run, draws) {
      run.size <= 16 and can_survive(board, run.map(move => move.side), draws)
    }
  } by {
    a_run_has_sides(board, run, draws)
  }

  best_run_after([], board, draws)
}

// The longest run of whole lines that begins with these sides, which is empty if there's none.
fn best_run_after(sides: [Side], board: Board, draws: [Card; rhyme_beats]) -> List<Move> {
  require sides.size < rhyme_beats
  claim survives(board, result, draws) and result.size % 4 == 0 and result.size <= 16
  claim every whole: List<Side> {
    if sides.size < whole.size <= 16
        and whole.size % 4 == 0
        and whole[..sides.size] == sides
        and can_survive(board, whole, draws) {
      whole.size <= result.size
    }
  }

  var best = List<Move>()
  if (sides.size + 1) % line_beats == 0 {
    prove every whole: List<Side> {
      if sides.size < whole.size
          and whole[..sides.size] == sides
          and can_survive(board, whole, draws) {
        can_survive(board, sides + [Side.left], draws)
      }
    } by {
      a_run_can_stop_early(board, whole, draws, sides.size)
    }

    // The side that gets a run's last card makes no difference.
    best = run_to(sides + [Side.left], board, draws) else return []
    if best.size == rhyme_beats { return best }
  }

  for side in Side.all {
    run = best_run_after(sides + [side], board, draws)
    if run.size == rhyme_beats { return run }
    if run.size > best.size { best = run }
  }

  best
}

// A run that gives its cards to just these sides without a trip, if there is one.
fn run_to(sides: [Side], board: Board, draws: [Card]) -> List<Move>? {
  require sides.size <= draws.size
  claim if result is some(run) { run.size == sides.size and survives(board, run, draws) }
  claim if can_survive(board, sides, draws) { result is not none }

  side = sides.first() else return some([])
  if not might_survive(board, sides, draws) { return none }

  for slot in 0..hand_size {
    invariant every tried in 0..slot { not can_begin_with(board, tried, sides, draws) }

    // The second of a pair would only do what the first did.
    proof a_pair_is_alike(board, slot, sides, draws)
    if not board.fits(slot) or board.hand[..slot].has(board.hand[slot]) { continue }

    move = Move { slot, side }
    if run_to(sides[1..], board.after(move, draws[0]), draws[1..]) is some(rest) {
      return [move] + rest
    }
  }

  none
}
