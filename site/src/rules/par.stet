// The par: the most whole lines that any play of a deal can jump, with every card known.
//
// Trying every run takes many millions of steps on some deals. So this chooses the sides first, a
// line at a time, and looks for cards only where a sketch can't rule those sides out.
import ./board { Board, Move, Side, hand_size }
import ./card { Card }
import ./sketch { might_survive }
import ./turn { line_beats, rhyme_beats }

pub fn best_run(board: Board, draws: [Card; rhyme_beats]) -> List<Move> {
  best_run_after([], board, draws)
}

// The longest run of whole lines that begins with these sides, which is empty if there's none.
fn best_run_after(sides: [Side], board: Board, draws: [Card; rhyme_beats]) -> List<Move> {
  require sides.size < rhyme_beats

  // The side that gets a run's last card makes no difference.
  var best = List<Move>()
  if (sides.size + 1) % line_beats == 0 {
    best = run_to(sides + [Side.left], board, draws) else return []
    if best.size == rhyme_beats { return best }
  }

  for side in Side.all {
    run = best_run_after(sides + [side], board, draws)
    if run.size == rhyme_beats { return run }
    if run.size > best.size { best = run }
  }

  best
}

// A run that gives its cards to just these sides without a trip, if there is one.
fn run_to(sides: [Side], board: Board, draws: [Card]) -> List<Move>? {
  require sides.size <= draws.size

  side = sides.first() else return some([])
  if not might_survive(board, sides, draws) { return none }

  for slot in 0..hand_size {
    // The second of a pair would only do what the first did.
    if not board.fits(slot) or board.hand[..slot].has(board.hand[slot]) { continue }

    move = Move { slot, side }
    if run_to(sides[1..], board.after(move, draws[0]), draws[1..]) is some(rest) {
      return [move] + rest
    }
  }

  none
}
