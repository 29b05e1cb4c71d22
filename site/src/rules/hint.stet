// How much of a longest safe run a hint shows, in a game or a practice.
import ./board { Move, Side }
import ./lookahead { is_safe_run, longest_safe_run, none_played, safe_beats }
import ./turn { Turn, line_beats, rhyme_beats }

pub data Hint {
  moves: List<Move> = [],
  // Whether it stops at the line's end, though the run goes on.
  is_cut_short: Bool = false,
}

pub fn Hint.of(turn: Turn) -> Hint {
  claim is_safe_run(turn.board.sight(), result.moves, none_played, 0, 0)

  // It's as long as the counter says, unless the rhyme ends sooner or the run ends partway through
  // the following line.
  spec reach = min(turn.streak() + safe_beats(turn.board), 16)
  spec line_end = turn.streak() / 4 * 4 + 4
  claim result.is_cut_short == (line_end < reach < line_end + 4)
  claim turn.streak() + result.moves.size == if result.is_cut_short { line_end } else { reach }

  // If it leads past a chance to step out, it goes on to another.
  claim every jumps in 1..result.moves.size {
    if (turn.streak() + jumps) % 4 == 0 { (turn.streak() + result.moves.size) % 4 == 0 }
  }

  run = longest_safe_run(turn.board)
  beats = min(run.size, rhyme_beats - turn.streak())
  to_line_end = turn.beats_to_line_end()
  is_cut_short = to_line_end < beats < to_line_end + line_beats
  Hint { moves: run[..if is_cut_short { to_line_end } else { beats }], is_cut_short }
}

// The last card of a whole run has no side, since the run ends there either way.
pub fn Hint.side_of(self, order: Int) -> Side? {
  if @is_cut_short or order + 1 < @moves.size { @moves[order].side } else { none }
}
