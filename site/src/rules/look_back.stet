// A finished turn, gone over beat by beat.
import ./game { Game, TurnIndex }
import ./lookahead { safe_beats }
import ./par { Deal }
import ./rhymes { Rhyme }
import ./turn { Streak, Turn }
import ./verdict { Deed, Row, Verdict, missed_move, verdict_on }

// It has its own copy of the turn, so nothing that happens to the game can change it.
pub type LookBack {
  pub readonly index: TurnIndex,
  pub readonly rhyme: Rhyme,
  pub readonly turn: Turn,
}
  claim @turn.stage != :skipping

// It takes a game, since a practice has no look back.
pub fn LookBack.of(game: Game, index: TurnIndex) -> LookBack? {
  claim result
    == if index <= game.current and game.attempts_so_far()[index].turn.stage != :skipping {
      some(LookBack { index, rhyme: game.rhymes[index], turn: game.attempts_so_far()[index].turn })
    } else {
      none
    }

  turn = (try game.attempts_so_far().get(index)).turn
  if not turn.is_over() { return none }
  LookBack { index, rhyme: game.rhymes[index], turn }
}

pub fn LookBack.rows(self) -> List<Row> {
  claim result.size == @turn.jumps.size + 1
  claim every streak, row in result { row == @row(streak) }

  List.filled_by(@turn.streak() + 1, streak => @row(streak))
}

fn LookBack.row(self, streak: Streak) -> Row {
  require streak <= @turn.streak()

  spec board = @turn.as_it_stood(streak).board
  claim result.streak == streak and result.seen == board.sight()
  claim result.safe_beats == safe_beats(board)
  claim result.missed == missed_move(board.sight(), 4 - streak % 4, result.deed)
  claim match result.deed {
    :jumped(jump) => @turn.jumps.get(streak) == jump
    :tripped(card) => streak == @turn.jumps.size and @turn.stage == :tripped(card)
    :stepped_out => streak == @turn.jumps.size and @turn.stage == :stepped_out
  }

  then = @turn.as_it_stood(streak)
  deed = if @turn.jumps.get(streak) is some(jump) {
    Deed.jumped(jump)
  } else if @turn.stage is :tripped(card) {
    Deed.tripped(card)
  } else {
    Deed.stepped_out
  }

  seen = then.board.sight()
  missed = missed_move(seen, then.beats_to_line_end(), deed)
  Row { streak, seen, safe_beats: safe_beats(then.board), deed, missed }
}

pub fn LookBack.verdict(self) -> Verdict { verdict_on(@rows()) }

// The turn is over, so there's no harm in turning up its cards.
pub fn LookBack.deal(self) -> Deal {
  claim result.turn() == @turn.as_it_stood(0)

  board = @turn.as_it_stood(0).board
  Deal {
    left: board.left.turned_up(),
    right: board.right.turned_up(),
    hand: board.hand,
    draws: @turn.turned_up_stock(),
  }
}

// Two turns that looked the same at every beat are judged the same, whatever was hidden.
pub proof fn hidden_cards_change_no_judgment(one: LookBack, other: LookBack) {
  require one.turn.jumps == other.turn.jumps and one.turn.stage == other.turn.stage
  require every streak: Streak {
    if streak <= one.turn.jumps.size {
      one.turn.as_it_stood(streak).board.sight() == other.turn.as_it_stood(streak).board.sight()
    }
  }

  claim one.rows() == other.rows() and one.verdict() == other.verdict()
}
