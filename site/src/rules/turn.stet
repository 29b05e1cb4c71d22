// One go in the ropes, from the first jump to stepping out or tripping.
import ./board { Board, Move, Side, Slot }
import ./card { Card }

pub const line_beats = 4
pub const rhyme_lines = 4
pub const rhyme_beats = line_beats * rhyme_lines

pub type Streak = Int where 0 <= it <= rhyme_beats

// A trip has the card to blame, which is none if no card in the hand would have fitted.
pub type Stage = skipping | stepped_out | tripped(Card?)
pub data Jump { card: Card, side: Side }

pub fn pot_after(streak: Streak) -> Int { streak * (streak + 1) / 2 }

pub proof fn longer_streaks_earn_more(shorter: Streak, longer: Streak) {
  claim if shorter < longer { pot_after(shorter) < pot_after(longer) }

  // The first jump adds 1 to the pot, the second adds 2, and so on.
  claim pot_after(0) == 0
  claim if longer == shorter + 1 { pot_after(longer) == pot_after(shorter) + longer }
}

pub type Turn {
  pub readonly board: Board,
  pub readonly jumps: List<Jump> = [],
  pub readonly stage: Stage = :skipping,
  // The cards to be drawn, one after each jump.
  stock: [Card; rhyme_beats],
  // The board as it was before each jump.
  earlier: List<Board> = [],
}
  claim @jumps.size <= rhyme_beats and @earlier.size == @jumps.size
  claim if @stage == :stepped_out { @jumps.size > 0 and @jumps.size % line_beats == 0 }
  claim if @stage is :tripped(_) { @jumps.size < rhyme_beats }

pub fn Turn.new(board: Board, stock: [Card; rhyme_beats]) -> Turn { Turn { board, stock } }

pub fn Turn.streak(self) -> Streak { @jumps.size }
pub fn Turn.pot(self) -> Int { pot_after(@streak()) }
pub fn Turn.is_over(self) -> Bool { @stage != :skipping }

pub fn Turn.can_jump(self) -> Bool {
  claim result == (@stage == :skipping and @jumps.size < 16)

  not @is_over() and @streak() < rhyme_beats
}

// If stepping out were allowed on any beat, nobody would ever trip, since the next gap is always in
// sight. So a line of the rhyme has to be finished once it's begun.
pub fn Turn.can_step_out(self) -> Bool {
  claim result == (@stage == :skipping and @jumps.size is 4 | 8 | 12 | 16)

  not @is_over() and @streak() > 0 and @streak() % line_beats == 0
}

pub fn Turn.score(self) -> Int {
  claim result == if @stage == :stepped_out { pot_after(@jumps.size) } else { 0 }
  claim (result > 0) == (@stage == :stepped_out)

  match @stage {
    :stepped_out => @pot()
    :skipping | :tripped(_) => 0
  }
}

// How many more jumps it takes to reach the next chance to step out.
pub fn Turn.beats_to_line_end(self) -> Int {
  claim 1 <= result <= 4 and (@jumps.size + result) % 4 == 0

  line_beats - @streak() % line_beats
}

// How many cards this side's queue has been given.
pub fn Turn.cards_given(self, side: Side) -> Int { @jumps.count(jump => jump.side == side) }

// The stock, for claims. No code outside this file can read it.
pub spec fn Turn.draws(self) -> [Card; rhyme_beats] { @stock }

// The same for working out a finished turn's par. package.stet keeps it from everything else.
pub fn Turn.turned_up_stock(self) -> [Card; rhyme_beats] { @stock }

// The turn as it was after this many jumps, before the player went on.
pub fn Turn.as_it_stood(self, streak: Streak) -> Turn {
  require streak <= @streak()
  claim result.jumps == @jumps[..streak] and result.stage == :skipping and result.stock == @stock
  claim if streak == @jumps.size and @stage == :skipping { result == self }

  Turn {
    board: if streak == @streak() { @board } else { @earlier[streak] },
    jumps: @jumps[..streak],
    stock: @stock,
    earlier: @earlier[..streak],
  }
}

// Whether each beat that's been reached still looks as it did.
spec fn keeps_the_past(before: Turn, after: Turn) -> Bool {
  before.jumps.size <= after.jumps.size and every streak: Streak {
    if streak <= before.jumps.size { after.as_it_stood(streak) == before.as_it_stood(streak) }
  }
}

pub fn Turn.jump(edit self, move: Move) {
  spec before = old self
  spec played = before.board.hand[move.slot]
  spec left = before.board.left.all_cards()[0]
  spec right = before.board.right.all_cards()[0]
  claim if before.stage != :skipping or before.jumps.size == rhyme_beats {
    identical(self, before)
  } else if left < played < right or right < played < left {
    @stage == :skipping
      and @jumps == before.jumps + [Jump { card: played, side: move.side }]
      and @board == before.board.after(move, before.stock[before.jumps.size])
      and @stock == before.stock
  } else if any slot: Slot { before.board.fits(slot) } {
    identical(self, Turn { ..before, stage: :tripped(played) })
  } else {
    identical(self, Turn { ..before, stage: :tripped(none) })
  }

  // The stars on a queue's leftovers go by this count.
  claim every side: Side {
    @cards_given(side) - before.cards_given(side)
      == if side == move.side { @jumps.size - before.jumps.size } else { 0 }
  }

  claim keeps_the_past(before, self)

  if not @can_jump() { return }
  card = @board.hand[move.slot]
  if @board.fits(move.slot) {
    drawn = @stock[@streak()]
    @earlier.push(@board)
    @board = @board.after(move, drawn)
    @jumps.push(Jump { card, side: move.side })
  } else if @board.any_card_fits() {
    @stage = :tripped(card)
  } else {
    @stage = :tripped(none)
  }
}

// When nothing fits, the turn keeps no trace of which card was played, so none can be blamed.
pub proof fn a_forced_trip_blames_no_card(turn: Turn, one_move: Move, other_move: Move) {
  require every slot: Slot { not turn.board.fits(slot) }
  claim after_jump(turn, one_move) == after_jump(turn, other_move)
}

spec fn after_jump(turn: Turn, move: Move) -> Turn {
  var next = turn
  next.jump(move)
  next
}

pub fn Turn.step_out(edit self) {
  spec before = old self
  claim if before.stage == :skipping and before.jumps.size is 4 | 8 | 12 | 16 {
    identical(self, Turn { ..before, stage: :stepped_out })
  } else {
    identical(self, before)
  }

  claim keeps_the_past(before, self)

  if @can_step_out() { @stage = :stepped_out }
}
