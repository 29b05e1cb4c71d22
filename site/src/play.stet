// The game that's being played, and all that the player can do to it.
import locale
import time
import ./rules/board { Move, Side, Slot }
import ./rules/game { Step, replay }
import ./rules/lookahead

var seed: Int = today().day_number()
var steps: List<Step> = []

// The card that's been picked up, and is waiting for a side.
pub var chosen: Slot? = none

pub live game = replay(@seed, @steps)
pub live turn = @game.turn()
pub live safe_beats = lookahead.safe_beats(@turn.board)

fn today() -> time.Date { locale.local_date(Clock.now()) else time.date(Clock.now()) }

fn take_step(step: Step) {
  if not @game.allows(step) { return }
  @steps.push(step)
  @chosen = none
}

// Choosing the same card again puts it back.
pub fn choose(slot: Slot) {
  if @turn.can_jump() {
    @chosen = if @chosen == slot { none } else { slot }
  }
}

pub fn give_chosen(side: Side) {
  if @chosen is some(slot) { take_step(:jump(Move { slot, side })) }
}

pub fn step_out() { take_step(:step_out) }
pub fn next_turn() { take_step(:next_turn) }

// A card has to be played even if none fits, and then it makes no difference which.
pub fn tumble() {
  if @safe_beats == 0 { take_step(:jump(Move { slot: 0, side: :left })) }
}
