// The turn that's on the table, whether a game's or a practice's, and how the player plays it.
import ./held_card
import ./midnight
import ./review
import ./rules/board { Move, Side, Slot }
import ./rules/game { Step }
import ./rules/lookahead
import ./saving { Mode }
import ./sound

live attempt = if review.practice is some(practice) {
  practice.attempt
} else {
  saving.game.attempt()
}

pub live turn = @attempt.turn

pub live rhyme = if review.practice is some(practice) {
  practice.rhyme
} else {
  saving.game.rhyme()
}

pub live hint = @attempt.hint()
pub live safe_beats = lookahead.safe_beats(@turn.board)

pub fn allows(step: Step) -> Bool {
  if review.practice is none { saving.game.allows(step) } else { @attempt.allows(step) }
}

pub fn switch_to(mode: Mode) {
  saving.set_mode(mode)
  held_card.put_back()
  show_real_game()
}

// The game that's selected may be behind a practice, or be yesterday's.
pub fn show_real_game() {
  review.end_practice()
  midnight.catch_up()
}

fn take_step(step: Step) {
  if not allows(step) { return }
  if review.practice is none { saving.save_step(step) } else { review.practise_step(step) }
  held_card.put_back()
  if step != :hint { sound.announce(@turn) }
}

// Choosing the same card again puts it back.
pub fn choose(slot: Slot) {
  if not @turn.can_jump() { return }
  if held_card.slot == slot { held_card.put_back() } else { held_card.pick_up(slot) }
}

pub fn give_chosen(side: Side) {
  if held_card.slot is some(slot) { take_step(:jump(Move { slot, side })) }
}

// A card that doesn't fit is only picked up, so that a slip of the thumb can't lose the pot.
pub fn swipe(slot: Slot, side: Side) {
  held_card.pick_up(slot)
  if @turn.board.fits(slot) { give_chosen(side) }
}

pub fn step_out() { take_step(:step_out) }
pub fn ask_for_hint() { take_step(:hint) }
pub fn next_turn() { take_step(:next_turn) }

// A card has to be played even if none fits, and then it makes no difference which.
pub fn tumble() {
  if @safe_beats == 0 { take_step(:jump(Move { slot: 0, side: :left })) }
}
