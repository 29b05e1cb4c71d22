// Going over a finished turn, by looking back at it or practising it. Nothing here is saved.
import ./held_card
import ./rules/game { Game, Step, TurnIndex }
import ./rules/look_back { LookBack }
import ./rules/practice { Practice }
import ./rules/turn { Streak }

pub var look_back: LookBack? = none

// While there's a practice, it's on the table in place of the game's turn.
pub var practice: Practice? = none

pub live is_open = @look_back is not none or @practice is not none

pub fn open_look_back(game: Game, index: TurnIndex) { @look_back = LookBack.of(game, index) }
pub fn close_look_back() { @look_back = none }

pub fn practise_from(streak: Streak) {
  finished = @look_back.take() else return
  @practice = Practice(finished, streak)
  held_card.put_back()
  Window.focus("hand")
}

pub fn practise_step(step: Step) {
  if edit @practice is some(practice) { practice.apply(step) }
}

pub fn try_again() {
  if edit @practice is some(practice) { practice.try_again() }
  Window.focus("hand")
}

pub fn end_practice() {
  if @practice.take() is not none { held_card.put_back() }
}
