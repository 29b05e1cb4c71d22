// The game that's being played, and all that the player can do to it.
import json { Json }
import locale
import storage
import time
import ./held_card
import ./review
import ./rules/board { Move, Side, Slot }
import ./rules/game { Step }
import ./rules/game_number { GameNumber, highest_number, seed_of }
import ./rules/lookahead
import ./rules/progress { Choice, Origin, Progress, SavedGame }
import ./sound

pub type Mode = daily | free
Mode is Json

var first_free_seed = seed_of(random_number())
var opened_on = today()

// Whether the day's game would have given way to the next, but for a look back or a practice.
var is_new_day_waiting = false

live kept = storage.slot(
  "progress",
  Progress(@first_free_seed),
  on.outside_change: if review.practice is none { held_card.put_back() },
)

// Each tab has its own mode, so a new visit starts with today's game.
live kept_mode = storage.slot("mode", Mode.daily, area: :tab)

// It has its own day too, so that a reload after midnight doesn't take away a half-played game.
live kept_day = storage.slot("day", @opened_on, area: :tab, shows_notice: false)

pub live progress = @kept.value
live is_nothing_saved = @kept.found is none and not @kept.is_unreadable
pub live mode = @kept_mode.value
pub live day = @kept_day.value
live choice = if @mode == :daily { Choice.daily(@day.day_number()) } else { Choice.free }

pub live saved = @progress.saved(@choice)
pub live game = @saved.game()
pub live is_under_way = not @saved.steps.is_empty() and not @game.is_over()

// What's on the table.
live attempt = if review.practice is some(practice) { practice.attempt } else { @game.attempt() }
pub live turn = @attempt.turn
pub live rhyme = if review.practice is some(practice) { practice.rhyme } else { @game.rhyme() }
pub live hint = @attempt.hint()
pub live safe_beats = lookahead.safe_beats(@turn.board)

pub fn allows(step: Step) -> Bool {
  if review.practice is some(practice) { practice.attempt.allows(step) } else { @game.allows(step) }
}

fn today() -> time.Date { locale.local_date(Clock.now()) else time.date(Clock.now()) }
fn random_number() -> GameNumber { 1 + Random.below(highest_number) }

// Until something is saved, each tab has a free game of its own, which a reload would lose. So one
// is dealt and saved as free play opens. As with any deal, a game that another tab has saved stays.
task deal_the_first_free_game {
  run while @mode == :free

  // The storage may be cleared meanwhile. Text that a later version saves is no reason to deal.
  restart on @is_nothing_saved

  if @kept.found is not none { return }
  (seen, number) = (@saved, random_number())
  @kept.change(it => it.deal_free_game(seen, number, :dealt))
}

// A tab that's left open gets the new day's game when the player comes back to it, unless they're
// in the middle of the old one.
task follow_the_date {
  // A slot doesn't save its default.
  @kept_day.set(@day)
  loop {
    catch_up_with_date()
    await Window.wait_for(["focus", "visibilitychange"])
  }
}

task give_way_after_a_review {
  run while @is_new_day_waiting and not review.is_open

  catch_up_with_date()
}

pub fn catch_up_with_date() {
  is_due = @mode == :daily and not @is_under_way and @day != today()
  @is_new_day_waiting = is_due and review.is_open
  if is_due and not @is_new_day_waiting {
    @kept_day.set(today())
    held_card.put_back()
  }
}

pub fn switch_to(mode: Mode) {
  @kept_mode.set(mode)
  review.end_practice()
  held_card.put_back()
  catch_up_with_date()
}

pub fn deal_free_game(seen: SavedGame) { start_free_game(seen, random_number(), :dealt) }

pub fn pick_free_game(seen: SavedGame, number: GameNumber) {
  start_free_game(seen, number, :picked)
}

fn start_free_game(seen: SavedGame, number: GameNumber, origin: Origin) {
  @kept.change(it => it.deal_free_game(seen, number, origin))
  switch_to(:free)
}

// A free game that's been left half played is picked up where it was.
pub fn go_on_to_free_play() {
  switch_to(:free)
  if @game.is_over() { deal_free_game(@saved) }
}

fn take_step(step: Step) {
  if not allows(step) { return }
  if review.practice is none { save_step(step) } else { review.practise_step(step) }
  held_card.put_back()
  if step != :hint { sound.announce(@turn) }
}

fn save_step(step: Step) {
  // No step of a practice reaches a real game.
  proved require review.practice is none

  (which, seen) = (@choice, @saved)
  @kept.change(it => it.take_step(which, seen, step))
}

// Choosing the same card again puts it back.
pub fn choose(slot: Slot) {
  if not @turn.can_jump() { return }
  if held_card.slot == slot { held_card.put_back() } else { held_card.pick_up(slot) }
}

pub fn give_chosen(side: Side) {
  if held_card.slot is some(slot) { take_step(:jump(Move { slot, side })) }
}

// A card that doesn't fit is only picked up, so that a slip of the thumb can't lose the pot.
pub fn swipe(slot: Slot, side: Side) {
  held_card.pick_up(slot)
  if @turn.board.fits(slot) { give_chosen(side) }
}

pub fn step_out() { take_step(:step_out) }
pub fn ask_for_hint() { take_step(:hint) }
pub fn next_turn() { take_step(:next_turn) }

// A card has to be played even if none fits, and then it makes no difference which.
pub fn tumble() {
  if @safe_beats == 0 { take_step(:jump(Move { slot: 0, side: :left })) }
}
