// The games that are kept in the browser, and which of them this tab is on.
import json { Json }
import storage
import ./free_play
import ./held_card
import ./midnight
import ./review
import ./rules/game { Step }
import ./rules/game_number { GameNumber, seed_of }
import ./rules/progress { Choice, Origin, Progress, SavedGame }

pub type Mode = daily | free
Mode is Json

// A Progress has to have a free game, so this one stands in while nothing that can be read is
// saved. A step of the day's game saves it too, and it's then the first free game. If free play is
// opened before that, `deal_the_first_free_game` draws another in its place.
var stand_in_seed = seed_of(free_play.random_number())

live kept = storage.slot(
  "progress",
  Progress(@stand_in_seed),
  on.outside_change: if review.practice is none { held_card.put_back() },
)

// Each tab has its own mode, so a new visit starts with today's game.
live kept_mode = storage.slot("mode", Mode.daily, area: :tab)

pub live progress = @kept.value
live is_nothing_saved = @kept.found is none and not @kept.is_unreadable
pub live mode = @kept_mode.value
live choice = if @mode == :daily { Choice.daily(midnight.day.day_number()) } else { Choice.free }

pub live saved = @progress.saved(@choice)
pub live game = @saved.game()
pub live is_under_way = not @saved.steps.is_empty() and not @game.is_over()

// The stand-in is this tab's own, and a reload would lose it. So a game is dealt and saved as free
// play opens. As with any deal, a game that another tab has saved stays.
task deal_the_first_free_game {
  run while @mode == :free

  // The storage may be cleared meanwhile. Text that a later version saves is no reason to deal.
  restart on @is_nothing_saved

  if @kept.found is none { start_free_game(@saved, free_play.random_number(), :dealt) }
}

pub fn set_mode(mode: Mode) { @kept_mode.set(mode) }

pub fn start_free_game(seen: SavedGame, number: GameNumber, origin: Origin) {
  @kept.change(it => it.start_free_game(seen, number, origin))
}

pub fn save_step(step: Step) {
  // No step of a practice reaches a real game.
  proved require review.practice is none

  (which, seen) = (@choice, @saved)
  @kept.change(it => it.take_step(which, seen, step))
}
