// The ways to start a free game. `seen` is the one that the player has chosen to leave.
import ./play
import ./rules/game_number { GameNumber, highest_number }
import ./rules/progress { SavedGame }
import ./saving

pub fn random_number() -> GameNumber { 1 + Random.below(highest_number) }

pub fn deal(seen: SavedGame) {
  saving.start_free_game(seen, random_number(), :dealt)
  play.switch_to(:free)
}

pub fn pick_by_number(seen: SavedGame, number: GameNumber) {
  saving.start_free_game(seen, number, :picked)
  play.switch_to(:free)
}

// A free game that's been left half played is picked up where it was.
pub fn resume_or_deal() {
  play.switch_to(:free)
  if saving.game.is_over() { deal(saving.saved) }
}
