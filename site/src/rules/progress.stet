// All that's kept from one visit to the next.
import json { Json }
import ./game { Game, Step, replay }
import ./rhymes { Rhyme }
import ./turn { line_beats }

const days_kept = 7

// Which game is meant. A daily game's seed is the number of its day, so everyone gets the same
// cards.
pub type Choice = daily(day: Int) | free

pub data SavedGame { seed: Int, steps: List<Step> = [] }
pub SavedGame is Json

pub fn SavedGame.game(self) -> Game { replay(@seed, @steps) }

pub type Progress {
  free: SavedGame,
  // The one that was played most recently comes last.
  dailies: List<SavedGame> = [],
  pub readonly best: Int = 0,
  learned: Map<Rhyme, Int> = Map(),
}

pub Progress is Json

pub fn Progress.new(free_seed: Int) -> Progress { Progress { free: SavedGame { seed: free_seed } } }

pub fn Progress.saved(self, choice: Choice) -> SavedGame {
  match choice {
    :daily(day) => @dailies.last_where(saved => saved.seed == day) else SavedGame { seed: day }
    :free => @free
  }
}

pub fn Progress.lines_learned(self, rhyme: Rhyme) -> Int { @learned.get(rhyme) else 0 }

pub fn Progress.deal_free_game(edit self, seed: Int) { @free = SavedGame { seed } }

// `seen` is the game that the player was looking at. If another tab has moved it on since, the step
// is dropped, since it was meant for other cards.
pub fn Progress.take_step(edit self, choice: Choice, seen: SavedGame, step: Step) {
  claim @best >= old @best
  claim every rhyme: Rhyme { @lines_learned(rhyme) >= old @lines_learned(rhyme) }

  if @saved(choice) != seen or not seen.game().allows(step) { return }
  next = SavedGame { ..seen, steps: seen.steps + [step] }
  game = next.game()
  if game.is_over() { @best = max(@best, game.total()) }
  if step == :step_out {
    lines = game.turn().streak() / line_beats
    @learned[game.rhyme()] = max(@lines_learned(game.rhyme()), lines)
  }

  match choice {
    :daily(day) => {
      @dailies.retain(saved => saved.seed != day)
      @dailies.push(next)
      if @dailies.size > days_kept { _ = @dailies.remove(0) }
    }
    :free => @free = next
  }
}
