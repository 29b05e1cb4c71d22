// All that's kept from one visit to the next.
import json { Json }
import ./game { Game, Step, replay }
import ./game_number { GameNumber, number_of, seed_of }
import ./rhymes { Rhyme }
import ./turn { line_beats }

const days_kept = 7

// Which game is meant. A daily game's seed is the number of its day, so everyone gets the same
// cards.
pub type Choice = daily(day: Int) | free

// A game that the player picked by its number can be replayed at will, so it doesn't count.
pub type Origin = dealt | picked
pub Origin is Json

pub data SavedGame { seed: Int, steps: List<Step> = [], origin: Origin = :dealt }
pub SavedGame is Json { omits_defaults = true }

pub fn SavedGame.game(self) -> Game { replay(@seed, @steps) }
pub fn SavedGame.number(self) -> GameNumber? { number_of(@seed) }

// However two players came by a number, the same steps bring them the same cards and rhymes.
pub proof fn a_number_is_one_game(one: SavedGame, other: SavedGame) {
  require one.number() is not none and one.number() == other.number() and one.steps == other.steps
  claim identical(one.game(), other.game())
}

pub type Progress {
  free: SavedGame,
  // The one that was played most recently comes last.
  dailies: List<SavedGame> = [],
  pub readonly best: Int = 0,
  learned: Map<Rhyme, Int> = Map(),
}
  // Nothing that's done to it lowers the best score or takes a line out of the book.
  claim every method { @best >= old @best }
  claim every method {
    every rhyme: Rhyme { @lines_learned(rhyme) >= old @lines_learned(rhyme) }
  }

pub Progress is Json

pub fn Progress.new(free_seed: Int) -> Progress {
  claim result.best == 0 and every rhyme: Rhyme { result.lines_learned(rhyme) == 0 }

  Progress { free: SavedGame { seed: free_seed } }
}

pub fn Progress.saved(self, choice: Choice) -> SavedGame {
  // A day's cards depend on the day alone, whoever is playing and whatever they've played.
  claim if choice is :daily(day) { result.seed == day }

  match choice {
    :daily(day) => find_daily(@dailies, day)
    :free => @free
  }
}

pub fn Progress.lines_learned(self, rhyme: Rhyme) -> Int { @learned.get(rhyme) else 0 }

// `seen` is the free game that the player chose to leave. If another tab has played on or dealt
// since, that game stays.
pub fn Progress.start_free_game(edit self, seen: SavedGame, number: GameNumber, origin: Origin) {
  claim if old @free == seen {
    identical(self, Progress {
      ..old self,
      free: SavedGame { seed: seed_of(number), steps: [], origin },
    })
  } else {
    identical(self, old self)
  }

  // The player sees the number that was drawn or typed.
  claim if old @free == seen { @free.number() == number }

  if @free == seen { @free = SavedGame { seed: seed_of(number), origin } }
}

// `seen` is the game that the player was looking at. If another tab has moved it on since, the step
// is dropped, since it was meant for other cards.
pub fn Progress.take_step(edit self, choice: Choice, seen: SavedGame, step: Step) {
  spec before = old self
  spec is_taken = before.saved(choice) == seen and seen.game().allows(step)

  claim if is_taken {
    @saved(choice).seed == seen.seed
      and @saved(choice).steps == seen.steps + [step]
      and @saved(choice).origin == seen.origin
  } else {
    identical(self, before)
  }

  // A finished game that counts raises the best score to its total, and nothing else raises it.
  claim if is_taken and seen.origin == :dealt and @saved(choice).game().is_over() {
    @best == max(before.best, @saved(choice).game().total())
  } else {
    @best == before.best
  }

  // A game that was picked by number never changes the best score or comes to count, whatever this
  // tab takes it for.
  claim if before.saved(choice).origin == :picked {
    @best == before.best and @saved(choice).origin == :picked
  }

  // Stepping out puts the lines that were jumped in the book, and nothing else adds to it.
  claim every rhyme: Rhyme {
    if is_taken and step == :step_out and rhyme == @saved(choice).game().rhyme() {
      @lines_learned(rhyme)
        == max(before.lines_learned(rhyme), @saved(choice).game().turn().streak() / 4)
    } else {
      @lines_learned(rhyme) == before.lines_learned(rhyme)
    }
  }

  // The other games stay as they were, except that a daily game may push out an old one.
  claim choice == :free or @saved(:free) == before.saved(:free)
  claim every day: Int {
    choice == :daily(day)
      or @saved(:daily(day)) == before.saved(:daily(day))
      or (choice is :daily(played) and pushes_out(before.dailies, played, day))
  }

  if @saved(choice) != seen or not seen.game().allows(step) { return }
  next = SavedGame { ..seen, steps: seen.steps + [step] }
  game = next.game()
  if game.is_over() and next.origin == :dealt { @best = max(@best, game.total()) }
  if step == :step_out {
    lines = game.turn().streak() / line_beats
    @learned[game.rhyme()] = max(@lines_learned(game.rhyme()), lines)
  }

  match choice {
    :daily(_) => keep_daily(edit @dailies, next)
    :free => @free = next
  }
}

fn find_daily(dailies: [SavedGame], day: Int) -> SavedGame {
  dailies.last_where(saved => saved.seed == day) else SavedGame { seed: day }
}

// Playing one day pushes out another only if seven others are kept, and it's the oldest of those.
spec fn pushes_out(dailies: [SavedGame], played: Int, day: Int) -> Bool {
  others = dailies.filter(saved => saved.seed != played)
  others.size >= 7 and others[0].seed == day
}

fn keep_daily(edit dailies: List<SavedGame>, played: SavedGame) {
  spec before = old dailies
  claim find_daily(dailies, played.seed) == played
  claim every day: Int {
    day == played.seed
      or find_daily(dailies, day) == find_daily(before, day)
      or pushes_out(before, played.seed, day)
  }

  // They stay in the order that they were last played in, which `pushes_out` takes for granted.
  spec by_age = before.filter(saved => saved.seed != played.seed) + [played]
  claim dailies == if by_age.size > 7 { by_age[1..] } else { by_age }

  dailies.retain(saved => saved.seed != played.seed)
  dailies.push(played)
  if dailies.size > days_kept { _ = dailies.remove(0) }
}
