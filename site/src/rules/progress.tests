import ./board { Move }
import ./fixtures { first_of_march }
import ./lookahead { longest_safe_run }

const any_jump = Step.jump(Move { slot: 0, side: :right })

fn jump_once(edit progress: Progress, choice: Choice) {
  progress.take_step(choice, progress.saved(choice), any_jump)
}

test "a step from a tab that's behind is dropped" {
  var progress = Progress(first_of_march)
  seen = progress.saved(:free)
  progress.take_step(:free, seen, any_jump)
  progress.take_step(:free, seen, any_jump)
  expect progress.saved(:free).steps == [any_jump]
}

test "a step that the game doesn't allow isn't saved" {
  var progress = Progress(1)
  progress.take_step(:free, progress.saved(:free), :step_out)
  expect progress == Progress(1)
}

// A none follows the safe run, since steps that are all drawn at random would seldom score.
test "a saved game comes back as it was played" (seed: u32, is_daily: Bool, steps: [Step?; 24]) {
  choice = if is_daily { Choice.daily(seed) } else { Choice.free }
  var progress = Progress(seed), game = Game(seed)
  for drawn in steps {
    safe_jump = longest_safe_run(game.turn().board).first().map(move => Step.jump(move))
    step = drawn else (safe_jump else any_jump)
    progress.take_step(choice, progress.saved(choice), step)
    game.apply(step)
    expect progress.saved(choice).game() == game
  }
}

test "the last seven days that were played are kept, even if the clock jumps about" {
  var progress = Progress(1)
  days = [100, 2_000_000, 101, -5, 102, 103, 104, 105]
  for day in days { jump_once(edit progress, :daily(day)) }
  expect days.map(day => progress.saved(:daily(day)).steps.size) == [0, 1, 1, 1, 1, 1, 1, 1]
  expect progress.saved(:free).steps.is_empty()
}

fn play_safe(edit progress: Progress, choice: Choice) {
  for _ in 0..3 {
    run = longest_safe_run(progress.saved(choice).game().turn().board)
    for step in run[..4].map(move => Step.jump(move)) + [Step.step_out, Step.next_turn] {
      progress.take_step(choice, progress.saved(choice), step)
    }
  }
}

test "a picked game fills the book, but only a dealt one sets a best" (number: GameNumber) {
  var progress = Progress(seed_of(number))
  origin = each(Origin.all)
  progress.start_free_game(progress.saved(:free), number, origin)
  play_safe(edit progress, :free)
  expect progress.saved(:free).game().total() == 30
  expect progress.best == if origin == :picked { 0 } else { 30 }
  expect Rhyme.all.sum(rhyme => progress.lines_learned(rhyme)) == 3
}

test "the day's game counts while the free game is a picked one" {
  var progress = Progress(1)
  progress.start_free_game(progress.saved(:free), 4821, :picked)
  play_safe(edit progress, :daily(first_of_march))
  expect progress.best == 30
}

test "a tab that still takes a picked game for the one it was dealt can't make it count" {
  var progress = Progress(seed_of(4821))
  behind = progress.saved(:free)
  progress.start_free_game(behind, 4821, :picked)
  progress.take_step(:free, behind, any_jump)
  expect progress.saved(:free) == SavedGame { seed: seed_of(4821), origin: :picked }
}
