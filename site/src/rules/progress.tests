import ./board { Move }
import ./lookahead { longest_safe_run }

const any_jump = Step.jump(Move { slot: 0, side: :right })

fn jump_once(edit progress: Progress, choice: Choice) {
  progress.take_step(choice, progress.saved(choice), any_jump)
}

test "a step from a tab that's behind is dropped" {
  var progress = Progress(20878)
  seen = progress.saved(:free)
  progress.take_step(:free, seen, any_jump)
  progress.take_step(:free, seen, any_jump)
  expect progress.saved(:free).steps == [any_jump]
}

test "a step that the game doesn't allow isn't saved" {
  var progress = Progress(1)
  progress.take_step(:free, progress.saved(:free), :step_out)
  expect progress == Progress(1)
}

// A none follows the safe run, since steps that are all drawn at random would seldom score.
test "a saved game comes back as it was played" (seed: u32, is_daily: Bool, steps: [Step?; 24]) {
  choice = if is_daily { Choice.daily(seed) } else { Choice.free }
  var progress = Progress(seed), game = Game(seed)
  for drawn in steps {
    safe_jump = longest_safe_run(game.turn().board).first().map(move => Step.jump(move))
    step = drawn else (safe_jump else any_jump)
    progress.take_step(choice, progress.saved(choice), step)
    game.apply(step)
    expect progress.saved(choice).game() == game
  }
}

test "the last seven days that were played are kept, even if the clock jumps about" {
  var progress = Progress(1)
  days = [100, 2_000_000, 101, -5, 102, 103, 104, 105]
  for day in days { jump_once(edit progress, :daily(day)) }
  expect days.map(day => progress.saved(:daily(day)).steps.size) == [0, 1, 1, 1, 1, 1, 1, 1]
  expect progress.saved(:free).steps.is_empty()
}
