import ./board { Move }

const any_jump = Step.jump(Move { slot: 0, side: :right })

fn jump_once(edit progress: Progress, choice: Choice) {
  progress.take_step(choice, progress.saved(choice), any_jump)
}

test "a step from a tab that's behind is dropped" {
  var progress = Progress(20878)
  seen = progress.saved(:free)
  progress.take_step(:free, seen, any_jump)
  progress.take_step(:free, seen, any_jump)
  expect progress.saved(:free).steps == [any_jump]
}

test "a step that the game doesn't allow isn't saved" {
  var progress = Progress(1)
  progress.take_step(:free, progress.saved(:free), :step_out)
  expect progress == Progress(1)
}

test "the last seven days that were played are kept, even if the clock jumps about" {
  var progress = Progress(1)
  days = [100, 2_000_000, 101, -5, 102, 103, 104, 105]
  for day in days { jump_once(edit progress, :daily(day)) }
  expect days.map(day => progress.saved(:daily(day)).steps.size) == [0, 1, 1, 1, 1, 1, 1, 1]
  expect progress.saved(:free).steps.is_empty()
}
