// A finished game as a few lines to send to a friend, which give away none of its cards.
import widgets/toasts
import ./play
import ./rules/turn { Turn, line_beats, rhyme_lines }

// There's a square for each line of the rhyme.
fn row(turn: Turn) -> Text {
  jumped = turn.streak() / line_beats
  squares = if turn.stage is :tripped(_) {
    "🟨".repeat(jumped) + "💥" + "⬜".repeat(rhyme_lines - jumped - 1)
  } else {
    "🟩".repeat(jumped) + "⬜".repeat(rhyme_lines - jumped)
  }

  "{squares} {turn.score()}"
}

pub action copy_result() {
  skip if running

  which = if play.mode == :daily {
    "{play.day}"
  } else if play.saved.number() is some(number) {
    "game {number}"
  } else {
    "free play"
  }

  rows = play.game.attempts_so_far().map(attempt => row(attempt.turn)).join("\n")
  if await Clipboard.write("Between Two Ropes, {which}\n{rows}\nTotal: {play.game.total()}") {
    toasts.show("Copied. Paste it to a friend!", kind: :success)
  } else {
    toasts.show("This browser wouldn't copy it.", kind: :error)
  }
}
