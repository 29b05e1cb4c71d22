// A finished game as a few lines to send to a friend, which give away none of its cards.
import widgets/toasts
import ./midnight
import ./rules/turn { Turn, line_beats, rhyme_lines }
import ./saving

// There's a square for each line of the rhyme.
fn row(turn: Turn) -> Text {
  jumped = turn.streak() / line_beats
  squares = if turn.stage is :tripped(_) {
    "🟨".repeat(jumped) + "💥" + "⬜".repeat(rhyme_lines - jumped - 1)
  } else {
    "🟩".repeat(jumped) + "⬜".repeat(rhyme_lines - jumped)
  }

  "{squares} {turn.score()}"
}

pub action copy_result() {
  skip if running

  which = if saving.mode == :daily {
    "{midnight.day}"
  } else if saving.saved.number() is some(number) {
    "game {number}"
  } else {
    "free play"
  }

  rows = saving.game.attempts_so_far().map(attempt => row(attempt.turn)).join("\n")
  if await Clipboard.write("Between Two Ropes, {which}\n{rows}\nTotal: {saving.game.total()}") {
    toasts.show("Copied. Paste it to a friend!", kind: :success)
  } else {
    toasts.show("This browser wouldn't copy it.", kind: :error)
  }
}
