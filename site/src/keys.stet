// Playing by keyboard.
import widgets/shortcuts { Command }
import ./play
import ./review
import ./rules/board { Side }

// A card is picked by its position from the left, as the hand is shown.
type Action = pick(position: Int) | give(Side) | step_out | hint

const commands: List<Command<Action>> = [
  Command { id: Action.pick(0), label: "Pick the first card", keys: "1" },
  Command { id: Action.pick(1), label: "Pick the second card", keys: "2" },
  Command { id: Action.pick(2), label: "Pick the third card", keys: "3" },
  Command { id: Action.pick(3), label: "Pick the fourth card", keys: "4" },
  Command { id: Action.pick(4), label: "Pick the fifth card", keys: "5" },
  Command { id: Action.give(:left), label: "Give it to Dot", keys: "left" },
  Command { id: Action.give(:right), label: "Give it to Moe", keys: "right" },
  Command { id: Action.step_out, label: "Step out", keys: "s" },
  Command { id: Action.hint, label: "Take a hint", keys: "h" },
]

var listener = shortcuts.Listener()

pub fn press(event: KeyEvent) {
  if event.repeat or review.look_back is not none { return }
  action = @listener.press(event, commands) else return
  match action {
    :pick(position) => {
      if not play.turn.can_jump() { return }
      slot = play.turn.board.slots_in_order()[position]
      play.choose(slot)

      // If the focus stayed on the row of tabs, the arrow key that comes next would change the
      // game.
      Window.focus("card-{slot}")
    }
    :give(side) => play.give_chosen(side)
    :step_out => play.step_out()
    :hint => play.ask_for_hint()
  }
}

pub view KeyList() {
  <shortcuts.Sheet commands={commands}/>
}
