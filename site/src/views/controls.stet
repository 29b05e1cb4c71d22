// The player's hand, and the buttons that go with it.
import icons { Icon }
import ../held_card
import ../play
import ../review
import ../rules/board { Side }
import ../saving
import ../words
import ./hand_card { HandCard }

pub view Controls() {
  <div class="controls">
    <p class="advice" role="status">
      {words.advice(play.turn, held_card.slot, play.safe_beats, play.hint)}
    </p>
    <GiveButton side={:left}/>
    <div id="hand" class="hand" role="group" aria-label="Your hand" tabindex="-1">
      for slot in play.turn.board.slots_in_order() key (slot, play.turn.board.hand[slot]) {
        <HandCard slot={slot}/>
      }
    </div>
    <GiveButton side={:right}/>
    <div class="actions">
      <ExitButton/>
      <button class="chunky" disabled={not play.allows(:hint)} on.click={play.ask_for_hint()}>
        <Icon name={icons.lightbulb}/>
        if review.practice is none { "Hint ({saving.game.hints_left})" } else { "Hint (free)" }
      </button>
    </div>
  </div>
}

view GiveButton(side: Side) {
  <button
    class="chunky give {side.name}"
    disabled={held_card.slot is none}
    on.click={play.give_chosen(side)}
  >
    <span class="label">
      <Icon name={if side == :left { icons.arrow_left } else { icons.arrow_right }}/>
      "Give to {words.turner_name(side)}"
    </span>
    <small>
      "next ropes: "<span class="ropes">{words.next_ropes(play.turn.board, side)}</span>
    </small>
  </button>
}

view ExitButton() {
  if play.turn.can_step_out() {
    <button class="chunky exit gold" on.click={play.step_out()}>
      "Step out with {play.turn.pot()}"
    </button>
  } else if play.safe_beats == 0 {
    <button class="chunky exit" on.click={play.tumble()}>"Take the tumble"</button>
  } else {
    <button class="chunky exit" disabled>
      "Step out in {play.turn.beats_to_line_end().with_noun("beat", "beats")}"
    </button>
  }
}
