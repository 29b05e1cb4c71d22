// A card in the hand. A click picks it up, and a swipe gives it straight to a turner.
import ../fingers
import ../held_card
import ../play
import ../rules/board { Side, Slot }

// How many pixels sideways a card has to go to count as swiped.
const swipe_distance = 48.0

data Drag { pointer: Int, is_finger: Bool, start_x: F64, offset: F64 = 0.0 }

fn Drag.side(self) -> Side? {
  if @offset.abs() < swipe_distance { return none }
  if @offset < 0.0 { Side.left } else { Side.right }
}

pub view HandCard(slot: Slot) {
  var grip: Drag? = none

  // A finger's grip counts for nothing once there are two.
  live drag = if @grip is some(grip) and grip.is_finger and fingers.are_several {
    none
  } else {
    @grip
  }

  // A mouse sends a click at the end of a swipe, which mustn't pick the card up as well.
  var was_swiped = false

  live card = play.turn.board.hand[slot]
  live fits = play.turn.board.fits(slot)
  live heading = if @drag is some(drag) and @fits { drag.side() } else { none }

  fn grab(event: PointerEvent) {
    @was_swiped = false
    if event.button == 0 and play.turn.can_jump() {
      @grip = Drag { pointer: event.id, is_finger: event.touch, start_x: event.client_x }
    }
  }

  fn follow(event: PointerEvent) {
    if @drag is some(drag) and drag.pointer == event.id {
      @grip = Drag { ..drag, offset: event.client_x - drag.start_x }
    }
  }

  fn let_go() {
    released = @drag?.side()
    @grip = none
    side = released else return
    @was_swiped = true
    play.swipe(slot, side)
  }

  <button
    id="card-{slot}"
    class="plain playing-card"
    class.fits={@fits}
    class.dragged={@drag is not none}
    class.to-left={@heading == Side.left}
    class.to-right={@heading == Side.right}
    style.--drag="{@drag?.offset else 0.0}px"
    aria-label={if @fits { "{@card}, fits" } else { "{@card}, doesn't fit" }}
    aria-pressed={held_card.slot == slot}
    disabled={not play.turn.can_jump()}
    on.pointerdown={grab(event)}
    on.pointermove={follow(event)}
    on.pointerup={let_go()}
    on.pointercancel={@grip = none}
    on.click={if event.click_count == 0 or not @was_swiped { play.choose(slot) }}
  >
    <b>"{@card}"</b>
    if play.hint.moves.find_where(move => move.slot == slot) is some(order) {
      <HintBadge order={order} side={play.hint.side_of(order)}/>
    }
  </button>
}

view HintBadge(order: Int, side: Side?) {
  <span class="order" class.left={side == Side.left} class.right={side == Side.right}>
    match side {
      some(:left) => "← {order + 1}"
      some(:right) => "{order + 1} →"
      none => "{order + 1}"
    }
  </span>
}
