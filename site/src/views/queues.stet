// The two turners' queues, with their front cards facing each other across the safe-beats counter.
import icons { Icon }
import ../play
import ../rules/board { Side, hand_size }
import ../rules/queue { face_up, queue_size }
import ../words

pub view Queues() {
  <div class="queues">
    <QueueCards side={:left}/>
    <Counter/>
    <QueueCards side={:right}/>
    for side in Side.all {
      <p class="caption {side.name}" aria-hidden="true">
        <span>"{words.turner_name(side)}'s rope"</span>
        <span>"coming up"</span>
      </p>
    }
  </div>
}

view QueueCards(side: Side) {
  live given = play.turn.cards_given(side)
  live shown = play.turn.board.queue(side).face_up_cards()

  <ol class="queue {side.name}" aria-label="{words.turner_name(side)}'s queue">
    // A card keeps its key as it moves up, so it slides to its new place.
    for place in 0..queue_size key @given + place {
      is_leftover = @given + place >= queue_size
      <li
        class="queued place-{place}"
        class.face-down={place >= face_up}
        class.leftover={is_leftover}
      >
        if place < face_up {
          <b>"{@shown[place]}"</b>
        } else {
          <span class="sr-only">"Face down"</span>
        }
        if is_leftover {
          <span class="mark" role="img" aria-label="Your leftover"><Icon name={icons.star}/></span>
        }
      </li>
    }
  </ol>
}

view Counter() {
  live is_short = play.safe_beats < play.turn.beats_to_line_end()

  <div class="counter" class.short={@is_short} class.idle={not play.turn.can_jump()}>
    <p class="count">
      <b>"{play.safe_beats}"</b>
      if play.safe_beats == 1 { " safe beat" } else { " safe beats" }
    </p>
    <div class="pips" aria-hidden="true">
      for beat in 0..hand_size {
        <i
          class.safe={beat < play.safe_beats}
          class.needed={beat < play.turn.beats_to_line_end()}
        ></i>
      }
    </div>
    <p class="outlook">{words.outlook(play.turn, play.safe_beats)}</p>
  </div>
}
