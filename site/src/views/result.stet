// What takes the hand's place when a turn is over.
import ../play
import ../words

pub view TurnResult() {
  <div class="result">
    if play.turn.stage is :tripped(card) {
      <h2 class="tripped">"Tripped!"</h2>
      <p>
        "{card} isn't {words.gap(play.turn.board)}."
        if play.turn.pot() > 0 { " There goes your pot of {play.turn.pot()}." }
      </p>
    } else {
      <h2>"You scored {play.turn.score()}!"</h2>
      <p>"You stepped out after {play.turn.streak()} beats."</p>
    }
    if not play.game.is_over() {
      <button class="chunky gold" autofocus on.click={play.next_turn()}>"Next turn"</button>
    }
  </div>
}
