// What takes the hand's place when a turn is over.
import ../play
import ../words

pub view TurnResult() {
  <div class="result">
    if play.game.is_over() {
      <p class="detail">"{words.turn_headline(play.turn)} {words.turn_detail(play.turn)}"</p>
      <h2>"Final score: {play.game.total()}"</h2>
      <p class="rank">{words.rank(play.game.total())}</p>
    } else {
      <h2 class.tripped={play.turn.stage is :tripped(_)}>{words.turn_headline(play.turn)}</h2>
      <p class="detail">{words.turn_detail(play.turn)}</p>
      <button class="chunky gold" autofocus on.click={play.next_turn()}>"Next turn"</button>
    }
  </div>
}
