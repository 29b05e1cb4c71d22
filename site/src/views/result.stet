// What takes the hand's place when a turn is over.
import ../play
import ../share
import ../words

pub view TurnResult() {
  <div class="result">
    if play.practice is not none {
      <PracticeResult/>
    } else if play.game.is_over() {
      <GameResult/>
    } else {
      <h2 class.tripped={play.turn.stage is :tripped(_)}>{words.turn_headline(play.turn)}</h2>
      <p class="detail">{words.turn_detail(play.turn)}</p>
      <div class="buttons">
        <button class="chunky gold" autofocus on.click={play.next_turn()}>"Next turn"</button>
        <LookBackButton/>
      </div>
    }
  </div>
}

view PracticeResult() {
  <h2 class.tripped={play.turn.stage is :tripped(_)}>{words.practice_headline(play.turn)}</h2>
  <p class="detail">{words.turn_detail(play.turn)}</p>
  <button class="chunky gold" autofocus on.click={play.try_again()}>"Try again"</button>
}

view GameResult() {
  live total = play.game.total()
  live about_best = if play.saved.origin == :picked {
    "A game picked by number doesn't count toward your best."
  } else {
    words.against_best(@total, play.progress.best)
  }

  <p class="detail">"{words.turn_headline(play.turn)} {words.turn_detail(play.turn)}"</p>
  <h2>"Final score: {@total}"</h2>
  <p class="rank">"{words.rank(@total)} {@about_best}"</p>
  <div class="buttons">
    if play.mode == :daily {
      <button class="chunky gold" autofocus on.click={play.go_on_to_free_play()}>
        "Keep skipping"
      </button>
    } else {
      <button class="chunky gold" autofocus on.click={play.deal_free_game(play.saved)}>
        "Play again"
      </button>
    }
    <LookBackButton/>
    <button class="chunky" on.click={share.copy_result()}>"Copy result"</button>
  </div>
  if play.mode == :daily { <p class="detail">"There's a new game every day."</p> }
}

view LookBackButton() {
  <button class="chunky" on.click={play.open_look_back(play.game.current)}>"Look back"</button>
}
