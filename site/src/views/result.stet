// What takes the hand's place when a turn is over.
import ../free_play
import ../play
import ../review
import ../saving
import ../share
import ../words

pub view TurnResult() {
  <div class="result">
    if review.practice is not none {
      <PracticeResult/>
    } else if saving.game.is_over() {
      <GameResult/>
    } else {
      <h2 class.tripped={play.turn.stage is :tripped(_)}>{words.turn_headline(play.turn)}</h2>
      <p class="detail">{words.turn_detail(play.turn)}</p>
      <div class="buttons">
        <button class="chunky gold" autofocus on.click={play.next_turn()}>"Next turn"</button>
        <LookBackButton/>
      </div>
    }
  </div>
}

// Tells a screen reader how the turn ended. It's drawn all through the turn, since a live region
// that appears with its words already in it isn't read out.
pub view Announcement() {
  // A result that only comes back into view, as it does after a practice, is old news.
  var saw_it_played = false

  task watch_the_turn {
    run while not play.turn.is_over()

    @saw_it_played = true
  }

  <p class="sr-only" role="status">
    if @saw_it_played and play.turn.is_over() { {ending()} }
  </p>
}

fn ending() -> Text {
  detail = words.turn_detail(play.turn)
  if review.practice is not none { return "{words.practice_headline(play.turn)} {detail}" }
  said = "{words.turn_headline(play.turn)} {detail}"
  if saving.game.is_over() { "{said} {words.final_score(saving.game.total())}" } else { said }
}

view PracticeResult() {
  <h2 class.tripped={play.turn.stage is :tripped(_)}>{words.practice_headline(play.turn)}</h2>
  <p class="detail">{words.turn_detail(play.turn)}</p>
  <button class="chunky gold" autofocus on.click={review.try_again()}>"Try again"</button>
}

view GameResult() {
  live total = saving.game.total()
  live about_best = if saving.saved.origin == :picked {
    "A game picked by number doesn't count toward your best."
  } else {
    words.against_best(@total, saving.progress.best)
  }

  <p class="detail">"{words.turn_headline(play.turn)} {words.turn_detail(play.turn)}"</p>
  <h2>{words.final_score(@total)}</h2>
  <p class="rank">"{words.rank(@total)} {@about_best}"</p>
  <div class="buttons">
    if saving.mode == :daily {
      <button class="chunky gold" autofocus on.click={free_play.resume_or_deal()}>
        "Keep skipping"
      </button>
    } else {
      <button class="chunky gold" autofocus on.click={free_play.deal(saving.saved)}>
        "Play again"
      </button>
    }
    <LookBackButton/>
    <button class="chunky" on.click={share.copy_result()}>"Copy result"</button>
  </div>
  if saving.mode == :daily { <p class="detail">"There's a new game every day."</p> }
}

view LookBackButton() {
  <button class="chunky" on.click={review.open_look_back(saving.game, saving.game.current)}>
    "Look back"
  </button>
}
