// What takes the hand's place when a turn is over.
import ../free_play
import ../play
import ../review
import ../saving
import ../share
import ../words { Ending, Report }

live ending = if review.practice is not none {
  Ending.practice
} else if saving.game.is_over() {
  Ending.game(saving.game.total())
} else {
  Ending.turn
}

live report = Report.of(play.turn, @ending)

pub view TurnResult() {
  <div class="result">
    if @report.final_score is some(final_score) {
      <p class="detail">{@report.about_turn()}</p>
      <h2>{final_score}</h2>
    } else {
      <h2 class.tripped={play.turn.stage is :tripped(_)}>{@report.headline}</h2>
      <p class="detail">{@report.detail}</p>
    }
    match @ending {
      :turn => <AfterTurn/>
      :practice => <AfterPractice/>
      :game(total) => <AfterGame total={total}/>
    }
  </div>
}

// Tells a screen reader how the turn ended. It's drawn all through the turn, since a live region
// that appears with its words already in it isn't read out.
pub view Announcement() {
  // A result that only comes back into view, as it does after a practice, is old news.
  var saw_it_played = false

  task watch_the_turn {
    run while not play.turn.is_over()

    @saw_it_played = true
  }

  <p class="sr-only" role="status">
    if @saw_it_played and play.turn.is_over() { {@report.spoken()} }
  </p>
}

view AfterTurn() {
  <div class="buttons">
    <button class="chunky gold" autofocus on.click={play.next_turn()}>"Next turn"</button>
    <LookBackButton/>
  </div>
}

view AfterPractice() {
  <button class="chunky gold" autofocus on.click={review.try_again()}>"Try again"</button>
}

view AfterGame(total: Int) {
  live about_best = words.against_best(total, saving.progress.best, saving.saved.origin)

  <p class="rank">"{words.rank(total)} {@about_best}"</p>
  <div class="buttons">
    if saving.mode == :daily {
      <button class="chunky gold" autofocus on.click={free_play.resume_or_deal()}>
        "Keep skipping"
      </button>
    } else {
      <button class="chunky gold" autofocus on.click={free_play.deal(saving.saved)}>
        "Play again"
      </button>
    }
    <LookBackButton/>
    <button class="chunky" on.click={share.copy_result()}>"Copy result"</button>
  </div>
  if saving.mode == :daily { <p class="detail">"There's a new game every day."</p> }
}

view LookBackButton() {
  <button class="chunky" on.click={review.open_look_back(saving.game, saving.game.current)}>
    "Look back"
  </button>
}
