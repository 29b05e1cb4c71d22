// What each turn has scored, and what's at stake in this one.
import icons { Icon }
import ../review
import ../rules/game { turns_in_game }
import ../rules/turn { Turn }
import ../saving

pub view Scorecard() {
  <dl class="scorecard" aria-label="Scores">
    for index in 0..turns_in_game {
      <div class.current={index == saving.game.current and not saving.game.turn().is_over()}>
        <dt>
          if saving.game.attempts_so_far().get(index) is some(attempt) and attempt.turn.is_over() {
            <button
              class="plain"
              aria-label="Look back at turn {index + 1}"
              title="Look back"
              on.click={review.open_look_back(saving.game, index)}
            >
              "Turn {index + 1}"<Icon name={icons.history}/>
            </button>
          } else {
            "Turn {index + 1}"
          }
        </dt>
        if saving.game.attempts_so_far().get(index) is some(attempt) {
          <TurnScore turn={attempt.turn}/>
        } else {
          <dd><b class="later">"–"</b></dd>
        }
      </div>
    }
    <div class="total">
      <dt>"Total"</dt>
      <dd>
        <b>"{saving.game.total()}"</b>
        if saving.progress.best > 0 { <small>" best {saving.progress.best}"</small> }
      </dd>
    </div>
  </dl>
}

view TurnScore(turn: Turn) {
  <dd>
    match turn.stage {
      :skipping => {
        <b key={turn.pot()} class="pot">"{turn.pot()}"</b>
        <small>" in the pot"</small>
      }
      :stepped_out => {
        <b>"{turn.score()}"</b>
        <small>" scored"</small>
      }
      :tripped(_) => {
        <b>"{turn.score()}"</b>
        <small>" tripped"</small>
      }
    }
  </dd>
}
