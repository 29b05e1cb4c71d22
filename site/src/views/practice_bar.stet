// Stays in view all through a practice, so that it can't be mistaken for the game.
import ../play

pub view PracticeBar() {
  <div class="practice-bar">
    <p>"Practice: scores nothing"</p>
    <button class="chunky" on.click={play.end_practice()}>"Back to the game"</button>
  </div>
}
