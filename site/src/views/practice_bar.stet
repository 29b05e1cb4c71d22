// Stays in view all through a practice, so that it can't be mistaken for the game.
import ../review

pub view PracticeBar() {
  <div class="practice-bar">
    <p>"Practice: scores nothing"</p>
    <button class="chunky" on.click={review.end_practice()}>"Back to the game"</button>
  </div>
}
