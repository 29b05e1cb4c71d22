// Asks for the number of a free game.
import widgets/dialog
import ../rules/game_number { GameNumber, highest_number, parse_number }

pub view NumberBox(on.pick: GameNumber, on.close) {
  var typed = ""
  var is_refused = false

  fn submit() {
    if parse_number(@typed) is some(number) {
      on.pick(number)
    } else {
      @is_refused = true
      Window.focus("game-number")
    }
  }

  <dialog.Dialog class="number-box light" aria-label="Pick a game by number" on.close={on.close()}>
    <form on.submit={submit()}>
      <label>
        "Game number"
        <input
          id="game-number"
          inputmode="numeric"
          autocomplete="off"
          autofocus
          aria-invalid={@is_refused}
          aria-describedby="number-refusal"
          value={edit @typed}
          on.input={@is_refused = false}
        />
      </label>
      <p id="number-refusal" role="alert">
        if @is_refused { "Type a number from 1 to {highest_number}." }
      </p>
      <footer>
        <button type="button" on.click={on.close()}>"Cancel"</button>
        <button class="primary">"Deal"</button>
      </footer>
    </form>
  </dialog.Dialog>
}
