// The title, and the choice between today's game and free play.
import browser
import icons { Icon }
import widgets/dialog
import widgets/tabs
import ../free_play
import ../play
import ../review
import ../rules/game_number { GameNumber }
import ../saving { Mode }
import ../sound
import ./help { Help }
import ./number_box { NumberBox }
import ./rhyme_book { RhymeBook }

// With no number, the game is drawn at random.
action ask_for_new_game(picked: GameNumber?) {
  skip if running

  asked_about = saving.saved
  if saving.is_under_way {
    is_sure = await dialog.confirm(
      "Give up this game?",
      detail: "Its score won't count toward your best.",
      accept: "Deal again",
      decline: "Keep playing",
    )
    if not is_sure { return }
  }

  if picked is some(number) {
    free_play.pick_by_number(asked_about, number)
  } else {
    free_play.deal(asked_about)
  }
}

pub view TopBar() {
  var is_help_open = false
  var is_book_open = false
  var is_box_open = false

  fn pick(number: GameNumber) {
    @is_box_open = false
    ask_for_new_game(number)
  }

  <header class="top">
    <h1>
      <img src="/icon.svg" alt="" width="40" height="40"/>
      "Between Two Ropes"
    </h1>
    <div class="modes">
      // Pressing the selected tab sends no on.select, and its click doesn't bubble to an on.click,
      // so this catches it on its way down.
      <tabs.Tabs
        id="mode"
        aria-label="Game"
        items={Mode.all}
        selected={saving.mode}
        on.select={play.switch_to(value)}
        on.mount={element.on_click(_ => play.show_real_game(), capture: true)}
      >
        view label(mode) {
          if mode == :daily { "Today's game" } else { "Free play" }
        }
      </tabs.Tabs>
      if saving.mode == :free {
        <div class="deals">
          <button
            class="ghost pick"
            aria-haspopup="dialog"
            disabled={review.practice is not none}
            on.click={@is_box_open = true}
          >
            if saving.saved.number() is some(number) { "Game {number}" } else { "Pick a game" }
          </button>
          <button
            class="ghost"
            disabled={review.practice is not none}
            on.click={ask_for_new_game(none)}
          >
            <Icon name={icons.shuffle}/>"New game"
          </button>
        </div>
      }
    </div>
    <div class="tools">
      <button class="ghost" aria-label="Sound" aria-pressed={sound.is_on} on.click={sound.toggle()}>
        <Icon name={if sound.is_on { icons.volume_2 } else { icons.volume_x }}/>
      </button>
      <button class="ghost" aria-label="Rhyme book" on.click={@is_book_open = true}>
        <Icon name={icons.book_open}/>
        <span>"Rhyme book"</span>
      </button>
      <button class="ghost" aria-label="How to play" on.click={@is_help_open = true}>
        <Icon name={icons.circle_question_mark}/>
        <span>"How to play"</span>
      </button>
    </div>
  </header>
  if @is_box_open {
    <NumberBox on.pick={pick(value)} on.close={@is_box_open = false}/>
  }
  if @is_book_open { <RhymeBook on.close={@is_book_open = false}/> }
  if @is_help_open { <Help on.close={@is_help_open = false}/> }
}
