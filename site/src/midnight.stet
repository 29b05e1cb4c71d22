// Which day's game this tab has, and when that gives way to the next.
import locale
import storage
import time
import ./held_card
import ./review
import ./saving

var opened_on = today()

// Each tab has its own day, so that a reload after midnight doesn't take away a half-played game.
live kept_day = storage.slot("day", @opened_on, area: :tab, shows_notice: false)
pub live day = @kept_day.value

// Whether the day's game would have given way, but for a look back or a practice.
var is_new_day_waiting = false

fn today() -> time.Date { locale.local_date(Clock.now()) else time.date(Clock.now()) }

// Brings the new day's game, unless the player is in the middle of the old one. Nothing happens at
// midnight itself. This waits for the player to press a game's tab, or for one of the tasks below.
pub fn catch_up() {
  is_due = saving.mode == :daily and not saving.is_under_way and @day != today()
  @is_new_day_waiting = is_due and review.is_open
  if is_due and not @is_new_day_waiting {
    @kept_day.set(today())
    held_card.put_back()
  }
}

task catch_up_when_the_player_comes_back {
  // A slot doesn't save its default.
  @kept_day.set(@day)
  loop {
    catch_up()
    await Window.wait_for(["focus", "visibilitychange"])
  }
}

task catch_up_after_a_review {
  run while @is_new_day_waiting and not review.is_open

  catch_up()
}
