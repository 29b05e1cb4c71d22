// What a screen reader is told when a turn ends.
import test_tabs { BrowserTab, css }
import ../helpers { first_line, open_saved, play_cards, text_of, trip_three_times, try_from }

with test_tabs

fn open_quietly() -> BrowserTab { open_saved(`{"free": {"seed": 1}}`) }

// The advice is a live region too, but it goes when the turn ends.
const live_regions = ":is([role=status], [role=alert], [aria-live]):not(.advice)"

fn announced(tab: BrowserTab) -> List<Text> {
  tab.texts(css(live_regions)).filter(text => not text.is_empty())
}

test "a trip is announced, and the focus goes to Next turn" {
  tab = open_quietly()
  play_cards(tab, "<17")
  expect announced(tab) == ["Tripped! 17 isn't between 2 and 9."] and tab.is_focused("Next turn")
}

test "so is stepping out, in a game and in a practice" {
  tab = open_quietly()
  play_cards(tab, first_line)
  tab.click("Step out with 10")
  expect announced(tab) == ["You scored 10! You stepped out after 4 beats."]
  tab.click("Look back")
  try_from(tab, 1)
  play_cards(tab, first_line)
  tab.click("Step out with 10")
  expect announced(tab) == ["In practice you'd have scored 10. You stepped out after 4 beats."]
  expect tab.is_focused("Try again")
}

test "the game's last screen adds the final score, but a practice after it doesn't" {
  tab = open_quietly()
  trip_three_times(tab)
  expect announced(tab) == ["Tripped! 3 isn't between 7 and 15. Final score: 0"]
  tab.click("Look back at turn 1")
  try_from(tab, 1)
  play_cards(tab, "<17")
  expect announced(tab) == ["Tripped! 17 isn't between 2 and 9."]
}
