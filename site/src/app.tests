// The page as a whole.
import test_tabs { css, open_tab, wait }
import ./helpers { deal_number, hand, open_new, opening_hand, play_cards, text_of }

with test_tabs

test "the first screen shows three cards of each queue, and which of the hand's cards fit" {
  tab = open_tab("/")
  expect text_of(tab, ".queue.left li") == "2 | 12 | 6 | Face down | Face down"
  expect text_of(tab, ".queue.right li") == "9 | 20 | 18 | Face down | Face down"
  expect hand(tab) == opening_hand
  expect text_of(tab, ".hand .fits") == "4"
  expect text_of(tab, ".advice") == "Pick a card between 2 and 9."
  expect text_of(tab, ".give small") == "next ropes: 12 & 9 | next ropes: 2 & 20"
  expect tab.is_disabled(css(".give.left")) and tab.is_disabled("Step out in 4 beats")
}

test "clicking about at random never breaks the page" {
  set_time_limit(120s)
  tab = open_tab("/")
  tab.run_random_steps(120)
}

test "the first turn in README.md goes as it's shown, on any day" {
  wait(24h * each(0, 1, 400))
  tab = open_new()
  deal_number(tab, "482913")
  expect hand(tab) == ["3", "4", "5", "14", "16"] and text_of(tab, ".count") == "5 safe beats"
  expect text_of(tab, ".place-0 b") == "2 | 16"
  expect text_of(tab, ".advice") == "Pick a card between 2 and 16."
  play_cards(tab, "3>")
  expect text_of(tab, ".place-0 b") == "2 | 18" and hand(tab) == ["4", "5", "10", "14", "16"]
  play_cards(tab, "16> 7> 5>")
  expect text_of(tab, ".advice")
    == "Line done! Step out with 10, or pick a card and go 4 more beats for 36."
  tab.click("Step out with 10")
  expect tab.is_visible("You scored 10!") and tab.is_enabled("Next turn")
}
