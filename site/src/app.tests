// The page as a whole.
import test_tabs { css, open_tab }
import ./helpers { hand, opening_hand, text_of }

with test_tabs

test "the first screen shows three cards of each queue, and which of the hand's cards fit" {
  tab = open_tab("/")
  expect text_of(tab, ".queue.left li") == "2 | 12 | 6 | Face down | Face down"
  expect text_of(tab, ".queue.right li") == "9 | 20 | 18 | Face down | Face down"
  expect hand(tab) == opening_hand
  expect text_of(tab, ".hand .fits") == "4"
  expect text_of(tab, ".advice") == "Pick a card between 2 and 9."
  expect text_of(tab, ".give small") == "next ropes: 12 & 9 | next ropes: 2 & 20"
  expect tab.is_disabled(css(".give.left")) and tab.is_disabled("Step out in 4 beats")
}

test "clicking about at random never breaks the page" {
  set_time_limit(120s)
  tab = open_tab("/")
  tab.run_random_steps(120)
}
