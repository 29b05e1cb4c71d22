import test_tabs { css, open_tab }
import ./helpers { hand, hand_after_one_jump, open_quietly, pick, picked_up, play_cards }

with test_tabs

test "today's game and free play don't disturb each other, and a held card stays behind" {
  tab = open_tab("/")
  play_cards(tab, "4>")
  pick(tab, "12")
  tab.click("Free play")
  expect tab.is_visible("Step out in 4 beats") and tab.is_disabled(css(".give.left"))
  tab.click("New game")
  tab.click("Today's game")
  expect hand(tab) == hand_after_one_jump
}

test "pressing the tab of the game that's showing leaves a card picked up" {
  tab = open_quietly()
  pick(tab, "4")
  tab.click("Today's game")
  expect picked_up(tab) == "4"
}
