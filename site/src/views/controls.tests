import test_tabs { css, open_tab }
import ../helpers { first_line, hand, pick, play_cards, second_line, text_of }

with test_tabs

test "stepping out at the end of a line scores the pot, and the next turn has new cards" {
  tab = open_tab("/")
  play_cards(tab, first_line)
  expect text_of(tab, ".advice")
    == "Line done! Step out with 10, or pick a card and go 4 more beats for 36."
  play_cards(tab, second_line)
  expect text_of(tab, ".advice")
    == "Line done! Step out with 36, or pick a card and go 4 more beats for 78."
  tab.click("Step out with 36")
  expect tab.is_visible("You scored 36!")
  tab.click("Next turn")
  expect hand(tab) == ["2", "4", "5", "10", "13"] and tab.count(css(".leftover")) == 0
}

test "a card that's level with a rope gets a warning, and trips if it's played" {
  tab = open_tab("/")
  play_cards(tab, first_line)
  pick(tab, "2")
  expect text_of(tab, ".advice") == "2 isn't between 2 and 17. Play it and you'll trip!"
  tab.click(css(".give.left"))
  expect text_of(tab, ".result h2") == "Tripped!"
  expect text_of(tab, ".result p") == "2 isn't between 2 and 17. There goes your pot of 10."
}

test "when nothing fits in the middle of a line, there's no way out but to trip" {
  tab = open_tab("/")
  play_cards(tab, "<4")
  expect text_of(tab, ".advice") == "Uh-oh. Nothing in your hand is between 9 and 12."
  tab.click("Take the tumble")
  expect tab.is_visible("Tripped!")
}

test "a card can be put back, and a double click plays only one" {
  tab = open_tab("/")
  pick(tab, "4")
  pick(tab, "4")
  expect tab.is_disabled(css(".give.right"))
  pick(tab, "4")
  tab.double_click(css(".give.right"))
  expect tab.is_visible("Step out in 3 beats")
}
