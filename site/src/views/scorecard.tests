import test_tabs { css, open_tab }
import ../helpers { first_line, play_cards, play_whole_game, text_of }

with test_tabs

test "the pot grows with each jump, and isn't in the total until it's scored" {
  tab = open_tab("/")
  expect text_of(tab, ".scorecard dd") == "0 in the pot | – | – | 0"
  play_cards(tab, "{first_line} 15>")
  expect text_of(tab, ".scorecard dd") == "15 in the pot | – | – | 0"
}

test "a trip loses its own turn's pot, and no other" {
  tab = open_tab("/")
  play_whole_game(tab)
  expect text_of(tab, ".scorecard dd") == "36 scored | 0 tripped | 10 scored | 46 best 46"
  expect text_of(tab, ".result h2") == "Final score: 46"
  expect tab.count(css("button", text: "Next turn")) == 0
}

test "a game that isn't finished sets no best score" {
  tab = open_tab("/")
  play_cards(tab, first_line)
  tab.click("Step out with 10")
  expect text_of(tab, ".scorecard dd") == "10 scored | – | – | 10"
}
