import test_tabs { css, open_tab }
import ../helpers { first_line, hand, hand_after_one_jump, play_cards, text_of }

with test_tabs

test "a jump moves up the chosen queue alone, and draws a card" {
  tab = open_tab("/")
  play_cards(tab, "4>")
  expect text_of(tab, ".queue.left b") == "2 | 12 | 6"
  expect text_of(tab, ".queue.right b") == "20 | 18 | 6"
  expect tab.count(css(".leftover")) == 1 and tab.count(css(".right .place-4.leftover")) == 1
  expect hand(tab) == hand_after_one_jump
}

test "leftovers come round in the order that they were played" {
  tab = open_tab("/")
  play_cards(tab, "{first_line} 15>")
  expect text_of(tab, ".queue.right .leftover b") == "4 | 12 | 17"
  expect text_of(tab, ".advice") == "Pick a card between 2 and 4."
}

test "the counter follows the cards, and says whether it covers the line" {
  tab = open_tab("/")
  expect text_of(tab, ".counter p") == "4 safe beats | enough for this line"
  play_cards(tab, first_line)
  expect text_of(tab, ".counter p") == "3 safe beats | the next line needs 4"
  play_cards(tab, "15>")
  expect text_of(tab, ".counter p") == "1 safe beat | this line needs 3"
  expect tab.count(css(".counter.short")) == 1
  expect tab.count(css(".pips .safe")) == 1 and tab.count(css(".pips .needed")) == 3
  play_cards(tab, "3>")
  expect text_of(tab, ".counter p") == "2 safe beats | enough for this line"
  expect tab.count(css(".counter.short")) == 0
}
