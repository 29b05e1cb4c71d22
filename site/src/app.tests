import test_tabs { css, open_tab, wait }
import ./helpers { first_line, hand, pick, play_cards, second_line, text_of }

with test_tabs

test "the first screen shows three cards of each queue, and which of the hand's cards fit" {
  tab = open_tab("/")
  expect text_of(tab, ".queue.left li") == "2 | 12 | 6 | Face down | Face down"
  expect text_of(tab, ".queue.right li") == "9 | 20 | 18 | Face down | Face down"
  expect hand(tab) == ["2", "4", "12", "13", "17"]
  expect text_of(tab, ".hand .fits") == "4"
  expect text_of(tab, ".advice") == "Pick a card between 2 and 9."
  expect text_of(tab, ".give small") == "next ropes: 12 & 9 | next ropes: 2 & 20"
  expect tab.is_disabled(css(".give.left")) and tab.is_disabled("Step out in 4 beats")
}

test "a jump moves up the chosen queue alone, and draws a card" {
  tab = open_tab("/")
  play_cards(tab, "4>")
  expect text_of(tab, ".queue.left b") == "2 | 12 | 6"
  expect text_of(tab, ".queue.right b") == "20 | 18 | 6"
  expect tab.count(css(".leftover")) == 1 and tab.count(css(".right .place-4.leftover")) == 1
  expect hand(tab) == ["2", "5", "12", "13", "17"]
}

test "leftovers come round in the order that they were played" {
  tab = open_tab("/")
  play_cards(tab, "{first_line} 15>")
  expect text_of(tab, ".queue.right .leftover b") == "4 | 12 | 17"
  expect text_of(tab, ".advice") == "Pick a card between 2 and 4."
}

test "the counter follows the cards, and says whether it covers the line" {
  tab = open_tab("/")
  expect text_of(tab, ".counter p") == "4 safe beats | enough for this line"
  play_cards(tab, first_line)
  expect text_of(tab, ".counter p") == "3 safe beats | the next line needs 4"
  play_cards(tab, "15>")
  expect text_of(tab, ".counter p") == "1 safe beat | this line needs 3"
  expect tab.count(css(".counter.short")) == 1
  expect tab.count(css(".pips .safe")) == 1 and tab.count(css(".pips .needed")) == 3
  play_cards(tab, "3>")
  expect text_of(tab, ".counter p") == "2 safe beats | enough for this line"
  expect tab.count(css(".counter.short")) == 0
}

test "stepping out at the end of a line scores the pot, and the next turn has new cards" {
  tab = open_tab("/")
  play_cards(tab, first_line)
  expect text_of(tab, ".advice")
    == "Line done! Step out with 10, or pick a card and go 4 more beats for 36."
  play_cards(tab, second_line)
  tab.click("Step out with 36")
  expect tab.is_visible("You scored 36!")
  tab.click("Next turn")
  expect hand(tab) == ["2", "4", "5", "10", "13"] and tab.count(css(".leftover")) == 0
}

test "a card that's level with a rope gets a warning, and trips if it's played" {
  tab = open_tab("/")
  play_cards(tab, first_line)
  pick(tab, "2")
  expect text_of(tab, ".advice") == "2 isn't between 2 and 17. Play it and you'll trip!"
  tab.click(css(".give.left"))
  expect text_of(tab, ".result h2") == "Tripped!"
  expect text_of(tab, ".result p") == "2 isn't between 2 and 17. There goes your pot of 10."
}

test "when nothing fits in the middle of a line, there's no way out but to trip" {
  tab = open_tab("/")
  play_cards(tab, "<4")
  expect text_of(tab, ".advice") == "Uh-oh. Nothing in your hand is between 9 and 12."
  tab.click("Take the tumble")
  expect tab.is_visible("Tripped!")
}

test "a card can be put back, and a double click plays only one" {
  tab = open_tab("/")
  pick(tab, "4")
  pick(tab, "4")
  expect tab.is_disabled(css(".give.right"))
  pick(tab, "4")
  tab.double_click(css(".give.right"))
  expect tab.is_visible("Step out in 3 beats")
}

test "nothing spills off the side of a phone or a tablet" {
  tab = open_tab("/")
  tab.click("Free play")
  tab.click("Hint (3)")
  for width in [340, 390, 600, 768, 1024] {
    tab.resize(width, 800)
    wait(1s)
    expect not tab.overflows_horizontally(css("html"))
    for box in tab.bounding_boxes(css(".queued, .ground button")) {
      expect box.x >= 8.0 and box.x + box.width <= F64(width) - 8.0
    }
  }
}

test "clicking about at random never breaks the page" {
  set_time_limit(120s)
  tab = open_tab("/")
  tab.run_random_steps(120)
}
