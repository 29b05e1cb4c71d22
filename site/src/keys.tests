import test_tabs { BrowserTab, css, open_tab }
import ./helpers { hand, text_of }

with test_tabs

fn press_all(tab: BrowserTab, keys: Str) {
  for key in keys.words() { tab.press(key) }
}

test "a turn can be played by keyboard alone" {
  tab = open_tab("/")

  // It's too soon to step out, and there's no card to give.
  press_all(tab, "s left")
  press_all(tab, "2 right 3 right 5 right 4 right")
  expect hand(tab) == ["2", "2", "3", "13", "15"]
  press_all(tab, "h s")
  expect tab.is_visible("You scored 10!")
  press_all(tab, "1 left s enter")
  expect text_of(tab, ".scorecard dd") == "10 scored | 0 in the pot | – | 10"
  expect tab.is_enabled("Hint (2)")
}

test "an arrow key plays the card even if a tab was the last thing clicked" {
  tab = open_tab("/")
  tab.click("Today's game")
  press_all(tab, "2 right")
  expect hand(tab) == ["2", "5", "12", "13", "17"]
}

test "keys don't play the game while the rules are open" {
  tab = open_tab("/")
  tab.click("How to play")
  press_all(tab, "2 right escape")
  expect tab.count(css("dialog")) == 0 and hand(tab) == ["2", "4", "12", "13", "17"]
}
