import test_tabs { BrowserTab, css, open_tab }
import ./helpers { hand, hand_after_one_jump, open_free_game, opening_hand, picked_up, text_of }

with test_tabs

fn press_all(tab: BrowserTab, keys: Str) {
  for key in keys.words() { tab.press(key) }
}

test "a turn can be played by keyboard alone" {
  tab = open_tab("/")

  // It's too soon to step out, and there's no card to give.
  press_all(tab, "s left")
  press_all(tab, "2 right 3 right 5 right 4 right")
  expect hand(tab) == ["2", "2", "3", "13", "15"]
  press_all(tab, "h s")
  expect tab.is_visible("You scored 10!")
  press_all(tab, "1 left s enter")
  expect text_of(tab, ".scorecard dd") == "10 scored | 0 in the pot | – | 10"
  expect tab.is_enabled("Hint (2)")
}

test "an arrow key plays the card even if a tab was the last thing clicked" {
  tab = open_tab("/")
  tab.click("Today's game")
  press_all(tab, "2 right")
  expect hand(tab) == hand_after_one_jump
}

test "keys don't play the game while the rules are open" {
  tab = open_tab("/")
  tab.click("How to play")
  press_all(tab, "2 right escape")
  expect tab.count(css("dialog")) == 0 and hand(tab) == opening_hand
}

// This hand is 8, 9, 10, 16 and 17, Dot has 7, 17, 18 and 4, and Moe has 10, 19 and 14.
test "each number picks the card in that position, and the left arrow gives it to Dot" {
  tab = open_free_game(2)
  for position, card in ["8", "9", "10", "16", "17"] {
    tab.press("{position + 1}")
    expect picked_up(tab) == card
  }

  press_all(tab, "2 left")
  expect text_of(tab, ".queue b") == "17 | 18 | 4 | 10 | 19 | 14"
}

test "a key that's held down acts once" {
  tab = open_free_game(2)
  tab.key_down("2")
  tab.key_repeat("2")
  tab.key_up("2")
  expect picked_up(tab) == "9"
}

test "keys don't play the game while the book is open, or a question is waiting" {
  tab = open_free_game(2)
  press_all(tab, "2 left")
  held = hand(tab)
  for button in ["Rhyme book", "New game"] {
    tab.click(button)
    expect tab.count(css("dialog")) == 1
    press_all(tab, "h 1 right escape")
    expect hand(tab) == held and tab.is_visible("Hint (3)")
  }
}
