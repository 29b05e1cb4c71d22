// Game numbers, from the button to the final screen.
import test_tabs { BrowserTab, css, open_tab, wait }
import ../helpers {
  deal_number, follow_hint, hand, not_counted, open_free_game, open_new, opening_hand, picked_up,
  play_cards, play_safe, play_safe_turn, play_whole_game, shown_number, text_of, try_from,
}
import ../rules/fixtures { first_of_march }
import ../rules/game_number { seed_of }

with test_tabs

const refusal = "Type a number from 1 to 999999."

// The first hand of game 482913.
const first_hand: List<Text> = ["3", "4", "5", "14", "16"]

fn on_the_table(tab: BrowserTab) -> Text { text_of(tab, ".queue li, .hand b, .sheet h2, .actions") }

test "a friend who types my number a day later gets the same cards and rhymes" {
  mine = open_new()
  if each(false, true) { mine.click("New game") }
  wait(24h)
  friends = open_new(browser: "friend")
  expect shown_number(friends) != shown_number(mine)
  deal_number(friends, "{shown_number(mine)}")
  expect friends.is_enabled("Hint (3)")
  for turn in 1..=3 {
    expect on_the_table(friends) == on_the_table(mine)
    for tab in [mine, friends] { tab.press("h") }
    for _ in 0..4 {
      for tab in [mine, friends] { follow_hint(tab) }
      expect on_the_table(friends) == on_the_table(mine)
    }

    for tab in [mine, friends] {
      tab.click("Step out with 10")
      if turn < 3 { tab.click("Next turn") }
    }
  }

  expect text_of(mine, ".total dd") == "30 best 30" and text_of(friends, ".total dd") == "30"
}

test "a picked game is saved and fills the book but sets no best, and the next game counts" {
  tab = open_new()
  deal_number(tab, "482913")
  for turn in 1..=3 {
    play_safe_turn(tab)
    if turn == 1 { tab.reload() }
    if turn < 3 { tab.click("Next turn") }
  }

  expect tab.is_visible("Final score: 30") and text_of(tab, ".total dd") == "30"
  expect text_of(tab, ".rank") == "You're finding your feet. {not_counted}"
  tab.click("Rhyme book")
  expect tab.count(css(".book .line")) == 3
  expect text_of(tab, ".book article:has(.line) h3") == "Granny's Goat | Uncle Otto | Dragon Toast"
  tab.click("Close")
  tab.click("Copy result")
  expect tab.copied() == """
    Between Two Ropes, game 482913
    🟩⬜⬜⬜ 10
    🟩⬜⬜⬜ 10
    🟩⬜⬜⬜ 10
    Total: 30
    """

  tab.click(each("Play again", "New game"))
  expect shown_number(tab) != 482_913
  play_safe(tab)
  expect text_of(tab, ".total dd") == "30 best 30"
  expect text_of(tab, ".rank") == "You're finding your feet. That's your best so far."
}

test "picking the number that I have starts it again, after a yes" {
  tab = open_new()
  deal_number(tab, "482913")
  expect hand(tab) == first_hand
  tab.click("Hint (3)")
  follow_hint(tab)
  deal_number(tab, "482913")
  expect tab.is_visible("Give up this game?")
  tab.click("Keep playing")
  expect text_of(tab, ".pot") == "1" and tab.is_visible("Hint (2)")
  deal_number(tab, "482913")
  tab.click("Deal again")
  expect hand(tab) == first_hand and text_of(tab, ".pot") == "0" and tab.is_enabled("Hint (3)")
  expect text_of(tab, ".queue b") == "2 | 5 | 4 | 16 | 18 | 15" and tab.count(css(".leftover")) == 0
}

test "a game that I was dealt stops counting if I pick its number, but not if I keep playing" {
  tab = open_free_game(seed_of(482_913))
  tab.click("Hint (3)")
  deal_number(tab, "482913")
  is_given_up = each(false, true)
  tab.click(if is_given_up { "Deal again" } else { "Keep playing" })
  play_safe(tab)
  expect text_of(tab, ".total dd") == if is_given_up { "30" } else { "30 best 30" }
}

test "Enter deals too, and zeros and spaces are ignored" {
  tab = open_new()
  deal_number(tab, " 0600123 ")
  expect shown_number(tab) == 600_123
  tab.press_in("Game 600123", "enter")
  expect tab.is_focused("Game number") and tab.value("Game number") == ""
  tab.type("Game number", "999999")
  tab.press("enter")
  expect tab.count(css("dialog")) == 0 and tab.is_focused("Game 999999")
  expect hand(tab) == ["5", "9", "11", "11", "16"]
}

test "what isn't a number is refused, and neither that nor closing the box changes the game" {
  tab = open_free_game(seed_of(482_913))
  play_cards(tab, "3>")
  (screen, saved) = (tab.screen(), tab.stored(:local, "progress"))
  for typed in ["", "0", "1000000", "-3", "1.5", "48 29", "hen"] {
    deal_number(tab, typed)
    expect tab.is_visible(refusal) and tab.is_focused("Game number")
    tab.type("Game number", "7")
    expect not tab.is_visible(refusal)
    if typed == "hen" { tab.press("escape") } else { tab.click("Cancel") }
    expect tab.screen() == screen and tab.stored(:local, "progress") == saved
  }
}

test "the game's keys do nothing while the box is open, wherever its focus is" {
  set_time_limit(120s)
  tab = open_free_game(seed_of(482_913))
  play_cards(tab, "3> 4> 5> 14>")
  tab.press("2")
  expect ["Step out with 10", "Hint (3)"].all(button => tab.is_enabled(button))
  expect tab.is_enabled(css(".give.right"))
  (screen, held) = (tab.screen(), picked_up(tab))
  tab.click("Game 482913")
  match each("field", "button", "padding") {
    "button" => tab.focus("Cancel")
    "padding" => {
      tab.point_at(css("dialog"), 10.0, 60.0)
      tab.pointer_down()
      tab.pointer_up()
      expect not tab.is_focused("Game number")
    }
    else => {}
  }

  for key in ["1", "right", "s", "h"] { tab.press(key) }
  tab.click("Cancel")
  expect tab.screen() == screen and picked_up(tab) == held
}

test "today's game has no number, and typing the day's own doesn't deal its cards" {
  tab = open_new()
  deal_number(tab, "{first_of_march}")
  expect hand(tab) != opening_hand
  tab.click("Today's game")
  expect hand(tab) == opening_hand and tab.count(css(".pick")) == 0
  play_whole_game(tab)
  expect text_of(tab, ".total dd") == "46 best 46"
  tab.click("Copy result")
  expect (tab.copied() else "").starts_with("Between Two Ropes, 2027-03-01\n")
}

test "a picked game can be looked back over and practised, and the button is off meanwhile" {
  tab = open_new()
  deal_number(tab, "482913")
  play_safe_turn(tab)
  tab.click("Look back")
  try_from(tab, 1)
  expect hand(tab) == first_hand and tab.is_disabled("Game 482913")
  tab.click("Back to the game")
  expect tab.is_enabled("Game 482913")
}

test "a game that one tab picked doesn't count when another finishes it" {
  other = open_free_game(seed_of(482_913))
  picking = open_tab("/")
  picking.click("Free play")
  deal_number(picking, "482913")
  wait(100ms)
  play_safe(other)
  expect text_of(other, ".total dd") == "30" and other.has_text(css(".rank"), not_counted)
}

test "a game that another tab begins while the box is open is only given up after a yes" {
  tab = open_free_game(seed_of(482_913))
  tab.click("Game 482913")
  tab.type("Game number", "7")
  other = open_tab("/")
  for button in ["Free play", "Hint (3)"] { other.click(button) }
  wait(100ms)
  tab.click("Deal")
  expect tab.is_visible("Give up this game?")

  // The yes is for the game as it was when the question was asked.
  follow_hint(other)
  tab.click("Deal again")
  expect shown_number(tab) == 482_913 and text_of(tab, ".pot") == "1"
}

test "a tab that's behind doesn't pick over a free game that another has begun" {
  tab = open_free_game(seed_of(7))
  tab.store(:local, "progress", `{"free": {"seed": 2, "steps": ["hint"]}}`, is_heard: false)
  deal_number(tab, "482913")
  expect hand(tab) == ["8", "9", "10", "16", "17"] and tab.is_visible("Hint (2)")
}
