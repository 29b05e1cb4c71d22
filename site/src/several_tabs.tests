// Tabs that share one browser's games.
import test_tabs { css, open_tab, wait }
import ./helpers {
  Played, hand, hand_after_one_jump, open_free_game, open_quietly, opening_hand, par_line, pick,
  picked_up, play_cards, play_until, practise_first_turn, shown_number, spare_seed, text_of,
  trip_three_times, try_from,
}
import ./rules/fixtures { first_of_march }
import ./rules/game_number { seed_of }

with test_tabs

test "a new visit starts with the day's game, whatever another tab is playing" {
  free = open_free_game(2)
  expect hand(open_tab("/")) == opening_hand
  expect hand(free) == ["8", "9", "10", "16", "17"]
}

test "two tabs take turns at one game, and neither plays a card that has changed" {
  first = open_tab("/")
  second = open_tab("/")
  pick(second, "4")
  play_cards(first, "4>")
  wait(100ms)
  expect second.is_disabled(css(".give.right"))
  play_cards(second, "12>")
  wait(100ms)
  expect hand(first) == ["2", "2", "5", "13", "17"]
}

test "a yes gives up only the game that was asked about" {
  asking = open_free_game(2)
  play_cards(asking, "8>")
  asking.click("New game")

  other = open_tab("/")
  for button in ["Free play", "New game", "Deal again", "Hint (3)"] { other.click(button) }
  begun = hand(other)
  asking.click("Deal again")
  expect hand(asking) == begun and asking.is_visible("Hint (2)")
}

test "another tab can play on or deal again, without interrupting a look back or a practice" {
  tab = open_free_game(first_of_march)
  play_cards(tab, "<17")
  other = open_tab("/")
  other.click("Free play")
  tab.click("Look back")
  other.click("Next turn")
  wait(100ms)
  expect tab.is_visible("Beat 1 lost a safe line.")

  tab.click("Close")
  practise_first_turn(tab)
  play_cards(other, "10>")
  wait(100ms)
  expect text_of(tab, ".scorecard dd") == "0 tripped | 1 in the pot | – | 0"
  expect picked_up(tab) == "12"

  tab.click("Look back at turn 1")
  for button in ["New game", "Deal again"] { other.click(button) }
  wait(100ms)
  expect par_line(tab).ends_with(" 78.")
  try_from(tab, 1)
  expect hand(tab) == opening_hand and text_of(tab, ".sheet h2") == "Henry's Hen"
  tab.click("Back to the game")
  expect hand(tab) == hand(other) and hand(tab) != opening_hand
}

test "opening free play in a second tab undoes nothing that the first has done" {
  (first, second) = (open_tab("/"), open_tab("/"))
  for button in ["Sound", "Hint (3)", "Free play"] { first.click(button) }
  play_cards(first, "{first.texts(css(".hand .fits b"))[0]}>")
  second.click("Free play")
  expect shown_number(second) == shown_number(first) and text_of(second, ".pot") == "1"
  second.click("Today's game")
  expect second.is_visible("Hint (2)")
}

// A tab that's frozen doesn't hear what another one saves.
test "a tab that's behind can't undo a trip, or lose what another has earned" {
  tab = open_quietly()
  elsewhere = """
    \{"free": \{"seed": {spare_seed}}, "best": 50, "learned": [["goat", 2]],
     "dailies": [\{"seed": {first_of_march}, "steps": [\{"jump": \{"slot": 1, "side": "left"}}]}]}
    """
  tab.store(:local, "progress", elsewhere, is_heard: false)
  play_cards(tab, "4>")
  expect tab.is_visible("Tripped!") and text_of(tab, ".total dd") == "0 best 50"
  tab.click("Rhyme book")
  expect tab.count(css(".book .line")) == 2
}

test "a tab that's behind can deal a free game without losing a newer best score" {
  tab = open_free_game(2)
  tab.store(:local, "progress", `{"free": {"seed": 2}, "best": 50}`, is_heard: false)
  tab.click("New game")
  tab.reload()
  expect text_of(tab, ".total dd") == "0 best 50"
}

test "a tab that's behind doesn't deal over a free game that another has begun" {
  tab = open_free_game(spare_seed)
  trip_three_times(tab)
  elsewhere = """
    \{"free": \{"seed": {first_of_march}, "steps": [\{"jump": \{"slot": 0, "side": "right"}}]}}
    """
  tab.store(:local, "progress", elsewhere, is_heard: false)
  tab.click("Play again")
  expect hand(tab) == hand_after_one_jump
}

test "a tab that's behind opens the free game that another has saved, and leaves it as it is" {
  tab = open_tab("/")
  elsewhere =
    `{"free": {"seed": 2000482913, "steps": ["hint"]}, "best": 50, "learned": [["goat", 2]]}`
  tab.store(:local, "progress", elsewhere, is_heard: false)
  tab.click("Free play")
  expect shown_number(tab) == 482_913 and tab.stored(:local, "progress") == elsewhere
}

// It tabs to the buttons and doesn't name them, so that it tries any that's added later.
test "no button of a tab that's behind changes the free game that another is playing" {
  set_time_limit(120s)
  tab = open_free_game(spare_seed)
  played = each(Played.all)
  play_until(tab, played)
  if each(false, true) {
    tab.click("Today's game")
    play_until(tab, played)
  }

  here = tab.stored(:local, "progress")
  elsewhere = `{"seed":2,"steps":["hint"]}`
  for position in 0..tab.count(css("button:enabled")) {
    tab.store(:local, "progress", here)
    tab.store(:local, "sound", "false")
    tab.reload()
    tab.focus(css("[role=tab][aria-selected=true]"))
    for _ in 0..position { tab.press("tab") }

    tab.store(:local, "progress", "\{\"free\":{elsewhere}}", is_heard: false)
    tab.press("enter")
    if tab.is_visible("Deal again") { tab.click("Deal again") }
    expect (tab.stored(:local, "progress") else "").contains(elsewhere)
  }
}
