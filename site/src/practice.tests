// A practice, from "Try from here" to each way of leaving it.
import random
import test_tabs { BrowserTab, css }
import ./helpers {
  first_line, go_to_second_of_march, hand, open_free_game, open_quietly, par_line, pick, play_cards,
  play_whole_game, second_line, shown_moves, text_of, try_from,
}
import ./rules/fixtures { first_of_march }

with test_tabs

fn ropes(tab: BrowserTab) -> Text { text_of(tab, ".place-0 b") }
fn is_practising(tab: BrowserTab) -> Bool { tab.is_visible("Practice: scores nothing") }

fn book_lines(tab: BrowserTab) -> List<Text> {
  tab.click("Rhyme book")
  lines = tab.texts(css(".book .line"))
  tab.click("Close")
  lines
}

test "a practice can put a slip right, and scores nothing" {
  tab = open_quietly()
  play_cards(tab, "<17")
  tab.click("Next turn")
  play_cards(tab, "10> 2> 4>")
  tab.click("Take the tumble")
  tab.click("Look back")
  try_from(tab, 2)
  expect ropes(tab) == "1 | 18" and hand(tab) == ["2", "4", "5", "13", "19"]
  play_cards(tab, "13> 4> 2> <5 6> 8> <10")
  tab.click("Step out with 36")
  expect text_of(tab, ".result h2") == "In practice you'd have scored 36."
  expect text_of(tab, ".result button") == "Try again" and is_practising(tab)
  expect text_of(tab, ".scorecard dd") == "0 tripped | 0 tripped | – | 0" and book_lines(tab) == []

  tab.click("Try again")
  expect ropes(tab) == "1 | 18" and hand(tab) == ["2", "4", "5", "13", "19"]
  play_cards(tab, "19>")
  expect text_of(tab, ".result :is(h2, p, button)")
    == "Tripped! | 19 isn't between 1 and 18. There goes your pot of 1. | Try again"
}

// Scores 36, begins the second turn, and then goes back to the moment of stepping out.
fn practise_during_second_turn(tab: BrowserTab) {
  play_cards(tab, "{first_line} {second_line}")
  tab.click("Step out with 36")
  tab.click("Next turn")
  play_cards(tab, "10>")
  tab.click("Look back at turn 1")
  try_from(tab, 9)
}

test "a practice during a later turn leaves that turn, its hints and the book as they were" {
  tab = open_quietly()
  practise_during_second_turn(tab)
  expect text_of(tab, ".sheet h2") == "Henry's Hen"
  tab.click("Hint (free)")
  expect text_of(tab, ".advice").starts_with("Hint: 14 to Dot, then 14. That's only 2 of")
  play_cards(tab, "14> 6>")
  expect text_of(tab, ".chant") == "said, “That's"
  if each(false, true) {
    tab.reload()
  } else {
    play_cards(tab, "14> 8>")
    tab.click("Hint (free)")
    tab.click("Step out with 78")
    expect text_of(tab, ".result h2") == "In practice you'd have scored 78."
    expect text_of(tab, ".scorecard .current") == "Turn 2 1 in the pot"
    tab.click("Back to the game")
  }

  expect not is_practising(tab) and tab.is_enabled("Hint (3)")
  expect text_of(tab, ".scorecard dd") == "36 scored | 1 in the pot | – | 36"
  expect hand(tab) == ["2", "4", "5", "13", "19"]
  expect book_lines(tab) == ["Henry's hen laid something square,", "Gave him quite a nasty stare."]
}

test "the moves of Show me how score 136 in practice, with a free hint for each line" {
  tab = open_quietly()
  go_to_second_of_march(tab)
  play_cards(tab, "<7 <3 7> 10>")
  tab.click("Step out with 10")
  tab.click("Look back")
  expect par_line(tab).ends_with(" 136.")
  moves = shown_moves(tab).words().list()
  expect moves.size == 16
  try_from(tab, 1)
  for beat, move in moves {
    if beat % 4 == 0 {
      tab.click("Hint (free)")
      expect text_of(tab, ".advice").starts_with("Hint: ")
    }

    play_cards(tab, move)
  }

  tab.click("Step out with 136")
  expect text_of(tab, ".result h2") == "In practice you'd have scored 136."
}

test "each way out ends a practice, in either game, and leaves no card picked up" {
  mode = each("Today's game", "Free play")
  way_out = each("Back to the game", "Today's game", "Free play", "arrow")
  tab = open_free_game(first_of_march)
  for game in ["Free play", "Today's game", mode] {
    tab.click(game)
    if not tab.is_visible("Look back at turn 1") {
      play_cards(tab, "<17")
      tab.click("Next turn")
    }
  }

  pick(tab, "5")
  tab.click("Look back at turn 1")
  try_from(tab, 1)
  expect is_practising(tab) and tab.is_disabled(css(".give.left"))
  pick(tab, "4")
  if way_out == "arrow" { tab.press_in(mode, "right") } else { tab.click(way_out) }
  expect not is_practising(tab) and tab.is_disabled(css(".give.left"))
  expect hand(tab) == ["2", "4", "5", "10", "13"]
}

test "the scorecard opens the real turn's look back in the middle of a practice" {
  tab = open_quietly()
  practise_during_second_turn(tab)
  play_cards(tab, "14>")
  before = tab.screen()
  tab.click("Look back at turn 1")
  expect tab.count(css(".beats tbody tr")) == 9
  tab.click("Close")
  expect tab.screen() == before

  tab.click("Look back at turn 1")
  try_from(tab, 1)
  expect ropes(tab) == "2 | 9"
}

test "a look back and a practice work by keyboard alone" {
  tab = open_quietly()
  for key in "5 left tab enter".words() { tab.press(key) }
  _ = par_line(tab)
  for key in "tab tab enter".words() { tab.press(key) }
  expect tab.is_visible("Then step out.")

  // The table is a stop of its own, before its first button.
  for key in "tab tab enter h 2 right 3 right 5 right 4 right s".words() { tab.press(key) }
  expect text_of(tab, ".result h2") == "In practice you'd have scored 10."
  for key in "enter 2 right".words() { tab.press(key) }
  expect ropes(tab) == "2 | 20"
  tab.press_in("Back to the game", "enter")
  expect tab.is_focused("Next turn")
}

test "a look back and a practice work by touch alone" {
  set_time_limit(120s)
  tab = open_quietly()
  tab.resize(390, 800)
  play_cards(tab, "<17")
  for target in ["Look back at turn 1", "Try from here"] { tab.tap(target) }
  tab.finger_down("4, fits", 30.0, 40.0)
  tab.finger_move("4, fits", 130.0, 40.0)
  tab.finger_up()
  expect ropes(tab) == "2 | 20"
  tab.tap("Back to the game")
  expect tab.is_visible("Tripped!")
}

// It finds the buttons and doesn't name them, so that it tries any that's added later.
test "no button of a look back or a practice changes what's saved, or the copied result" {
  set_time_limit(120s)
  tab = open_free_game(first_of_march)
  play_whole_game(tab)
  tab.click("Copy result")
  (saved, copied) = (tab.stored(:local, "progress"), tab.copied())
  var rng = random.new(each(1, 2))
  for _ in 0..60 {
    if not is_practising(tab) {
      tab.click("Look back at turn {1 + rng.below(3)}")
      try_from(tab, 1 + rng.below(tab.count(css(".beats tbody tr"))))
      expect tab.is_disabled("New game")
    }

    if tab.is_visible(css(".give.right:enabled")) and rng.chance(0.5) {
      tab.click(css(".give.right"))
    } else if tab.is_visible(css(".hand .fits:enabled")) and rng.chance(0.5) {
      pick(tab, tab.texts(css(".hand .fits b"))[0])
    } else {
      tab.focus("Back to the game")
      for _ in 0..rng.below(tab.count(css("main button:enabled")) + 1) { tab.press("tab") }
      tab.press("enter")
      if tab.is_visible(css("dialog")) { tab.press("escape") }
    }

    expect tab.stored(:local, "progress") == saved
  }

  tab.click("Free play")
  tab.set_clipboard("")
  tab.click("Copy result")
  expect tab.copied() == copied
}
