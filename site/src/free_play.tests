// Dealing a free game. Typing a number is in views/number_box.tests.
import random
import test_tabs { BrowserTab, css, open_blank_tab, open_tab, wait }
import ./helpers {
  deal_number, hand, not_counted, open_free_game, open_new, open_quietly, play_cards, play_safe,
  play_whole_game, shown_number, text_of, trip_three_times,
}
import ./rules/game_number { seed_of }

with test_tabs

test "a free game that's under way is only given up after a yes" {
  tab = open_tab("/")
  tab.click("Free play")
  play_cards(tab, "{tab.texts(css(".hand .fits b"))[0]}>")
  held = hand(tab)
  tab.click("New game")
  tab.click("Keep playing")
  tab.reload()
  expect hand(tab) == held
  tab.click("New game")
  tab.click("Deal again")
  expect hand(tab) != held and tab.is_visible("Step out in 4 beats")
}

test "after the day's game, a free game that was left half played is picked up again" {
  tab = open_free_game(2)
  play_cards(tab, "8>")
  held = hand(tab)
  tab.click("Today's game")
  trip_three_times(tab)
  tab.click("Keep skipping")
  expect hand(tab) == held and tab.is_visible("Step out in 3 beats")
}

test "Keep skipping brings back a picked game that was half played, and it's still picked" {
  tab = open_new()
  deal_number(tab, "482913")
  play_cards(tab, "3>")
  tab.click("Today's game")
  for moves in ["<17", "10> 19>"] {
    play_cards(tab, moves)
    tab.click("Next turn")
  }

  play_cards(tab, "3>")
  tab.click("Keep skipping")
  expect tab.is_visible("Game 482913") and text_of(tab, ".pot") == "1"
  expect hand(tab) == ["4", "5", "10", "14", "16"]
  trip_three_times(tab)
  expect tab.has_text(css(".rank"), not_counted)
}

test "each way to deal a free game keeps the best score, the rhyme book and today's game" {
  tab = open_quietly()
  play_whole_game(tab)
  tab.click("Keep skipping")
  for button in ["New game", "Play again", "Keep skipping"] {
    dealt = hand(tab)
    trip_three_times(tab)
    if button == "Keep skipping" { tab.click("Today's game") }
    tab.click(button)
    tab.reload()
    expect hand(tab) != dealt
      and text_of(tab, ".scorecard dd") == "0 in the pot | – | – | 0 best 46"
    tab.click("Rhyme book")
    expect tab.count(css(".book .line")) == 3
    tab.click("Close")
  }

  tab.click("Today's game")
  expect tab.is_visible("Final score: 46")
}

test "a new browser's first number stays after a reload and in another tab, and counts" {
  tab = open_new()
  (number, dealt) = (shown_number(tab), hand(tab))
  tab.reload()
  expect shown_number(tab) == number and hand(tab) == dealt

  other = open_tab("/")
  other.click("Free play")
  expect shown_number(other) == number and hand(other) == dealt
  for button in ["Today's game", "Hint (3)"] { other.click(button) }
  wait(100ms)
  expect shown_number(tab) == number and hand(tab) == dealt
  play_safe(tab)
  expect text_of(tab, ".total dd") == "30 best 30"
}

// None of these steps deals a game. The numbers are read only in free play, where they show.
test "every tab shows the first number that any has shown, whatever was saved before" {
  set_time_limit(120s)
  first = open_blank_tab()
  first.store(:local, "progress", each(none, some("nonsense")))
  first.store(:tab, "mode", each(none, some(`"free"`)))
  first.visit("/")
  var tabs: List<BrowserTab> = [first, open_tab("/")], numbers = Set<Int>()
  var rng = random.new(each(1, 2))
  for _ in 0..16 {
    tab = tabs[rng.below(tabs.size)]
    match rng.below(5) {
      0 => tab.reload()
      1 => tab.click("Today's game")
      2 => tab.press("h")
      3 if tabs.size < 3 => tabs.push(open_tab("/"))
      else => tab.click("Free play")
    }

    wait(100ms)
    for open in tabs {
      if open.is_visible(css(".pick")) { numbers.add(shown_number(open)) }
    }
  }

  expect numbers.size == 1
}

test "the number that's shown after the browser's storage is cleared stays too" {
  tab = open_free_game(seed_of(7))
  tab.store(:local, "progress", none)
  wait(100ms)
  number = shown_number(tab)
  tab.reload()
  expect shown_number(tab) == number
}
