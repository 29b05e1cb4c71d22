// What comes back after a reload, and what happens when it can't.
import test_tabs { open_tab, wait }
import ./helpers {
  first_line, hand, hand_after_one_jump, open_new, open_quietly, open_saved, opening_hand,
  play_cards, play_safe_turn, play_whole_game, second_line, shown_number, text_of, trip_three_times,
}

with test_tabs

test "a reload keeps the game, and doesn't undo a trip" {
  tab = open_tab("/")
  play_cards(tab, first_line)
  tab.reload()
  expect hand(tab) == ["2", "2", "3", "13", "15"] and tab.is_visible("Step out with 10")
  play_cards(tab, "2>")
  tab.reload()
  expect tab.is_visible("Tripped!")
}

test "the best score outlasts a worse game, and the day's game can't be played twice" {
  tab = open_tab("/")
  play_whole_game(tab)
  expect text_of(tab, ".rank") == "You're finding your feet. That's your best so far."
  tab.click("Keep skipping")
  trip_three_times(tab)
  expect text_of(tab, ".rank") == "Scraped knees all round. Your best is 46."
  tab.click("Today's game")
  expect tab.is_visible("Final score: 46")
  tab.click("Keep skipping")
  expect tab.is_visible("Step out in 4 beats")
}

test "a better game raises the best score, but only once it's finished" {
  tab = open_quietly(best: 20)
  play_cards(tab, "{first_line} {second_line}")
  tab.click("Step out with 36")
  expect text_of(tab, ".total dd") == "36 best 20"
  tab.click("Next turn")
  play_cards(tab, "10> 19>")
  tab.click("Next turn")
  play_cards(tab, "3>")
  tab.reload()
  expect text_of(tab, ".total dd") == "36 best 36"
}

// This is the text as the old page wrote it. Its seed is 1 March's, which could pass for a number.
test "a free game from before there were numbers keeps its cards and moves, and still counts" {
  tab = open_saved(
    `{"free":{"seed":20878,"steps":[{"jump":{"slot":0,"side":"right"}}]},"dailies":[],"best":20,"learned":[]}`
  )
  tab.click("Free play")
  expect hand(tab) == hand_after_one_jump and text_of(tab, ".pot") == "1"
  expect tab.is_enabled("Pick a game")
  play_cards(tab, "12> 17> 5>")
  tab.click("Step out with 10")
  for _ in 0..2 {
    tab.click("Next turn")
    play_safe_turn(tab)
  }

  expect text_of(tab, ".total dd") == "30 best 30"
}

test "the game can be played when what's saved is nonsense, or nothing can be saved" {
  tab = open_tab("/")
  tab.store(:local, "progress", "\{\"free\": 7")
  tab.reload()
  expect hand(tab) == opening_hand
  tab.set_storage_full(true)
  play_cards(tab, first_line)
  expect tab.is_visible("Step out with 10")
}

test "text that can't be read is left alone until free play opens, and then a copy is kept" {
  damaged = `{"free": 7`
  tab = open_saved(damaged)
  expect hand(tab) == opening_hand and tab.stored(:local, "progress") == damaged
  tab.click("Free play")
  number = shown_number(tab)
  tab.reload()
  expect shown_number(tab) == number and tab.stored(:local, "progress.unread") == damaged
}

test "a new browser that can't save says so when free play opens, before any move" {
  notice = "Your changes couldn't be saved on this device."
  tab = open_tab("/")
  tab.set_storage_full(true)
  expect not tab.is_visible(notice)
  tab.click("Free play")
  expect tab.is_visible(notice)
}

test "a browser that can't save keeps both games for as long as the page is open" {
  tab = open_tab("/")
  tab.set_storage_full(true)
  tab.click("Free play")
  number = shown_number(tab)
  for button in ["Today's game", "Hint (3)", "Free play"] { tab.click(button) }
  expect shown_number(tab) == number
  tab.click("Today's game")
  expect tab.is_visible("Hint (2)")
}

// It may come from a later version of the page.
test "a tab that's left on free play doesn't save over what it can't read" {
  tab = open_new()
  tab.store(:local, "progress", "unknown")
  wait(100ms)
  expect open_tab("/").stored(:local, "progress") == "unknown"
}
