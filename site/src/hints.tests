// What a hint shows and costs, and how long it lasts.
import test_tabs { BrowserTab, css, open_tab }
import ./helpers {
  deal_number, first_line, go_to_second_of_march, open_free_game, open_quietly, pick, picked_up,
  play_cards, second_line, spare_seed, text_of, try_from,
}

with test_tabs

test "a hint spells out a safe run, follows the play, and goes at the end of the line" {
  tab = open_tab("/")
  tab.click("Hint (3)")
  expect text_of(tab, ".advice") == "Hint: 4 to Moe, 17 to Dot, 13 to Dot, then 12."
  expect text_of(tab, ".hand button") == "2 | 4 1 → | 12 4 | 13 ← 3 | 17 ← 2"
  expect tab.is_disabled("Hint (2)")
  play_cards(tab, "4> <17 <13")
  expect tab.count(css(".order")) > 0
  play_cards(tab, "12>")
  expect tab.count(css(".order")) == 0
}

// Dot has 7, 17 and 18, Moe has 10, 19 and 14, and the hand is 8, 9, 10, 16 and 17.
test "a hint stops at the line's end when the counter says 5" {
  tab = open_free_game(2)
  expect text_of(tab, ".count") == "5 safe beats"
  tab.click("Hint (3)")
  expect text_of(tab, ".advice")
    == "Hint: 8 to Moe, 10 to Moe, 9 to Dot, then 16 to Dot. That finishes the line."
  expect text_of(tab, ".hand button") == "8 1 → | 9 ← 3 | 10 2 → | 16 ← 4 | 17"
}

test "once three hints are spent, neither a new turn nor a reload brings another" {
  tab = open_quietly()
  tab.click("Hint (3)")
  play_cards(tab, first_line)
  tab.click("Hint (2)")
  play_cards(tab, second_line)
  tab.click("Step out with 36")
  tab.click("Next turn")
  tab.click("Hint (1)")
  play_cards(tab, "10>")
  expect tab.count(css(".order")) > 0
  play_cards(tab, "19>")
  tab.click("Next turn")
  expect tab.is_disabled("Hint (0)")
  tab.reload()
  tab.click(css(".hand button:nth-of-type(1)"))
  tab.press("h")
  expect tab.is_disabled("Hint (0)") and tab.count(css(".order")) == 0
}

test "a hint isn't wasted on a hand that has no safe beat" {
  tab = open_tab("/")
  expect tab.is_enabled("Hint (3)")
  play_cards(tab, "<4")
  expect tab.is_disabled("Hint (3)")
}

test "a hint stops at the end of the rhyme, though the counter doesn't" {
  tab = open_tab("/")
  go_to_second_of_march(tab)
  play_cards(tab, "<7 <3 <7 8> 10> 8> 17> 12> 9> 11> <10 5> <16 <12 <4")
  tab.click("Hint (3)")
  expect text_of(tab, ".count") == "2 safe beats"
  expect text_of(tab, ".order") == "1"
  expect text_of(tab, ".advice").ends_with("That's as far as the safe run goes.")
}

const warning_at_36 = "Hint: 14 to Dot, then 14. That's only 2 of the 4 beats you need, so going on risks your 36. You can step out now."

test "a hint that can't finish the next line says so, even after a reload" {
  tab = open_quietly()
  play_cards(tab, "{first_line} {second_line}")
  tab.click("Hint (3)")
  expect text_of(tab, ".advice") == warning_at_36
  tab.reload()
  expect text_of(tab, ".advice") == warning_at_36 and tab.is_visible("Hint (2)")
  tab.click("Step out with 36")
  expect tab.is_visible("You scored 36!")
}

test "a hint's warning gives way to a card that's picked up, and ends with the next jump" {
  tab = open_quietly()
  play_cards(tab, "{first_line} {second_line}")
  tab.click("Hint (3)")
  pick(tab, "14")
  expect text_of(tab, ".advice") == "14 fits. Now give it to Dot or Moe, and their queue moves up."
  pick(tab, "14")
  expect text_of(tab, ".advice") == warning_at_36
  play_cards(tab, "<14")
  expect text_of(tab, ".advice") == "Hint: play 14. That's as far as the safe run goes."
}

test "a hint of one card goes straight on to its warning" {
  tab = open_quietly()
  play_cards(tab, "{first_line} {second_line} 14> 6> 14> 8>")
  tab.click("Hint (3)")
  expect text_of(tab, ".advice")
    == "Hint: play 7. That's only 1 of the 4 beats you need, so going on risks your 78. You can step out now."
}

test "a hint that can finish the next line has no warning" {
  tab = open_quietly()
  go_to_second_of_march(tab)
  play_cards(tab, "<7 <3 7> 10>")
  tab.click("Hint (3)")
  expect text_of(tab, ".advice")
    == "Hint: 19 to Dot, 8 to Moe, 17 to Moe, then 12 to Dot. That finishes the line."
}

const seven_beats = "4> 12> 17> 5> 15> 3> 3>"

test "a hint doesn't go on into a line that it can't finish, after a reload or in a practice" {
  tab = open_quietly()
  play_cards(tab, seven_beats)
  tab.click("Hint (3)")
  shown = "2 safe beats | Hint: 14 to Dot. That finishes the line. | 14 ← 1"
  parts = ".count, .advice, .hand button:has(.order)"
  expect text_of(tab, parts) == shown
  tab.reload()
  expect text_of(tab, parts) == shown
  play_cards(tab, "<14")
  expect text_of(tab, ".advice")
    == "Line done! Step out with 36, or pick a card and go 4 more beats for 78."

  tab.click("Step out with 36")
  tab.click("Look back")
  try_from(tab, 8)
  tab.click("Hint (free)")
  expect text_of(tab, parts) == shown
}

fn open_482913() -> BrowserTab {
  tab = open_free_game(spare_seed)
  deal_number(tab, "482913")
  tab
}

test "a hint stops at the line's end at each beat that it shows" {
  tab = open_482913()
  tab.click("Hint (3)")
  expect text_of(tab, ".advice")
    == "Hint: 3 to Moe, 16 to Moe, 4 to Dot, then 14 to Dot. That finishes the line."
  expect text_of(tab, ".hand button") == "3 1 → | 4 ← 3 | 5 | 14 ← 4 | 16 2 →"
  expect text_of(tab, ".count") == "5 safe beats"
  play_cards(tab, "3> 16>")
  expect text_of(tab, ".advice") == "Hint: 7 to Moe, then 5 to Moe. That finishes the line."
}

test "a hint whose run finishes the following line too is shown whole" {
  tab = open_482913()
  play_cards(tab, "3> <4 <7")
  tab.click("Hint (3)")
  expect text_of(tab, ".advice") == "Hint: 16 to Moe, 5 to Dot, 16 to Dot, 10 to Moe, then 14."
  expect tab.count(css(".order")) == 5 and text_of(tab, ".order:not(.left, .right)") == "5"
}

test "taking a hint puts a card back, but asking again while it shows changes nothing" {
  tab = open_quietly()
  pick(tab, "13")
  tab.click("Hint (3)")
  expect picked_up(tab) == "" and tab.is_visible("Hint (2)")
  expect text_of(tab, ".advice") == "Hint: 4 to Moe, 17 to Dot, 13 to Dot, then 12."
  pick(tab, "13")
  tab.press("h")
  expect picked_up(tab) == "13 ← 3" and tab.is_visible("Hint (2)")
  expect text_of(tab, ".advice") == "13 isn't between 2 and 9. Play it and you'll trip!"
}

test "one hint follows the draws from the middle of a line to its end" {
  tab = open_quietly()
  play_cards(tab, "{first_line} 15>")
  tab.click("Hint (3)")
  expect text_of(tab, ".advice") == "Hint: play 3. That's as far as the safe run goes."
  play_cards(tab, "3>")
  expect text_of(tab, ".advice") == "Hint: 3 to Moe, then 13."
  play_cards(tab, "3>")
  expect text_of(tab, ".advice") == "Hint: 14 to Dot. That finishes the line."
  expect tab.is_visible("Hint (2)")
}

test "a practice's hint marks nothing when no card fits, ends at Try again and costs nothing" {
  tab = open_quietly()
  play_cards(tab, "<17")
  tab.click("Look back")
  try_from(tab, 1)
  tab.click("Hint (free)")
  play_cards(tab, "<4")
  expect text_of(tab, ".advice") == "Uh-oh. Nothing in your hand is between 9 and 12."
  expect tab.count(css(".order")) == 0 and tab.is_disabled("Hint (free)")
  for button in ["Take the tumble", "Try again"] { tab.click(button) }
  expect text_of(tab, ".advice") == "Pick a card between 2 and 9."
  expect tab.count(css(".order")) == 0 and tab.is_enabled("Hint (free)")
  for button in ["Back to the game", "Next turn"] { tab.click(button) }
  expect tab.is_enabled("Hint (3)")
}
