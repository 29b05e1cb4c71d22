import test_tabs { css, open_tab, wait }
import ../helpers { play_cards, text_of }

with test_tabs

test "a hint spells out a safe run, follows the play, and goes at the end of the line" {
  tab = open_tab("/")
  tab.click("Hint (3)")
  expect text_of(tab, ".advice") == "Hint: 4 to Moe, 17 to Dot, 13 to Dot, then 12."
  expect text_of(tab, ".hand button") == "2 | 4 1 → | 12 4 | 13 ← 3 | 17 ← 2"
  expect tab.is_disabled("Hint (2)")
  play_cards(tab, "4> <17 <13")
  expect tab.count(css(".order")) > 0
  play_cards(tab, "12>")
  expect tab.count(css(".order")) == 0
}

test "a hint isn't wasted on a hand that has no safe beat" {
  tab = open_tab("/")
  expect tab.is_enabled("Hint (3)")
  play_cards(tab, "<4")
  expect tab.is_disabled("Hint (3)")
}

test "a hint stops at the end of the rhyme" {
  tab = open_tab("/")
  wait(24h)
  tab.reload()
  play_cards(tab, "<7 <3 <7 8> 10> 8> 17> 12> 9> 11> <10 5> <16 <12 <4")
  tab.click("Hint (3)")
  expect text_of(tab, ".order") == "1"
  expect text_of(tab, ".advice").ends_with("That's as far as the safe run goes.")
}
