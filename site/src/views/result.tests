// What the screen says when a turn ends, and what a screen reader is told.
import random { Rng }
import test_tabs { BrowserTab, css, open_tab }
import ../helpers {
  deal_number, first_line, hand, open_quietly, open_saved, play_cards, play_whole_game, second_line,
  text_of, trip_three_times, try_from,
}
import ../rules/fixtures { first_of_march }

with test_tabs

test "a card is named if another would have fitted" {
  tab = open_tab("/")
  play_cards(tab, "<17")
  expect text_of(tab, ".result p") == "17 isn't between 2 and 9."
}

test "when nothing fitted, the result and the picture name no card, however the player tripped" {
  tab = open_tab("/")
  play_cards(tab, "{first_line} {second_line} <14 <14")
  if each(true, false) { tab.click("Take the tumble") } else { play_cards(tab, "2>") }
  expect text_of(tab, ".result p")
    == "Nothing in your hand was between 11 and 17. There goes your pot of 55."
  expect tab.count(css(".tried, .tag.you")) == 0
}

test "the game's last screen names no card, if nothing fitted" {
  tab = open_tab("/")
  for moves in ["<17", "10> 19>"] {
    play_cards(tab, moves)
    tab.click("Next turn")
  }

  play_cards(tab, "13>")
  tab.click("Take the tumble")
  expect tab.is_visible("Final score: 0")
  expect tab.texts(css(".result p"))[0]
    == "Tripped! Nothing in your hand was between 9 and 15. There goes your pot of 1."
}

test "a picked game's final screen says that it doesn't count, above or below the best" {
  best = each(20, 50)
  tab = open_saved("""
    \{"free": \{"seed": {first_of_march}, "origin": "picked"}, "best": {best}}
    """)
  tab.click("Free play")
  play_whole_game(tab)
  expect text_of(tab, ".rank")
    == "You're finding your feet. A game picked by number doesn't count toward your best."
  expect text_of(tab, ".total dd") == "46 best {best}"
}

// The advice and a look back's par are live regions too, with tests of their own.
const live_regions = ":is([role=status], [role=alert], [aria-live]):not(.advice, .par)"

fn announced(tab: BrowserTab) -> List<Text> {
  tab.texts(css(live_regions)).filter(text => not text.is_empty())
}

test "a trip is announced, and the focus goes to Next turn" {
  tab = open_quietly()
  play_cards(tab, "<17")
  expect announced(tab) == ["Tripped! 17 isn't between 2 and 9."] and tab.is_focused("Next turn")
}

test "stepping out is announced, in a game and in a practice" {
  tab = open_quietly()
  play_cards(tab, first_line)
  tab.click("Step out with 10")
  expect announced(tab) == ["You scored 10! You stepped out after 4 beats."]
  tab.click("Look back")
  try_from(tab, 1)
  play_cards(tab, first_line)
  tab.click("Step out with 10")
  expect announced(tab) == ["In practice you'd have scored 10. You stepped out after 4 beats."]
  expect tab.is_focused("Try again")
}

test "the game's last screen adds the final score, but a practice after it doesn't" {
  tab = open_quietly()
  trip_three_times(tab)
  expect announced(tab) == ["Tripped! 3 isn't between 7 and 15. Final score: 0"]
  tab.click("Look back at turn 1")
  try_from(tab, 1)
  play_cards(tab, "<17")
  expect announced(tab) == ["Tripped! 17 isn't between 2 and 9."]
}

test "a game that ends by stepping out is ranked on the screen, and announced with its total" {
  tab = open_quietly()
  for (moves, pot) in [
    ("{first_line} {second_line} 14> 6> 14> 8>", 78),
    ("10> 13> 4> 2> <5 6> 8> <10", 36),
    ("<13 <8 3> 2> 4> <9 <11 <12", 36),
  ] {
    if tab.is_visible("Next turn") { tab.click("Next turn") }
    play_cards(tab, moves)
    tab.click("Step out with {pot}")
  }

  expect text_of(tab, ".scorecard dd b") == "78 | 36 | 36 | 150"
  expect text_of(tab, ".rank") == "Dot and Moe are impressed. That's your best so far."
  expect announced(tab) == ["You scored 36! You stepped out after 8 beats. Final score: 150"]
}

// Plays a card or steps out, and so may end the turn.
fn play_on(tab: BrowserTab, edit rng: Rng) {
  if tab.is_visible(css(".exit.gold")) { return tab.click(css(".exit")) }
  fitting = tab.texts(css(".hand .fits b"))
  card = if fitting.is_empty() or rng.chance(0.2) { hand(tab)[0] } else { fitting[0] }
  play_cards(tab, "{card}>")
}

// Does something that ends no turn, though it may bring an old result back into view.
fn wander(tab: BrowserTab, edit rng: Rng) {
  ways = [
    "Next turn", "Try again", "Back to the game", "Play again", "Look back at turn 1",
    "Today's game", "Free play",
  ].filter(button => tab.is_visible(button))
  way = ways.get(rng.below(ways.size + 1)) else return tab.reload()
  tab.click(way)
  if tab.is_visible(css("dialog")) {
    if rng.chance(0.7) { try_from(tab, 1) } else { tab.click("Close") }
  }
}

// A screen reader speaks when the text changes in a live region that was already on the page.
test "each turn's result is announced as it ends, and never again" {
  set_time_limit(120s)
  tab = open_quietly()
  var rng = random.new(each(1, 2, 3)), endings = 0
  while endings < 8 {
    (regions, before) = (tab.count(css(live_regions)), announced(tab))
    if tab.is_visible(css(".result")) or rng.chance(0.1) {
      wander(tab, edit rng)
      expect announced(tab) == [] or announced(tab) == before
      continue
    }

    play_on(tab, edit rng)
    expect before == [] and tab.count(css(live_regions)) == regions
    if tab.is_visible(css(".result")) {
      endings += 1
      shown = tab.texts(css(".result > :is(h2, .detail)"))[..2].join(" ")
      expect announced(tab) == [shown]
    }
  }
}

test "a game that's started again is announced again, though it ends in the same words" {
  tab = open_quietly()
  tab.click("Free play")
  deal_number(tab, "482913")
  play_cards(tab, "16>")
  if each(false, true) { tab.reload() }
  deal_number(tab, "482913")
  tab.click("Deal again")
  expect announced(tab) == []
  play_cards(tab, "16>")
  expect announced(tab) == ["Tripped! 16 isn't between 2 and 16."]
}
