import random
import test_tabs { BoundingBox, BrowserTab, css, open_tab, wait }
import ./helpers {
  deal_number, first_line, hand, hand_after_one_jump, open_free_game, open_quietly, opening_hand,
  pick, play_cards, play_safe_turn, play_whole_game, second_line, spare_seed, text_of, try_from,
}
import ./rules/board { Side }
import ./rules/fixtures { Player, listed }
import ./rules/game { Game, Step }
import ./rules/game_number { seed_of }
import ./rules/lookahead { safe_beats }

with test_tabs

const player = Player { steps_out: 0.4, takes_hint: 0.2, plays_safe: 0.95 }

test "the first screen shows three cards of each queue, and which of the hand's cards fit" {
  tab = open_tab("/")
  expect text_of(tab, ".queue.left li") == "2 | 12 | 6 | Face down | Face down"
  expect text_of(tab, ".queue.right li") == "9 | 20 | 18 | Face down | Face down"
  expect hand(tab) == opening_hand
  expect text_of(tab, ".hand .fits") == "4"
  expect text_of(tab, ".advice") == "Pick a card between 2 and 9."
  expect text_of(tab, ".give small") == "next ropes: 12 & 9 | next ropes: 2 & 20"
  expect tab.is_disabled(css(".give.left")) and tab.is_disabled("Step out in 4 beats")
}

test "a jump moves up the chosen queue alone, and draws a card" {
  tab = open_tab("/")
  play_cards(tab, "4>")
  expect text_of(tab, ".queue.left b") == "2 | 12 | 6"
  expect text_of(tab, ".queue.right b") == "20 | 18 | 6"
  expect tab.count(css(".leftover")) == 1 and tab.count(css(".right .place-4.leftover")) == 1
  expect hand(tab) == hand_after_one_jump
}

test "leftovers come round in the order that they were played" {
  tab = open_tab("/")
  play_cards(tab, "{first_line} 15>")
  expect text_of(tab, ".queue.right .leftover b") == "4 | 12 | 17"
  expect text_of(tab, ".advice") == "Pick a card between 2 and 4."
}

test "the counter follows the cards, and says whether it covers the line" {
  tab = open_tab("/")
  expect text_of(tab, ".counter p") == "4 safe beats | enough for this line"
  play_cards(tab, first_line)
  expect text_of(tab, ".counter p") == "3 safe beats | the next line needs 4"
  play_cards(tab, "15>")
  expect text_of(tab, ".counter p") == "1 safe beat | this line needs 3"
  expect tab.count(css(".counter.short")) == 1
  expect tab.count(css(".pips .safe")) == 1 and tab.count(css(".pips .needed")) == 3
  play_cards(tab, "3>")
  expect text_of(tab, ".counter p") == "2 safe beats | enough for this line"
  expect tab.count(css(".counter.short")) == 0
}

test "stepping out at the end of a line scores the pot, and the next turn has new cards" {
  tab = open_tab("/")
  play_cards(tab, first_line)
  expect text_of(tab, ".advice")
    == "Line done! Step out with 10, or pick a card and go 4 more beats for 36."
  play_cards(tab, second_line)
  expect text_of(tab, ".advice")
    == "Line done! Step out with 36, or pick a card and go 4 more beats for 78."
  tab.click("Step out with 36")
  expect tab.is_visible("You scored 36!")
  tab.click("Next turn")
  expect hand(tab) == ["2", "4", "5", "10", "13"] and tab.count(css(".leftover")) == 0
}

test "a card that's level with a rope gets a warning, and trips if it's played" {
  tab = open_tab("/")
  play_cards(tab, first_line)
  pick(tab, "2")
  expect text_of(tab, ".advice") == "2 isn't between 2 and 17. Play it and you'll trip!"
  tab.click(css(".give.left"))
  expect text_of(tab, ".result h2") == "Tripped!"
  expect text_of(tab, ".result p") == "2 isn't between 2 and 17. There goes your pot of 10."
}

test "when nothing fits in the middle of a line, there's no way out but to trip" {
  tab = open_tab("/")
  play_cards(tab, "<4")
  expect text_of(tab, ".advice") == "Uh-oh. Nothing in your hand is between 9 and 12."
  tab.click("Take the tumble")
  expect tab.is_visible("Tripped!")
}

test "when nothing fitted, the result and the picture name no card, however the player tripped" {
  tab = open_tab("/")
  play_cards(tab, "{first_line} {second_line} <14 <14")
  if each(true, false) { tab.click("Take the tumble") } else { play_cards(tab, "2>") }
  expect text_of(tab, ".result p")
    == "Nothing in your hand was between 11 and 17. There goes your pot of 55."
  expect tab.count(css(".tried, .tag.you")) == 0
}

test "the game's last screen names no card either, if nothing fitted" {
  tab = open_tab("/")
  for moves in ["<17", "10> 19>"] {
    play_cards(tab, moves)
    tab.click("Next turn")
  }

  play_cards(tab, "13>")
  tab.click("Take the tumble")
  expect tab.is_visible("Final score: 0")
  expect tab.texts(css(".result p"))[0]
    == "Tripped! Nothing in your hand was between 9 and 15. There goes your pot of 1."
}

test "a card is named if another would have fitted" {
  tab = open_tab("/")
  play_cards(tab, "<17")
  expect text_of(tab, ".result p") == "17 isn't between 2 and 9."
}

test "a card can be put back, and a double click plays only one" {
  tab = open_tab("/")
  pick(tab, "4")
  pick(tab, "4")
  expect tab.is_disabled(css(".give.right"))
  pick(tab, "4")
  tab.double_click(css(".give.right"))
  expect tab.is_visible("Step out in 3 beats")
}

test "nothing spills off the side of a phone or a tablet" {
  tab = open_tab("/")
  tab.click("Free play")
  tab.click("Hint (3)")
  for width in [340, 390, 600, 768, 1024] {
    tab.resize(width, 800)
    wait(1s)
    expect not tab.overflows_horizontally(css("html"))
    for box in tab.bounding_boxes(css(".queued, .ground button")) {
      expect box.x >= 8.0 and box.x + box.width <= F64(width) - 8.0
    }
  }
}

// These can scroll or be cut off inside themselves, while the page as a whole still fits.
test "each part of the page and each dialog has room for what's in it" {
  set_time_limit(120s)
  tab = open_free_game(2)
  tab.click("Hint (3)")
  tab.resize(each(320, 340, 390, 768), 640)
  parts = ["html", ".top", "[role=tablist]", ".scorecard", ".yard", ".actions", ".sheet"]
  var cramped = parts.filter(part => tab.overflows_horizontally(css(part)))
  for button in ["Rhyme book", "How to play", "New game"] {
    tab.click(button)
    wait(1s)
    if tab.overflows_horizontally(css("dialog")) { cramped.push(button) }
    tab.press("escape")
  }

  expect cramped == []
}

// Says which parts are out of a window of this size, or overlap. The top bar is among them, so a
// page that has scrolled doesn't pass.
fn misplaced(tab: BrowserTab, width: Int, height: Int) -> List<Text> {
  var parts: List<Text> = [".top", ".scene", ".queue"]
  if tab.is_visible(css(".practice-bar")) { parts += [".practice-bar", ".scorecard"] }
  if tab.is_visible(css(".result")) {
    parts += [".result p, .result h2, .result button"]
  } else {
    parts += [".advice", ".hand button", ".give", ".actions button"]
    if tab.is_enabled(css("#card-0")) { parts.push(".counter") }
  }

  faults_among(tab, parts, width, height)
}

fn faults_among(tab: BrowserTab, parts: [Text], width: Int, height: Int) -> List<Text> {
  var faults = List<Text>(), placed = List<(Text, BoundingBox)>()
  for part in parts {
    for box in tab.bounding_boxes(css(part)) {
      is_in_view = box.x >= 0.0
        and box.y >= 0.0
        and box.x + box.width <= F64(width)
        and box.y + box.height <= F64(height)
      if not is_in_view { faults.push("{part} is out of view") }
      for (other, other_box) in placed {
        if box.overlaps(other_box) { faults.push("{part} overlaps {other}") }
      }

      placed.push((part, box))
    }
  }

  faults
}

test "a phone held sideways shows all that's needed to play, with no scroll" {
  set_time_limit(120s)
  (width, height) = each((844, 390), (667, 375), (667, 331), (568, 320))
  tab = open_quietly()
  tab.set_reduced_motion(true)
  tab.resize(width, height)
  expect misplaced(tab, width, height) == []

  // The first of these hints has a run of three, which makes the longest warning.
  for (line, hint) in [(first_line, "Hint (3)"), (second_line, "Hint (2)")] {
    play_cards(tab, line)
    tab.click(hint)
    expect tab.has_text(css(".advice"), "You can step out now.")
    expect misplaced(tab, width, height) == []
  }

  pick(tab, "14")
  expect misplaced(tab, width, height) == []
  tab.click("Step out with 36")
  expect tab.is_visible("Next turn") and misplaced(tab, width, height) == []
}

// 667 by 331 and 844 by 340 are about what's left under a browser's own bar.
test "every screen of a whole game stays in view, on sideways phones of each size" {
  set_time_limit(120s)
  (width, height) = each((568, 320), (667, 331), (740, 360), (844, 340), (956, 440))
  tab = open_free_game(width)
  tab.set_reduced_motion(true)
  tab.resize(width, height)
  var game = Game(width), rng = random.new(width)
  while not game.is_over() {
    step = player.next_step(game, edit rng)
    take_on_page(tab, game, step)
    game.apply(step)
    expect misplaced(tab, width, height) == []
  }

  expect tab.is_visible("Look back")
  for part in ["html", ".top", "[role=tablist]", ".scorecard", ".sheet"] {
    expect not tab.overflows_horizontally(css(part))
  }
}

test "a practice and the final screen need no scroll on a phone held sideways" {
  set_time_limit(120s)
  tab = open_quietly()
  tab.set_reduced_motion(true)
  tab.resize(667, 375)
  play_whole_game(tab)
  expect tab.is_visible("Look back") and misplaced_sideways(tab) == []

  tab.click("Look back at turn 1")
  try_from(tab, 9)
  tab.click("Hint (free)")
  expect tab.has_text(css(".advice"), "You can step out now.")
  expect misplaced_sideways(tab) == []
  play_cards(tab, "14> 6> 14> 8>")
  tab.click("Step out with 78")
  expect misplaced_sideways(tab) == []

  // This hint has a run of three, which makes the longest warning.
  tab.click("Look back at turn 1")
  try_from(tab, 5)
  tab.click("Hint (free)")
  expect misplaced_sideways(tab) == []
}

test "nor does the day's final screen when it has the longest words, after a tumble" {
  set_time_limit(120s)
  tab = open_quietly(best: 136)
  tab.set_reduced_motion(true)
  for moves in ["<17", "10> 19>"] {
    play_cards(tab, moves)
    tab.click("Next turn")
  }

  play_cards(tab, "13>")
  tab.click("Take the tumble")
  expect misplaced_sideways(tab) == []
}

test "nor does a picked game, from its first screen to its last, after a tumble" {
  set_time_limit(120s)
  tab = open_free_game(spare_seed)
  tab.set_reduced_motion(true)
  tab.resize(667, 375)
  deal_number(tab, "999999")
  expect tab.is_enabled("Game 999999") and misplaced_sideways(tab) == []
  for _ in 0..2 {
    play_safe_turn(tab)
    tab.click("Next turn")
  }

  play_cards(tab, "13>")
  tab.click("Take the tumble")
  expect tab.has_text(css(".rank"), "doesn't count") and misplaced_sideways(tab) == []
}

test "the top bar has room for the longest number, and its box fits, at every size" {
  set_time_limit(120s)
  tab = open_free_game(seed_of(999_999))
  tab.set_reduced_motion(true)
  sizes = [(320, 568), (390, 800), (568, 320), (667, 375), (736, 800), (832, 800), (1152, 700)]
  for (width, height) in sizes {
    tab.resize(width, height)
    expect faults_among(tab, [".top h1", ".top button"], width, height) == []
    tab.click("Game 999999")
    tab.click("Deal")
    expect faults_among(tab, ["dialog :is(label, p, button)"], width, height) == []
    for part in ["html", ".top", "h1", "[role=tablist]", ".pick", "dialog"] {
      expect not tab.overflows_horizontally(css(part))
    }

    tab.click("Cancel")
  }
}

fn misplaced_sideways(tab: BrowserTab) -> List<Text> {
  var faults = List<Text>()
  for (width, height) in [(568, 320), (667, 331), (844, 340), (956, 440), (667, 375)] {
    tab.resize(width, height)
    faults += misplaced(tab, width, height).map(fault => "{width} by {height}: {fault}")
    if tab.overflows_horizontally(css(".scorecard")) { faults.push("{width}: cramped scores") }
  }

  faults
}

test "a practice's bar stays in view when the page is scrolled" {
  set_time_limit(120s)
  tab = open_quietly()
  play_cards(tab, "<17")
  tab.click("Look back")
  try_from(tab, 1)
  for (width, height) in [(320, 568), (667, 375), (1280, 500)] {
    tab.resize(width, height)
    tab.scroll_by(css(".sheet"), 0.0, 2000.0)
    wait(1s)
    bar = tab.bounding_box(css(".practice-bar"))
    expect tab.bounding_box(css(".top")).y < -50.0
    expect bar.y >= 0.0 and bar.y + bar.height <= F64(height)
    expect not bar.overlaps(tab.bounding_box(css(".footnote")))
    expect not tab.overflows_horizontally(css("html"))
  }
}

test "all of a hint's warning can be read on the narrowest phone" {
  set_time_limit(120s)
  tab = open_quietly()
  tab.set_reduced_motion(true)
  tab.resize(320, 800)
  play_cards(tab, "{first_line} {second_line}")
  tab.click("Hint (3)")
  expect misplaced(tab, 320, 800) == [] and not tab.overflows_horizontally(css(".advice"))
  advice = tab.bounding_box(css(".advice"))
  expect not tab.bounding_boxes(css(".order")).any(badge => badge.overlaps(advice))
}

test "clicking about at random never breaks the page" {
  set_time_limit(120s)
  tab = open_tab("/")
  tab.run_random_steps(120)
}

// The rules are proved, but no claim covers the way from them to the screen and back. A game
// takes seconds, so these are a few of the seeds that free play has ever dealt, from least to
// greatest.
test "the page keeps in step with the rules through a whole game" {
  set_time_limit(120s)
  seed = each(0, 427, 65_536, 1_234_567_890, 1_999_999_999, seed_of(999_999))
  tab = open_free_game(seed)
  var game = Game(seed), rng = random.new(seed)
  expect_shown(tab, game)
  while not game.is_over() {
    step = player.next_step(game, edit rng)
    take_on_page(tab, game, step)
    game.apply(step)
    expect_shown(tab, game)
  }

  expect text_of(tab, ".result h2") == "Final score: {game.total()}"
}

fn take_on_page(tab: BrowserTab, game: Game, step: Step) {
  match step {
    :jump(move) => {
      tab.click(css("#card-{move.slot}"))
      tab.click(css(".give.{move.side.name}"))
    }
    :step_out => tab.click("Step out with {game.turn().pot()}")
    :next_turn => tab.click("Next turn")
    :hint => tab.click("Hint ({game.hints_left})")
  }
}

fn expect_shown(tab: BrowserTab, game: Game) {
  turn = game.turn()
  seen = turn.board.sight()
  (left, right) = (seen.left[0], seen.right[0])
  expect text_of(tab, ".queue.left b") == listed(seen.left, " | ")
  expect text_of(tab, ".queue.right b") == listed(seen.right, " | ")
  expect tab.name_of(css(".scene")) == "Dot's rope is at {left}, and Moe's is at {right}"
  for side in Side.all {
    given = turn.jumps.count(jump => jump.side == side)
    expect tab.count(css(".queue.{side.name} .leftover")) == min(given, 5)
  }

  expect text_of(tab, ".total b") == "{game.total()}"
  expect text_of(tab, ".sheet h2") == game.rhyme().title
  jumped = game.rhyme().lines().flat_map(line => line)[..turn.streak()]
  expect tab.texts(css(".said:not(.oops)")) == jumped
  expect tab.is_visible(css(".sheet .lost")) == (turn.stage is :tripped(_))
  expect tab.is_visible(css(".result")) == turn.is_over()
  if not turn.can_jump() { return }

  expect text_of(tab, ".scorecard .current dt") == "Turn {game.current + 1}"
  expect text_of(tab, ".chant") == (jumped.last() else "In you come!")
  expect text_of(tab, ".exit").starts_with(
    if turn.can_step_out() {
      "Step out with"
    } else if safe_beats(turn.board) == 0 {
      "Take the tumble"
    } else {
      "Step out in {4 - turn.streak() % 4} beat"
    }
  )

  cards = seen.hand.sorted()
  expect text_of(tab, ".hand b") == listed(cards, " | ")
  expect text_of(tab, ".hand .fits b")
    == listed(cards.filter(card => (card - left) * (card - right) < 0), " | ")
  expect text_of(tab, ".give small")
    == "next ropes: {seen.left[1]} & {right} | next ropes: {left} & {seen.right[1]}"
  expect text_of(tab, ".count b") == "{safe_beats(turn.board)}"
  expect tab.count(css(".pips .safe")) == safe_beats(turn.board)
  expect text_of(tab, ".pot") == "{turn.pot()}"
  expect tab.is_enabled("Hint ({game.hints_left})") == game.allows(:hint)
  expect tab.count(css(".order")) == game.hint().moves.size
  for order, move in game.hint().moves {
    expect text_of(tab, "#card-{move.slot} .order").contains("{order + 1}")
  }
}
