// That the page fits each size of window. test/large_text.mjs does the same for larger text.
import random
import test_tabs { BoundingBox, BrowserTab, css, open_tab, wait }
import ./helpers {
  deal_number, first_line, open_free_game, open_quietly, pick, play_cards, play_safe_turn,
  play_whole_game, player, second_line, spare_seed, take_on_page, try_from,
}
import ./rules/game { Game }
import ./rules/game_number { seed_of }

with test_tabs

// Says which parts are out of a window of this size, or overlap. The top bar is among them, so a
// page that has scrolled doesn't pass.
fn misplaced(tab: BrowserTab, width: Int, height: Int) -> List<Text> {
  var parts: List<Text> = [".top", ".scene", ".queue"]
  if tab.is_visible(css(".practice-bar")) { parts += [".practice-bar", ".scorecard"] }
  if tab.is_visible(css(".result")) {
    parts += [".result p, .result h2, .result button"]
  } else {
    parts += [".advice", ".hand button", ".give", ".actions button"]
    if tab.is_enabled(css("#card-0")) { parts.push(".counter") }
  }

  faults_among(tab, parts, width, height)
}

fn misplaced_sideways(tab: BrowserTab) -> List<Text> {
  var faults = List<Text>()
  for (width, height) in [(568, 320), (667, 331), (844, 340), (956, 440), (667, 375)] {
    tab.resize(width, height)
    faults += misplaced(tab, width, height).map(fault => "{width} by {height}: {fault}")
    if tab.overflows_horizontally(css(".scorecard")) { faults.push("{width}: cramped scores") }
  }

  faults
}

fn faults_among(tab: BrowserTab, parts: [Text], width: Int, height: Int) -> List<Text> {
  var faults = List<Text>(), placed = List<(Text, BoundingBox)>()
  for part in parts {
    for box in tab.bounding_boxes(css(part)) {
      is_in_view = box.x >= 0.0
        and box.y >= 0.0
        and box.x + box.width <= F64(width)
        and box.y + box.height <= F64(height)
      if not is_in_view { faults.push("{part} is out of view") }
      for (other, other_box) in placed {
        if box.overlaps(other_box) { faults.push("{part} overlaps {other}") }
      }

      placed.push((part, box))
    }
  }

  faults
}

test "nothing spills off the side of a phone or a tablet" {
  tab = open_tab("/")
  tab.click("Free play")
  tab.click("Hint (3)")
  for width in [340, 390, 600, 768, 1024] {
    tab.resize(width, 800)
    wait(1s)
    expect not tab.overflows_horizontally(css("html"))
    for box in tab.bounding_boxes(css(".queued, .ground button")) {
      expect box.x >= 8.0 and box.x + box.width <= F64(width) - 8.0
    }
  }
}

// These can scroll or be cut off inside themselves, while the page as a whole still fits.
test "each part of the page and each dialog has room for what's in it" {
  set_time_limit(120s)
  tab = open_free_game(2)
  tab.click("Hint (3)")
  tab.resize(each(320, 340, 390, 768), 640)
  parts = ["html", ".top", "[role=tablist]", ".scorecard", ".yard", ".actions", ".sheet"]
  var cramped = parts.filter(part => tab.overflows_horizontally(css(part)))
  for button in ["Rhyme book", "How to play", "New game"] {
    tab.click(button)
    wait(1s)
    if tab.overflows_horizontally(css("dialog")) { cramped.push(button) }
    tab.press("escape")
  }

  expect cramped == []
}

test "all of a hint's warning can be read on the narrowest phone" {
  set_time_limit(120s)
  tab = open_quietly()
  tab.set_reduced_motion(true)
  tab.resize(320, 800)
  play_cards(tab, "{first_line} {second_line}")
  tab.click("Hint (3)")
  expect misplaced(tab, 320, 800) == [] and not tab.overflows_horizontally(css(".advice"))
  advice = tab.bounding_box(css(".advice"))
  expect not tab.bounding_boxes(css(".order")).any(badge => badge.overlaps(advice))
}

test "the top bar has room for the longest number, and its box fits, at every size" {
  set_time_limit(120s)
  tab = open_free_game(seed_of(999_999))
  tab.set_reduced_motion(true)
  sizes = [(320, 568), (390, 800), (568, 320), (667, 375), (736, 800), (832, 800), (1152, 700)]
  for (width, height) in sizes {
    tab.resize(width, height)
    expect faults_among(tab, [".top h1", ".top button"], width, height) == []
    tab.click("Game 999999")
    tab.click("Deal")
    expect faults_among(tab, ["dialog :is(label, p, button)"], width, height) == []
    for part in ["html", ".top", "h1", "[role=tablist]", ".pick", "dialog"] {
      expect not tab.overflows_horizontally(css(part))
    }

    tab.click("Cancel")
  }
}

test "a practice's bar stays in view when the page is scrolled" {
  set_time_limit(120s)
  tab = open_quietly()
  play_cards(tab, "<17")
  tab.click("Look back")
  try_from(tab, 1)
  for (width, height) in [(320, 568), (667, 375), (1280, 500)] {
    tab.resize(width, height)
    tab.scroll_by(css(".sheet"), 0.0, 2000.0)
    wait(1s)
    bar = tab.bounding_box(css(".practice-bar"))
    expect tab.bounding_box(css(".top")).y < -50.0
    expect bar.y >= 0.0 and bar.y + bar.height <= F64(height)
    expect not bar.overlaps(tab.bounding_box(css(".footnote")))
    expect not tab.overflows_horizontally(css("html"))
  }
}

test "a phone held sideways shows all that's needed to play, with no scroll" {
  set_time_limit(120s)
  (width, height) = each((844, 390), (667, 375), (667, 331), (568, 320))
  tab = open_quietly()
  tab.set_reduced_motion(true)
  tab.resize(width, height)
  expect misplaced(tab, width, height) == []

  // The first of these hints has a run of three, which makes the longest warning.
  for (line, hint) in [(first_line, "Hint (3)"), (second_line, "Hint (2)")] {
    play_cards(tab, line)
    tab.click(hint)
    expect tab.has_text(css(".advice"), "You can step out now.")
    expect misplaced(tab, width, height) == []
  }

  pick(tab, "14")
  expect misplaced(tab, width, height) == []
  tab.click("Step out with 36")
  expect tab.is_visible("Next turn") and misplaced(tab, width, height) == []
}

// 667 by 331 and 844 by 340 are about what's left under a browser's own bar.
test "every screen of a whole game stays in view, on sideways phones of each size" {
  set_time_limit(120s)
  (width, height) = each((568, 320), (667, 331), (740, 360), (844, 340), (956, 440))
  tab = open_free_game(width)
  tab.set_reduced_motion(true)
  tab.resize(width, height)
  var game = Game(width), rng = random.new(width)
  while not game.is_over() {
    step = player.next_step(game, edit rng)
    take_on_page(tab, game, step)
    game.apply(step)
    expect misplaced(tab, width, height) == []
  }

  expect tab.is_visible("Look back")
  for part in ["html", ".top", "[role=tablist]", ".scorecard", ".sheet"] {
    expect not tab.overflows_horizontally(css(part))
  }
}

test "a practice and the final screen need no scroll on a phone held sideways" {
  set_time_limit(120s)
  tab = open_quietly()
  tab.set_reduced_motion(true)
  tab.resize(667, 375)
  play_whole_game(tab)
  expect tab.is_visible("Look back") and misplaced_sideways(tab) == []

  tab.click("Look back at turn 1")
  try_from(tab, 9)
  tab.click("Hint (free)")
  expect tab.has_text(css(".advice"), "You can step out now.")
  expect misplaced_sideways(tab) == []
  play_cards(tab, "14> 6> 14> 8>")
  tab.click("Step out with 78")
  expect misplaced_sideways(tab) == []

  // This hint has a run of three, which makes the longest warning.
  tab.click("Look back at turn 1")
  try_from(tab, 5)
  tab.click("Hint (free)")
  expect misplaced_sideways(tab) == []
}

test "the day's final screen fits a sideways phone with its longest words, after a tumble" {
  set_time_limit(120s)
  tab = open_quietly(best: 136)
  tab.set_reduced_motion(true)
  for moves in ["<17", "10> 19>"] {
    play_cards(tab, moves)
    tab.click("Next turn")
  }

  play_cards(tab, "13>")
  tab.click("Take the tumble")
  expect misplaced_sideways(tab) == []
}

test "a picked game's first screen fits a sideways phone, and so does its last, after a tumble" {
  set_time_limit(120s)
  tab = open_free_game(spare_seed)
  tab.set_reduced_motion(true)
  tab.resize(667, 375)
  deal_number(tab, "999999")
  expect tab.is_enabled("Game 999999") and misplaced_sideways(tab) == []
  for _ in 0..2 {
    play_safe_turn(tab)
    tab.click("Next turn")
  }

  play_cards(tab, "13>")
  tab.click("Take the tumble")
  expect tab.has_text(css(".rank"), "doesn't count") and misplaced_sideways(tab) == []
}
