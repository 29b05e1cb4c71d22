import test_tabs { BrowserTab, css, wait }
import ../helpers {
  first_line, go_to_second_of_march, open_free_game, open_quietly, par_line, play_cards,
  play_whole_game, second_line, shown_moves, text_of, trip_three_times,
}
import ../rules/fixtures { first_of_march }

with test_tabs

// A row of the look back that's open: its beat, the ropes, the hand, the safe beats and the deed.
fn beat_row(tab: BrowserTab, beat: Int) -> Text {
  row = ".beats tbody tr:nth-child({beat})"
  text_of(tab, "{row} td:nth-child(-n+5), {row} .did, {row} .slip")
}

fn gamble_and_look_back(tab: BrowserTab) {
  play_cards(tab, "{first_line} {second_line} <14 <14")
  tab.click("Take the tumble")
  tab.click("Look back")
}

test "a gamble that was lost has a row for each beat, and no slip" {
  tab = open_quietly()
  gamble_and_look_back(tab)
  expect text_of(tab, ".verdict") == "You gambled your 36 on 2 safe beats."
  expect par_line(tab) == "With every card known, this deal could score 78."
  expect tab.count(css(".beats tbody tr")) == 11 and tab.count(css(".slip")) == 0
  expect beat_row(tab, 9) == "9 | 12 | 17 | 2 2 14 14 19 | 2 | 14 to Dot"
  expect beat_row(tab, 11) == "11 | 11 | 17 | 2 2 6 8 19 | 0 | Tripped, as nothing fitted"
}

test "a trip on the first beat is a slip" {
  tab = open_quietly()
  play_cards(tab, "<17")
  tab.click("Look back")
  expect text_of(tab, ".verdict") == "Beat 1 lost a safe line."
  expect tab.count(css(".beats tbody tr")) == 1
  expect beat_row(tab, 1)
    == "1 | 2 | 9 | 2 4 12 13 17 | 4 | Tripped on 17 | Slip: 4 to Moe was safe."
}

test "a slip is marked though luck rescued it, and the verdict names the last one" {
  tab = open_quietly()
  play_cards(tab, "<17")
  tab.click("Next turn")
  play_cards(tab, "10> 2> 4>")
  tab.click("Take the tumble")
  tab.click("Look back")
  expect text_of(tab, ".verdict") == "Beat 2 lost a safe line."
  expect par_line(tab) == "With every card known, this deal could score 36."
  expect [1, 2, 3, 4].map(beat => beat_row(tab, beat)) == [
    "1 | 1 | 16 | 2 4 5 10 13 | 4 | 10 to Moe | Slip: 2 to Moe was safe.",
    "2 | 1 | 18 | 2 4 5 13 19 | 3 | 2 to Moe | Slip: 4 to Moe was safe.",
    "3 | 1 | 10 | 4 5 10 13 19 | 1 | 4 to Moe",
    "4 | 1 | 4 | 5 6 10 13 19 | 0 | Tripped, as nothing fitted",
  ]
}

test "the scorecard looks back at a finished turn during a later one, even after a reload" {
  tab = open_quietly()
  expect tab.count(css(".scorecard button")) == 0
  play_cards(tab, "{first_line} {second_line}")
  tab.click("Step out with 36")
  tab.click("Next turn")
  play_cards(tab, "10>")
  tab.reload()
  expect tab.count(css(".scorecard button")) == 1 and not tab.is_visible("Look back")
  tab.click("Look back at turn 1")
  expect text_of(tab, ".verdict") == "The next line wasn't safe."
  expect beat_row(tab, 9) == "9 | 12 | 17 | 2 2 14 14 19 | 2 | Stepped out"
}

test "the final screen looks back at the third turn, and the scorecard at each" {
  tab = open_free_game(first_of_march)
  play_whole_game(tab)
  for (button, title, rows) in [
    ("Look back", "Turn 3: Granny's Goat", 5),
    ("Look back at turn 1", "Turn 1: Henry's Hen", 9),
    ("Look back at turn 2", "Turn 2: Captain Custard", 2),
    ("Look back at turn 3", "Turn 3: Granny's Goat", 5),
  ] {
    tab.click(button)
    expect text_of(tab, "dialog h2") == title and tab.count(css(".beats tbody tr")) == rows
    tab.click("Close")
  }
}

test "stepping out is judged by the next line, if there is one" {
  (moves, pot, said) = each(
    ("<7 <3 7> 10>", 10, "The next line was safe, and worth 36."),
    ("<7 <3 <7 8> 10> 8> 17> 12> 9> 11> <10 5> <16 <12 <4 <9", 136, "You finished the rhyme."),
  )
  tab = open_quietly()
  go_to_second_of_march(tab)
  play_cards(tab, moves)
  tab.click("Step out with {pot}")
  tab.click("Look back")
  expect text_of(tab, ".verdict") == said
  expect par_line(tab) == "With every card known, this deal could score 136."
  expect tab.count(css(".beats tbody tr")) == moves.words().list().size + 1
}

test "the moves that are shown score the par, when they're played in a fresh game" {
  (tab, fresh) = (open_quietly(), open_quietly(browser: "other"))
  gamble_and_look_back(tab)
  expect par_line(tab).ends_with(" 78.") and not tab.is_visible("Then step out.")
  play_cards(fresh, shown_moves(tab))
  expect tab.is_visible("Then step out.") and fresh.is_visible("Step out with 78")
}

// These are 93 and 166 days after 1 March.
test "the par comes on 2 June and 14 August, when trying every run would take too long" {
  (days, score) = each((93, 136), (166, 78))
  tab = open_quietly()
  wait(24h * days)
  tab.reload()
  trip_three_times(tab)
  tab.click("Look back")
  expect par_line(tab) == "With every card known, this deal could score {score}."
}

test "the game's keys do nothing while a look back is open" {
  tab = open_quietly()
  play_cards(tab, "<17")
  tab.click("Next turn")
  play_cards(tab, "10> 13> 4> 2>")
  expect tab.is_visible("Step out with 10")
  before = tab.screen()
  tab.press_in("Look back at turn 1", "enter")
  _ = par_line(tab)
  open = tab.screen()
  for key in ["1", "right", "s", "h"] { tab.press(key) }
  expect tab.screen() == open and tab.is_visible("Beat 1 lost a safe line.")
  tab.press("escape")
  expect tab.screen() == before and tab.is_focused("Look back at turn 1")
}

test "all of a look back can be read with no sideways scroll, on a screen of any width" {
  set_time_limit(120s)
  tab = open_quietly()
  tab.set_reduced_motion(true)
  gamble_and_look_back(tab)
  _ = par_line(tab)
  tab.click("Show me how")
  for width in [320, 390, 667, 735, 736, 1024] {
    tab.resize(width, 640)
    for part in ["html", "dialog", ".beats"] { expect not tab.overflows_horizontally(css(part)) }
    boxes = tab.bounding_boxes(css("dialog :is(.verdict, .par, .how li, .mini, .did, button)"))
    for index, box in boxes {
      expect box.x >= 8.0 and box.x + box.width <= F64(width) - 8.0
      expect boxes[..index].filter(other => other.overlaps(box)) == []
    }
  }
}
