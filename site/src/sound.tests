import test_tabs { BrowserTab, open_tab }
import ./helpers { first_line, play_cards, try_from }

test "turning the sound off is remembered" with test_tabs {
  tab = open_tab("/")
  expect tab.attribute("Sound", "aria-pressed") == "true"
  tab.click("Sound")
  tab.reload()
  expect tab.attribute("Sound", "aria-pressed") == "false"
}

type FakeSpeaker {}

FakeSpeaker is Speaker {
  fn play(self, _frequencies: [F64], _seconds_apart: F64) {}
}

fn notes_played() -> List<List<F64>> { Speaker.play.calls.map(call => call.args.frequencies) }

fn step_out_and_then_trip(tab: BrowserTab) {
  play_cards(tab, first_line)
  tab.click("Step out with 10")
  tab.click("Next turn")
  play_cards(tab, "10> 19>")
  expect tab.is_visible("Tripped!")
}

test "each jump, a step out and a trip play their notes" with test_tabs, Speaker = FakeSpeaker {} {
  step_out_and_then_trip(open_tab("/"))
  expect notes_played()
    == [[g, g], [e, a], [g, g], [e, e], [c, e, g, high_c], [g, g], [311.13, 293.66, 277.18, 196.0]]
}

test "with the sound switched off, nothing sounds" with test_tabs, Speaker = FakeSpeaker {} {
  tab = open_tab("/")
  tab.click("Sound")
  if each(false, true) { tab.reload() }
  step_out_and_then_trip(tab)
  expect notes_played() == []
}

test "the switch works both ways in the middle of a turn" with test_tabs, Speaker = FakeSpeaker {} {
  tab = open_tab("/")
  for move in first_line.words() {
    play_cards(tab, move)
    tab.click("Sound")
  }

  expect notes_played() == [[g, g], [g, g]]
}

test "a practice sounds as a game does" with test_tabs, Speaker = FakeSpeaker {} {
  tab = open_tab("/")
  play_cards(tab, first_line)
  tab.click("Step out with 10")
  tab.click("Look back")
  try_from(tab, 3)
  play_cards(tab, "17> 5>")
  tab.click("Step out with 10")
  expect notes_played()[5..] == [[g, g], [e, e], [c, e, g, high_c]]
}
