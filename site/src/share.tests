import test_tabs { open_tab }
import ./helpers {
  first_line, open_free_game, play_cards, play_whole_game, second_line, trip_three_times,
}
import ./rules/board { Move }
import ./rules/fixtures { after_jumps, first_of_march }
import ./rules/game_number { seed_of }

// This test and the next have every way in which a turn can end.
test "a turn that scored has a green square for each line" {
  rows = [4, 8, 12, 16].map(jumps => {
    var turn = after_jumps(jumps)
    turn.step_out()
    row(turn)
  })

  expect rows == ["🟩⬜⬜⬜ 10", "🟩🟩⬜⬜ 36", "🟩🟩🟩⬜ 78", "🟩🟩🟩🟩 136"]
}

test "a turn that tripped has no green square, however many lines it finished" {
  for jumps in 0..16 {
    var turn = after_jumps(jumps)
    turn.jump(Move { slot: 4, side: :left })
    expect row(turn) == match jumps {
      0..=3 => "💥⬜⬜⬜ 0"
      4..=7 => "🟨💥⬜⬜ 0"
      8..=11 => "🟨🟨💥⬜ 0"
      else => "🟨🟨🟨💥 0"
    }
  }
}

test "the copied result has the date, each turn and the total" with test_tabs {
  tab = open_tab("/")
  play_whole_game(tab)
  tab.click("Copy result")
  expect tab.copied() == """
    Between Two Ropes, 2027-03-01
    🟩🟩⬜⬜ 36
    💥⬜⬜⬜ 0
    🟩⬜⬜⬜ 10
    Total: 46
    """
  expect tab.is_visible("Copied. Paste it to a friend!")
}

// This seed is from before games had numbers, and deals the same cards as the day's game.
test "a free game is copied without a date, and its lost lines are yellow" with test_tabs {
  tab = open_free_game(first_of_march)
  play_cards(tab, "{first_line} {second_line} 19>")
  tab.click("Next turn")
  play_cards(tab, "10> 19>")
  tab.click("Next turn")
  play_cards(tab, "<13 <8 3> 2>")
  tab.click("Step out with 10")
  tab.click("Copy result")
  expect tab.copied() == """
    Between Two Ropes, free play
    🟨🟨💥⬜ 0
    💥⬜⬜⬜ 0
    🟩⬜⬜⬜ 10
    Total: 10
    """
}

test "a free game that has a number is copied with it" with test_tabs {
  tab = open_free_game(seed_of(4821))
  trip_three_times(tab)
  tab.click("Copy result")
  expect (tab.copied() else "").starts_with("Between Two Ropes, game 4821\n")
}
