import test_tabs { open_tab }
import ./helpers { play_whole_game }

test "the copied result has the date, each turn and the total" with test_tabs {
  tab = open_tab("/")
  play_whole_game(tab)
  tab.click("Copy result")
  expect tab.copied() == """
    Between Two Ropes, 2027-03-01
    🟩🟩⬜⬜ 36
    💥⬜⬜⬜ 0
    🟩⬜⬜⬜ 10
    Total: 46
    """
  expect tab.is_visible("Copied. Paste it to a friend!")
}
