import test_tabs { css }
import ../helpers { not_counted, open_new, open_quietly }

with test_tabs

test "How to play mentions looking back and practice" {
  tab = open_quietly()
  tab.click("How to play")
  expect ["Look back", "Try from here", "practice"].all(words => tab.has_text(css(".help"), words))
}

test "How to play mentions game numbers" {
  tab = open_new()
  tab.click("How to play")
  expect ["type a friend's number", not_counted].all(words => tab.has_text(css(".help"), words))
}
