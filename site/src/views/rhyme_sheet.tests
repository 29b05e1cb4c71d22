import test_tabs { open_tab }
import ../helpers { first_line, play_cards, text_of }

with test_tabs

test "the rhyme shows only the beats that have been jumped, and breaks off at a trip" {
  tab = open_tab("/")
  expect text_of(tab, ".prize b") == "10 | 36 | 78 | 136"
  play_cards(tab, "{first_line} 15>")
  expect text_of(tab, ".said") == "Henry's | hen laid | something | square, | Gave him"
  expect text_of(tab, ".done .prize") == "4 beats: 10 points"
  play_cards(tab, "19>")
  expect text_of(tab, ".sheet li:nth-of-type(2) .words") == "Gave him Oof!"
}
