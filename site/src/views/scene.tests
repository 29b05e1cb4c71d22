import test_tabs { BrowserTab, css, open_tab }
import ../helpers { pick, play_cards, text_of }

with test_tabs

// The number that a curve stands for, read from its shape. A path is "M x y Q x y x y", 1 peaks at
// y = 292, and each number is 14 higher than the last.
fn height_of(tab: BrowserTab, selector: Str) -> Int {
  path = tab.attribute(css(selector), "d") else panic("there's no path")
  numbers = path.words().list().filter_map(word => word.to_int())
  peak = (numbers[1] + numbers[3]) / 2
  1 + (292 - peak) / 14
}

test "each rope is drawn as high as its number, and they can cross" {
  tab = open_tab("/")
  expect height_of(tab, ".rope.left") == 2 and height_of(tab, ".rope.right") == 9
  play_cards(tab, "<4")
  expect height_of(tab, ".rope.left") == 12 and height_of(tab, ".rope.right") == 9
  expect text_of(tab, ".tag.left") == "12" and text_of(tab, ".tag.right") == "9"
}

test "the chosen card is drawn at its own height, and stays there if it trips" {
  tab = open_tab("/")
  expect tab.count(css(".tried")) == 0
  pick(tab, "13")
  expect height_of(tab, ".tried") == 13 and text_of(tab, ".tag.you") == "13"
  tab.click(css(".give.left"))
  expect height_of(tab, ".tried") == 13 and tab.count(css(".player.tripped")) == 1
}

test "each jump gets its beat of the rhyme" {
  tab = open_tab("/")
  play_cards(tab, "4>")
  expect text_of(tab, ".chant") == "Henry's"
  play_cards(tab, "12> 17> 5> 15>")
  expect text_of(tab, ".chant") == "Gave him"
}

test "the shaded gap goes out along one rope and back along the other" {
  tab = open_tab("/")
  expect tab.attribute(css(".gap"), "d") == "M -330 159 Q 0 397 330 159 Q 0 201 -330 159 Z"
  expect tab.attribute(css(".rope.left"), "d") == "M -330 159 Q 0 397 330 159"
  expect tab.attribute(css(".rope.right"), "d") == "M -330 159 Q 0 201 330 159"
}
