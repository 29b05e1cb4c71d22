import test_tabs { css, open_tab }
import ../helpers {
  first_line, go_to_second_of_march, open_quietly, play_cards, play_whole_game, text_of,
}

with test_tabs

test "the book has the lines that were scored, and none from a turn that tripped" {
  tab = open_tab("/")
  tab.click("Rhyme book")
  expect tab.count(css(".book article")) == 12 and tab.count(css(".book .line")) == 0
  tab.click("Close")
  play_whole_game(tab)
  tab.reload()
  tab.click("Rhyme book")
  expect tab.texts(css(".book .line")) == [
    "Granny's goat ate my coat,",
    "Henry's hen laid something square,",
    "Gave him quite a nasty stare.",
  ]
  expect text_of(tab, ".tally").starts_with("0 of 12 finished.")
}

test "a longer streak adds lines to a rhyme, and a shorter one takes none away" {
  tab = open_quietly(learned: `[["hen", 1], ["goat", 3]]`)
  play_whole_game(tab)
  tab.click("Rhyme book")
  expect tab.texts(css(".book .line")) == [
    "Granny's goat ate my coat,",
    "Burped a button, bought a boat,",
    "Sailed to town to see the queen,",
    "Henry's hen laid something square,",
    "Gave him quite a nasty stare.",
  ]
  expect text_of(tab, ".tally").starts_with("0 of 12 finished.")
}

test "a line that was jumped before a trip isn't kept" {
  tab = open_quietly()
  play_cards(tab, "{first_line} 2>")
  expect tab.is_visible("Tripped!")
  tab.click("Rhyme book")
  expect tab.count(css(".book article")) == 12 and tab.count(css(".book .line")) == 0
}

test "a whole rhyme ends the jumping, scores 136, and is finished in the book" {
  tab = open_tab("/")
  go_to_second_of_march(tab)
  play_cards(tab, "<7 <3 <7 8> 10> 8> 17> 12> 9> 11> <10 5> <16 <12 <4 <9")
  expect text_of(tab, ".advice") == "That's the whole rhyme! Step out and take a bow."
  expect tab.count(css(".hand button:disabled")) == 5
  tab.click("Step out with 136")
  expect text_of(tab, ".total b") == "136"
  tab.click("Rhyme book")
  expect text_of(tab, ".book .finished h3") == "Sammy Snail"
  expect text_of(tab, ".tally").starts_with("1 of 12 finished.")
}
