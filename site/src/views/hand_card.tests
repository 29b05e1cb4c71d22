import test_tabs { BrowserTab, open_blank_tab, open_tab }
import ../helpers { hand, text_of }

with test_tabs

fn drag_sideways(tab: BrowserTab, card: Str, pixels: F64) {
  tab.point_at(card, 30.0, 40.0)
  tab.pointer_down()
  tab.point_at(card, 30.0 + pixels, 40.0)
  tab.pointer_up()
}

test "a swipe gives a card to the turner on that side, and a wobbly click only picks it up" {
  tab = open_tab("/")
  drag_sideways(tab, "4, fits", 90.0)
  expect text_of(tab, ".queue b") == "2 | 12 | 6 | 20 | 18 | 6"
  drag_sideways(tab, "17, fits", -90.0)
  expect text_of(tab, ".queue b") == "12 | 6 | 11 | 20 | 18 | 6"
  expect text_of(tab, ".advice") == "Pick a card between 12 and 20."
  drag_sideways(tab, "13, fits", 10.0)
  expect text_of(tab, ".hand [aria-pressed=true]") == "13"
}

test "swiping a card that doesn't fit gives a warning, and not a trip" {
  tab = open_tab("/")
  drag_sideways(tab, "13, doesn't fit", 90.0)
  expect text_of(tab, ".advice") == "13 isn't between 2 and 9. Play it and you'll trip!"
}

test "a finger's swipe plays the card, unless it's interrupted" {
  tab = open_blank_tab()
  tab.add_touch_screen()
  tab.visit("/")
  tab.finger_down("4, fits", 30.0, 40.0)
  tab.finger_move("4, fits", 130.0, 40.0)
  tab.cancel_touch()
  expect hand(tab) == ["2", "4", "12", "13", "17"] and text_of(tab, ".dragged") == ""
  tab.finger_down("4, fits", 30.0, 40.0)
  tab.finger_move("4, fits", 130.0, 40.0)
  tab.finger_up()
  expect hand(tab) == ["2", "5", "12", "13", "17"]
}
