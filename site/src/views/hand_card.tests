import random
import test_tabs { BrowserTab, css, open_blank_tab, open_tab }
import ../helpers {
  first_line, hand, hand_after_one_jump, opening_hand, picked_up, play_cards, second_line, text_of,
}

with test_tabs

fn drag_sideways(tab: BrowserTab, card: Str, pixels: F64) {
  tab.point_at(card, 30.0, 40.0)
  tab.pointer_down()
  tab.point_at(card, 30.0 + pixels, 40.0)
  tab.pointer_up()
}

test "a swipe gives a card to the turner on that side, and a wobbly click only picks it up" {
  tab = open_tab("/")
  drag_sideways(tab, "4, fits", 90.0)
  expect text_of(tab, ".queue b") == "2 | 12 | 6 | 20 | 18 | 6"
  drag_sideways(tab, "17, fits", -90.0)
  expect text_of(tab, ".queue b") == "12 | 6 | 11 | 20 | 18 | 6"
  expect text_of(tab, ".advice") == "Pick a card between 12 and 20."
  drag_sideways(tab, "13, fits", 10.0)
  expect picked_up(tab) == "13"
}

test "swiping a card that doesn't fit gives a warning, and not a trip" {
  tab = open_tab("/")
  drag_sideways(tab, "13, doesn't fit", 90.0)
  expect text_of(tab, ".advice") == "13 isn't between 2 and 9. Play it and you'll trip!"
}

test "a finger's swipe plays the card, unless it's interrupted" {
  tab = open_blank_tab()
  tab.add_touch_screen()
  tab.visit("/")
  tab.finger_down("4, fits", 30.0, 40.0)
  tab.finger_move("4, fits", 130.0, 40.0)
  tab.cancel_touch()
  expect hand(tab) == opening_hand and text_of(tab, ".dragged") == ""
  tab.finger_down("4, fits", 30.0, 40.0)
  tab.finger_move("4, fits", 130.0, 40.0)
  tab.finger_up()
  expect hand(tab) == hand_after_one_jump
}

// The hand is 2, 2, 14, 14 and 19, and the pot is 36.
fn open_phone_at_36() -> BrowserTab {
  tab = open_blank_tab()
  tab.add_touch_screen()
  tab.store(:local, "sound", "false")
  tab.set_reduced_motion(true)
  tab.resize(390, 844)
  tab.visit("/")
  play_cards(tab, "{first_line} {second_line}")
  tab
}

fn card_at(position: Int) -> Text { css(".hand button:nth-of-type({position})") }

fn expect_nothing_played(tab: BrowserTab) {
  expect hand(tab) == ["2", "2", "14", "14", "19"] and text_of(tab, ".pot") == "36"
  expect text_of(tab, ".hand [aria-pressed=true], .dragged") == ""
}

fn expect_one_finger_plays(tab: BrowserTab) {
  tab.finger_down(card_at(3), 30.0, 40.0)
  tab.finger_move(card_at(3), -40.0, 40.0)
  tab.finger_up()
  expect text_of(tab, ".pot") == "45"
}

test "a pinch on two cards plays neither" {
  set_time_limit(120s)
  tab = open_phone_at_36()
  tab.finger_down(card_at(3), 30.0, 40.0, finger: 1)
  tab.finger_down(card_at(4), 30.0, 40.0, finger: 2)
  tab.finger_move(card_at(3), -40.0, 40.0, finger: 1)
  tab.finger_move(card_at(4), 100.0, 40.0, finger: 2)
  for finger in [1, 2] { tab.finger_up(finger: finger) }
  expect_nothing_played(tab)
  expect_one_finger_plays(tab)
}

test "a pinch with one finger above the hand plays nothing, whichever lands or lifts first" {
  set_time_limit(120s)
  tab = open_phone_at_36()
  targets = [card_at(3), css(".advice")]
  for finger in each([1, 2], [2, 1]) {
    tab.finger_down(targets[finger - 1], 30.0, 20.0, finger: finger)
  }

  tab.finger_move(targets[0], -40.0, 20.0, finger: 1)
  tab.finger_move(targets[1], 100.0, 20.0, finger: 2)
  for finger in each([1, 2], [2, 1]) { tab.finger_up(finger: finger) }
  expect_nothing_played(tab)
  expect_one_finger_plays(tab)
}

// Fingers land, slide and lift in any order, but none lifts until a second has landed. Some of the
// slides scroll or zoom, after which the page hears no more from those pointers.
test "once two fingers are down, nothing that fingers do plays or picks up a card until all lift" {
  set_time_limit(120s)
  tab = open_phone_at_36()

  // A dragged card may cover any of these, so they're aimed at as points of the whole page.
  page = css(".page")
  places = tab.bounding_boxes(css(".hand button, .give.left, .advice"))
    .map(box => (box.x + box.width / 2.0, box.y + box.height / 2.0))
  var rng = random.new(each(1, 2, 3))
  for round in 0..8 {
    // With a card picked up, a tap on "Give to Dot" would play it.
    is_holding = round % 2 == 1
    if is_holding { tab.press("3") }
    var down = Map<Int, (F64, F64)>(), were_two = false, moves = 0
    while not (were_two and down.is_empty()) {
      finger = 1 + rng.below(3)
      moves += 1
      if down.get(finger) is some((x, y)) {
        if were_two and (moves > 10 or rng.chance(0.5)) {
          tab.finger_up(finger: finger)
          _ = down.swap_remove(finger)
        } else {
          (across, up) = [(-70.0, 0.0), (70.0, 0.0), (0.0, 30.0)][rng.below(3)]
          tab.finger_move(page, (x + across).clamp(1.0, 389.0), y - up, finger: finger)
        }
      } else if moves <= 10 or not were_two {
        (x, y) = places[rng.below(places.size)]
        tab.finger_down(page, x, y, finger: finger)
        down[finger] = (x, y)
        if down.size > 1 { were_two = true }
      }

      if were_two { expect tab.count(css(".dragged")) == 0 }
    }

    expect tab.count(css(".hand [aria-pressed=true]")) == if is_holding { 1 } else { 0 }
    if is_holding { tab.press("3") }
    expect_nothing_played(tab)
  }

  expect_one_finger_plays(tab)
}

test "the mouse, the keys and a tap work after a pinch" {
  set_time_limit(120s)
  tab = open_phone_at_36()
  for finger in [1, 2] { tab.finger_down(card_at(finger), 30.0, 40.0, finger: finger) }
  for finger in [1, 2] { tab.finger_up(finger: finger) }
  match each("swipe", "click", "keys", "tap") {
    "swipe" => drag_sideways(tab, card_at(3), -70.0)
    "click" => play_cards(tab, "<14")
    "keys" => for target in [card_at(3), css(".give.left")] { tab.press_in(target, "enter") }
    else => for target in [card_at(3), css(".give.left")] { tab.tap(target) }
  }

  expect text_of(tab, ".pot") == "45"
}
