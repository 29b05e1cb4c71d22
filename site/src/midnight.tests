// When one day's game gives way to the next.
import test_tabs { BrowserTab, css, open_blank_tab, open_tab, wait }
import ./helpers {
  Played, hand, hand_after_one_jump, open_free_game, open_quietly, open_saved, opening_hand,
  par_line, pick, play_cards, play_until, play_whole_game, practise_first_turn, spare_seed, text_of,
  trip_three_times, try_from,
}

with test_tabs

const next_days_hand: List<Text> = ["3", "7", "7", "8", "12"]

fn open_in_zone(zone: Str) -> BrowserTab {
  tab = open_blank_tab()
  tab.set_time_zone(zone)
  tab.visit("/")
  tab
}

fn come_back_after(tab: BrowserTab, time: Duration) {
  tab.hide()
  wait(time)
  tab.show()
}

test "an open tab gets the new day's game, but not in the middle of the old one" {
  idle = open_tab("/", browser: "phone")
  busy = open_tab("/")
  pick(idle, "4")
  play_cards(busy, "4>")
  for tab in [idle, busy] { tab.hide() }
  wait(24h)
  for tab in [idle, busy] { tab.show() }
  expect hand(idle) == next_days_hand and idle.is_disabled(css(".give.left"))
  expect hand(busy) == hand_after_one_jump
}

// The clock starts at 22:00 on 28 February in Samoa, and it's 1 March in UTC throughout.
test "west of Greenwich, the day's game waits for the player's own midnight" {
  tab = open_in_zone("Pacific/Pago_Pago")
  expect hand(tab) == ["2", "7", "8", "16", "18"]
  come_back_after(tab, 110m)
  expect hand(tab) == ["2", "7", "8", "16", "18"]
  come_back_after(tab, 20m)
  expect hand(tab) == opening_hand
}

// The clock starts at 23:00 on 1 March on Kiritimati.
test "east of Greenwich, the next day's game comes while it's still the day before in UTC" {
  tab = open_in_zone("Pacific/Kiritimati")
  expect hand(tab) == opening_hand
  come_back_after(tab, 70m)
  expect hand(tab) == next_days_hand
  tab.reload()
  expect hand(tab) == next_days_hand
}

test "the old day's game can be finished after midnight, and is shared under its own date" {
  tab = open_quietly()
  play_cards(tab, "4>")
  come_back_after(tab, 24h)
  tab.click("Free play")
  tab.click("Today's game")
  expect hand(tab) == hand_after_one_jump
  trip_three_times(tab)
  tab.click("Copy result")
  expect (tab.copied() else "").starts_with("Between Two Ropes, 2027-03-01\n")
  come_back_after(tab, 1s)
  expect hand(tab) == next_days_hand
}

test "a reload after midnight keeps a half-played game, and a new visit gets the new day's" {
  tab = open_quietly()
  play_cards(tab, "4>")
  wait(24h)
  tab.reload()
  expect hand(tab) == hand_after_one_jump
  expect hand(open_tab("/")) == next_days_hand
}

test "a tab that was left on free play overnight has the new day's game" {
  tab = open_free_game(spare_seed)
  come_back_after(tab, 24h)
  tab.click("Today's game")
  expect hand(tab) == next_days_hand
}

test "a click on Today's game brings the new day's, in a tab that never left the screen" {
  tab = open_quietly()
  play_cards(tab, "4>")
  come_back_after(tab, 24h)
  trip_three_times(tab)
  tab.click("Today's game")
  expect hand(tab) == next_days_hand
}

// A screen reader may send a click with no pointer or key event.
test "a click alone on Today's game brings the new day's, unless the old one is half played" {
  tab = open_quietly()
  is_begun = each(false, true)
  if is_begun { play_cards(tab, "4>") }
  wait(24h)
  tab.fire_event("Today's game", "click")
  expect hand(tab) == if is_begun { hand_after_one_jump } else { next_days_hand }
}

type WayBack =
  | show_the_tab
  | reload
  | from_free_play
  | reload_in_free_play
  | click
  | click_alone
  | enter
  | space

fn go_back(tab: BrowserTab, way: WayBack) {
  match way {
    :show_the_tab => come_back_after(tab, 1s)
    :reload => tab.reload()
    :click => tab.click("Today's game")
    :click_alone => tab.fire_event("Today's game", "click")
    :enter | :space => tab.press_in("Today's game", way.name)
    :from_free_play | :reload_in_free_play => {
      tab.click("Free play")
      if way == :reload_in_free_play { tab.reload() }
      tab.click("Today's game")
    }
  }
}

test "every way back leads to the new day's game, but only once the old one isn't half played" {
  set_time_limit(120s)
  tab = open_quietly()
  played = each(Played.all)
  way = each(WayBack.all)
  play_until(tab, played)
  wait(24h)
  go_back(tab, way)
  if played == :begun {
    expect hand(tab) == opening_hand and tab.is_visible("Hint (2)")
    trip_three_times(tab)
    go_back(tab, way)
  }

  expect hand(tab) == next_days_hand and tab.is_visible("Hint (3)")
}

test "each kind of control does the same for a click alone as for a mouse's, after midnight" {
  by_mouse = open_saved(`{"free": {"seed": 2}}`)
  alone = open_saved(`{"free": {"seed": 2}}`, browser: "other")
  wait(24h)
  (card, left, right) = (css(".hand .fits:nth-of-type(2)"), css(".give.left"), css(".give.right"))
  controls = [
    "Today's game", "Hint (3)", card, left, "3, fits", right, "Rhyme book", "Close", "How to play",
    "Let's skip", "Free play", "Hint (3)", "New game", "Keep playing", "17, doesn't fit", left,
    "Next turn", "Today's game", "Sound",
  ]

  for control in controls {
    by_mouse.click(control)
    alone.fire_event(control, "click")
    expect alone.screen() == by_mouse.screen()
  }
}

test "midnight doesn't interrupt a practice, and the new day's game comes when it ends" {
  set_time_limit(120s)
  tab = open_quietly()
  play_whole_game(tab)
  practise_first_turn(tab)
  before = tab.screen()
  come_back_after(tab, 24h)
  expect tab.screen() == before and tab.is_enabled(css(".give.right"))
  way_out = each("Today's game", "Back to the game", "reload")
  if way_out == "reload" { tab.reload() } else { tab.click(way_out) }
  expect not tab.is_visible("Practice: scores nothing") and hand(tab) == next_days_hand
}

test "midnight doesn't interrupt a look back, or the practice that follows it" {
  set_time_limit(120s)
  tab = open_quietly()
  play_whole_game(tab)
  tab.click("Look back at turn 1")
  _ = par_line(tab)
  before = tab.screen()
  come_back_after(tab, 24h)
  expect tab.screen() == before
  if each(false, true) {
    try_from(tab, 1)
    tab.click("Look back at turn 2")
    tab.click("Close")
    expect hand(tab) == opening_hand and text_of(tab, ".total b") == "46"
    tab.click("Back to the game")
  } else {
    tab.click("Close")
  }

  expect hand(tab) == next_days_hand
}

test "a practice that runs past midnight doesn't by itself take away the day's result" {
  set_time_limit(120s)
  tab = open_quietly()
  play_whole_game(tab)
  practise_first_turn(tab)
  come_back_after(tab, 1m)
  wait(24h)
  tab.click("Back to the game")
  expect tab.is_visible("Final score: 46")
}
