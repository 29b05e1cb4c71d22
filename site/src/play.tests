import test_tabs { BrowserTab, css, open_blank_tab, open_tab, wait }
import ./helpers {
  first_line, hand, hand_after_one_jump, open_free_game, open_quietly, open_saved, opening_hand,
  par_line, pick, play_cards, play_whole_game, second_line, spare_seed, text_of, trip_three_times,
  try_from,
}
import ./rules/fixtures { first_of_march }

with test_tabs

const next_days_hand: List<Text> = ["3", "7", "7", "8", "12"]

fn open_in_zone(zone: Str) -> BrowserTab {
  tab = open_blank_tab()
  tab.set_time_zone(zone)
  tab.visit("/")
  tab
}

fn come_back_after(tab: BrowserTab, time: Duration) {
  tab.hide()
  wait(time)
  tab.show()
}

type Played = untouched | begun | finished

fn play_until(tab: BrowserTab, played: Played) {
  match played {
    :untouched => {}
    :begun => tab.click("Hint (3)")
    :finished => trip_three_times(tab)
  }
}

test "a reload keeps the game, and doesn't undo a trip" {
  tab = open_tab("/")
  play_cards(tab, first_line)
  tab.reload()
  expect hand(tab) == ["2", "2", "3", "13", "15"] and tab.is_visible("Step out with 10")
  play_cards(tab, "2>")
  tab.reload()
  expect tab.is_visible("Tripped!")
}

test "today's game and free play don't disturb each other, and a held card stays behind" {
  tab = open_tab("/")
  play_cards(tab, "4>")
  pick(tab, "12")
  tab.click("Free play")
  expect tab.is_visible("Step out in 4 beats") and tab.is_disabled(css(".give.left"))
  tab.click("New game")
  tab.click("Today's game")
  expect hand(tab) == hand_after_one_jump
}

test "a free game that's under way is only given up after a yes" {
  tab = open_tab("/")
  tab.click("Free play")
  play_cards(tab, "{tab.texts(css(".hand .fits b"))[0]}>")
  held = hand(tab)
  tab.click("New game")
  tab.click("Keep playing")
  tab.reload()
  expect hand(tab) == held
  tab.click("New game")
  tab.click("Deal again")
  expect hand(tab) != held and tab.is_visible("Step out in 4 beats")
}

test "after the day's game, a free game that was left half played is picked up again" {
  tab = open_free_game(2)
  play_cards(tab, "8>")
  held = hand(tab)
  tab.click("Today's game")
  trip_three_times(tab)
  tab.click("Keep skipping")
  expect hand(tab) == held and tab.is_visible("Step out in 3 beats")
}

test "a new visit starts with the day's game, whatever another tab is playing" {
  free = open_free_game(2)
  expect hand(open_tab("/")) == opening_hand
  expect hand(free) == ["8", "9", "10", "16", "17"]
}

test "the best score outlasts a worse game, and the day's game can't be played twice" {
  tab = open_tab("/")
  play_whole_game(tab)
  expect text_of(tab, ".rank") == "You're finding your feet. That's your best so far."
  tab.click("Keep skipping")
  trip_three_times(tab)
  expect text_of(tab, ".rank") == "Scraped knees all round. Your best is 46."
  tab.click("Today's game")
  expect tab.is_visible("Final score: 46")
  tab.click("Keep skipping")
  expect tab.is_visible("Step out in 4 beats")
}

test "a better game raises the best score, but only once it's finished" {
  tab = open_quietly(best: 20)
  play_cards(tab, "{first_line} {second_line}")
  tab.click("Step out with 36")
  expect text_of(tab, ".total dd") == "36 best 20"
  tab.click("Next turn")
  play_cards(tab, "10> 19>")
  tab.click("Next turn")
  play_cards(tab, "3>")
  tab.reload()
  expect text_of(tab, ".total dd") == "36 best 36"
}

test "each way to deal a free game keeps the best score, the rhyme book and today's game" {
  tab = open_quietly()
  play_whole_game(tab)
  tab.click("Keep skipping")
  for button in ["New game", "Play again", "Keep skipping"] {
    dealt = hand(tab)
    trip_three_times(tab)
    if button == "Keep skipping" { tab.click("Today's game") }
    tab.click(button)
    tab.reload()
    expect hand(tab) != dealt
      and text_of(tab, ".scorecard dd") == "0 in the pot | – | – | 0 best 46"
    tab.click("Rhyme book")
    expect tab.count(css(".book .line")) == 3
    tab.click("Close")
  }

  tab.click("Today's game")
  expect tab.is_visible("Final score: 46")
}

test "two tabs take turns at one game, and neither plays a card that has changed" {
  first = open_tab("/")
  second = open_tab("/")
  pick(second, "4")
  play_cards(first, "4>")
  wait(100ms)
  expect second.is_disabled(css(".give.right"))
  play_cards(second, "12>")
  wait(100ms)
  expect hand(first) == ["2", "2", "5", "13", "17"]
}

test "an open tab gets the new day's game, but not in the middle of the old one" {
  idle = open_tab("/", browser: "phone")
  busy = open_tab("/")
  pick(idle, "4")
  play_cards(busy, "4>")
  for tab in [idle, busy] { tab.hide() }
  wait(24h)
  for tab in [idle, busy] { tab.show() }
  expect hand(idle) == next_days_hand and idle.is_disabled(css(".give.left"))
  expect hand(busy) == hand_after_one_jump
}

// The clock starts at 22:00 on 28 February in Samoa, and it's 1 March in UTC throughout.
test "west of Greenwich, the day's game waits for the player's own midnight" {
  tab = open_in_zone("Pacific/Pago_Pago")
  expect hand(tab) == ["2", "7", "8", "16", "18"]
  come_back_after(tab, 110m)
  expect hand(tab) == ["2", "7", "8", "16", "18"]
  come_back_after(tab, 20m)
  expect hand(tab) == opening_hand
}

// The clock starts at 23:00 on 1 March on Kiritimati.
test "east of Greenwich, the next day's game comes while it's still the day before in UTC" {
  tab = open_in_zone("Pacific/Kiritimati")
  expect hand(tab) == opening_hand
  come_back_after(tab, 70m)
  expect hand(tab) == next_days_hand
  tab.reload()
  expect hand(tab) == next_days_hand
}

test "the old day's game can be finished after midnight, and is shared under its own date" {
  tab = open_quietly()
  play_cards(tab, "4>")
  come_back_after(tab, 24h)
  tab.click("Free play")
  tab.click("Today's game")
  expect hand(tab) == hand_after_one_jump
  trip_three_times(tab)
  tab.click("Copy result")
  expect (tab.copied() else "").starts_with("Between Two Ropes, 2027-03-01\n")
  come_back_after(tab, 1s)
  expect hand(tab) == next_days_hand
}

test "a reload after midnight keeps a half-played game, and a new visit gets the new day's" {
  tab = open_quietly()
  play_cards(tab, "4>")
  wait(24h)
  tab.reload()
  expect hand(tab) == hand_after_one_jump
  expect hand(open_tab("/")) == next_days_hand
}

test "a tab that was left on free play overnight has the new day's game" {
  tab = open_free_game(spare_seed)
  come_back_after(tab, 24h)
  tab.click("Today's game")
  expect hand(tab) == next_days_hand
}

test "a click on Today's game brings the new day's, in a tab that never left the screen" {
  tab = open_quietly()
  play_cards(tab, "4>")
  come_back_after(tab, 24h)
  trip_three_times(tab)
  tab.click("Today's game")
  expect hand(tab) == next_days_hand
}

// A screen reader may send a click with no pointer or key event.
test "a click alone on Today's game brings the new day's, unless the old one is half played" {
  tab = open_quietly()
  is_begun = each(false, true)
  if is_begun { play_cards(tab, "4>") }
  wait(24h)
  tab.fire_event("Today's game", "click")
  expect hand(tab) == if is_begun { hand_after_one_jump } else { next_days_hand }
}

type WayBack =
  | show_the_tab
  | reload
  | from_free_play
  | reload_in_free_play
  | click
  | click_alone
  | enter
  | space

fn go_back(tab: BrowserTab, way: WayBack) {
  match way {
    :show_the_tab => come_back_after(tab, 1s)
    :reload => tab.reload()
    :click => tab.click("Today's game")
    :click_alone => tab.fire_event("Today's game", "click")
    :enter | :space => tab.press_in("Today's game", way.name)
    :from_free_play | :reload_in_free_play => {
      tab.click("Free play")
      if way == :reload_in_free_play { tab.reload() }
      tab.click("Today's game")
    }
  }
}

test "every way back leads to the new day's game, but only once the old one isn't half played" {
  set_time_limit(120s)
  tab = open_quietly()
  played = each(Played.all)
  way = each(WayBack.all)
  play_until(tab, played)
  wait(24h)
  go_back(tab, way)
  if played == :begun {
    expect hand(tab) == opening_hand and tab.is_visible("Hint (2)")
    trip_three_times(tab)
    go_back(tab, way)
  }

  expect hand(tab) == next_days_hand and tab.is_visible("Hint (3)")
}

test "each kind of control does the same for a click alone as for a mouse's, after midnight" {
  by_mouse = open_saved(`{"free": {"seed": 2}}`)
  alone = open_saved(`{"free": {"seed": 2}}`, browser: "other")
  wait(24h)
  (card, left, right) = (css(".hand .fits:nth-of-type(2)"), css(".give.left"), css(".give.right"))
  controls = [
    "Today's game", "Hint (3)", card, left, "3, fits", right, "Rhyme book", "Close", "How to play",
    "Let's skip", "Free play", "Hint (3)", "New game", "Keep playing", "17, doesn't fit", left,
    "Next turn", "Today's game", "Sound",
  ]

  for control in controls {
    by_mouse.click(control)
    alone.fire_event(control, "click")
    expect alone.screen() == by_mouse.screen()
  }
}

// A tab that's frozen doesn't hear what another one saves.
test "a tab that's behind can't undo a trip, or lose what another has earned" {
  tab = open_quietly()
  elsewhere = """
    \{"free": \{"seed": {spare_seed}}, "best": 50, "learned": [["goat", 2]],
     "dailies": [\{"seed": {first_of_march}, "steps": [\{"jump": \{"slot": 1, "side": "left"}}]}]}
    """
  tab.store(:local, "progress", elsewhere, is_heard: false)
  play_cards(tab, "4>")
  expect tab.is_visible("Tripped!") and text_of(tab, ".total dd") == "0 best 50"
  tab.click("Rhyme book")
  expect tab.count(css(".book .line")) == 2
}

test "a tab that's behind can deal a free game without losing a newer best score" {
  tab = open_free_game(2)
  tab.store(:local, "progress", `{"free": {"seed": 2}, "best": 50}`, is_heard: false)
  tab.click("New game")
  tab.reload()
  expect text_of(tab, ".total dd") == "0 best 50"
}

test "a tab that's behind doesn't deal over a free game that another has begun" {
  tab = open_free_game(spare_seed)
  trip_three_times(tab)
  elsewhere = """
    \{"free": \{"seed": {first_of_march}, "steps": [\{"jump": \{"slot": 0, "side": "right"}}]}}
    """
  tab.store(:local, "progress", elsewhere, is_heard: false)
  tab.click("Play again")
  expect hand(tab) == hand_after_one_jump
}

test "a yes gives up only the game that was asked about" {
  asking = open_free_game(2)
  play_cards(asking, "8>")
  asking.click("New game")

  other = open_tab("/")
  for button in ["Free play", "New game", "Deal again", "Hint (3)"] { other.click(button) }
  begun = hand(other)
  asking.click("Deal again")
  expect hand(asking) == begun and asking.is_visible("Hint (2)")
}

// It tabs to the buttons and doesn't name them, so that it tries any that's added later.
test "no button of a tab that's behind changes the free game that another is playing" {
  set_time_limit(120s)
  tab = open_free_game(spare_seed)
  played = each(Played.all)
  play_until(tab, played)
  if each(false, true) {
    tab.click("Today's game")
    play_until(tab, played)
  }

  here = tab.stored(:local, "progress")
  elsewhere = `{"seed":2,"steps":["hint"]}`
  for position in 0..tab.count(css("button:enabled")) {
    tab.store(:local, "progress", here)
    tab.store(:local, "sound", "false")
    tab.reload()
    tab.focus(css("[role=tab][aria-selected=true]"))
    for _ in 0..position { tab.press("tab") }

    tab.store(:local, "progress", "\{\"free\":{elsewhere}}", is_heard: false)
    tab.press("enter")
    if tab.is_visible("Deal again") { tab.click("Deal again") }
    expect (tab.stored(:local, "progress") else "").contains(elsewhere)
  }
}

test "the game can be played when what's saved is nonsense, or nothing can be saved" {
  tab = open_tab("/")
  tab.store(:local, "progress", "\{\"free\": 7")
  tab.reload()
  expect hand(tab) == opening_hand
  tab.set_storage_full(true)
  play_cards(tab, first_line)
  expect tab.is_visible("Step out with 10")
}

fn practise_first_turn(tab: BrowserTab) {
  tab.click("Look back at turn 1")
  try_from(tab, 1)
  play_cards(tab, "4>")
  pick(tab, "12")
}

test "midnight doesn't interrupt a practice, and the new day's game comes when it ends" {
  set_time_limit(120s)
  tab = open_quietly()
  play_whole_game(tab)
  practise_first_turn(tab)
  before = tab.screen()
  come_back_after(tab, 24h)
  expect tab.screen() == before and tab.is_enabled(css(".give.right"))
  way_out = each("Today's game", "Back to the game", "reload")
  if way_out == "reload" { tab.reload() } else { tab.click(way_out) }
  expect not tab.is_visible("Practice: scores nothing") and hand(tab) == next_days_hand
}

test "midnight doesn't interrupt a look back, or the practice that follows it" {
  set_time_limit(120s)
  tab = open_quietly()
  play_whole_game(tab)
  tab.click("Look back at turn 1")
  _ = par_line(tab)
  before = tab.screen()
  come_back_after(tab, 24h)
  expect tab.screen() == before
  if each(false, true) {
    try_from(tab, 1)
    tab.click("Look back at turn 2")
    tab.click("Close")
    expect hand(tab) == opening_hand and text_of(tab, ".total b") == "46"
    tab.click("Back to the game")
  } else {
    tab.click("Close")
  }

  expect hand(tab) == next_days_hand
}

test "a practice that runs past midnight doesn't by itself take away the day's result" {
  set_time_limit(120s)
  tab = open_quietly()
  play_whole_game(tab)
  practise_first_turn(tab)
  come_back_after(tab, 1m)
  wait(24h)
  tab.click("Back to the game")
  expect tab.is_visible("Final score: 46")
}

test "another tab can play on or deal again, without interrupting a look back or a practice" {
  tab = open_free_game(first_of_march)
  play_cards(tab, "<17")
  other = open_tab("/")
  other.click("Free play")
  tab.click("Look back")
  other.click("Next turn")
  wait(100ms)
  expect tab.is_visible("Beat 1 lost a safe line.")

  tab.click("Close")
  practise_first_turn(tab)
  play_cards(other, "10>")
  wait(100ms)
  expect text_of(tab, ".scorecard dd") == "0 tripped | 1 in the pot | – | 0"
  expect text_of(tab, ".hand [aria-pressed=true]") == "12"

  tab.click("Look back at turn 1")
  for button in ["New game", "Deal again"] { other.click(button) }
  wait(100ms)
  expect par_line(tab).ends_with(" 78.")
  try_from(tab, 1)
  expect hand(tab) == opening_hand and text_of(tab, ".sheet h2") == "Henry's Hen"
  tab.click("Back to the game")
  expect hand(tab) == hand(other) and hand(tab) != opening_hand
}

test "a picked game's final screen says that it doesn't count, above or below the best" {
  best = each(20, 50)
  tab = open_saved("""
    \{"free": \{"seed": {first_of_march}, "origin": "picked"}, "best": {best}}
    """)
  tab.click("Free play")
  play_whole_game(tab)
  expect text_of(tab, ".rank")
    == "You're finding your feet. A game picked by number doesn't count toward your best."
  expect text_of(tab, ".total dd") == "46 best {best}"
}
