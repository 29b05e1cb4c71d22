// A test's clock starts on 1 March 2027, and these are the cards of that day's game.
//
//   Turn   Dot's queue     Moe's queue     Hand            Draws
//   1      2 12 6 11 11    9 20 18 6 17    2 4 12 13 17    5 2 3 15 19 3 14 14 6 8 19 7
//   2      1 5 9 16 8      16 18 10 4 9    2 4 5 10 13     19 10 6 16 17 8 17 3
//   3      15 10 1 4 11    7 9 8 13 12     3 8 9 13 19     18 15 2 4 11 12 4 7
import test_tabs { BrowserTab, becomes_true, css, open_blank_tab, wait }
import ./rules/fixtures { Player }
import ./rules/game { Game, Step }
import ./rules/game_number { GameNumber }

// "4>" gives a 4 to Moe on the right, and "<13" gives a 13 to Dot on the left.
pub const first_line = "4> 12> 17> 5>"
pub const second_line = "15> 3> 3> <13"

pub const opening_hand: List<Text> = ["2", "4", "12", "13", "17"]
pub const hand_after_one_jump: List<Text> = ["2", "5", "12", "13", "17"]

pub const not_counted = "A game picked by number doesn't count toward your best."

// Saved progress has to have a free game. This is its seed wherever any cards would do.
pub const spare_seed = 1

// Opens the page with this JSON as its saved progress. The sound is off, since a test that makes
// none can stay in the simulated browser, which is much quicker.
pub fn open_saved(progress: Str, browser: Str = "tab") -> BrowserTab {
  tab = open_blank_tab(browser: browser)
  tab.store(:local, "sound", "false")
  tab.store(:local, "progress", progress)
  tab.visit("/")
  tab
}

// Opens the day's game with the sound off. `learned` is the rhyme book, as JSON.
pub fn open_quietly(best: Int = 0, learned: Str = "[]", browser: Str = "tab") -> BrowserTab {
  progress = "\{\"free\": \{\"seed\": {spare_seed}}, \"best\": {best}, \"learned\": {learned}}"
  open_saved(progress, browser: browser)
}

pub fn open_free_game(seed: Int, browser: Str = "tab") -> BrowserTab {
  tab = open_saved("\{\"free\": \{\"seed\": {seed}}}", browser: browser)
  tab.click("Free play")
  tab
}

// Opens free play in a browser that has saved no game.
pub fn open_new(browser: Str = "tab") -> BrowserTab {
  tab = open_blank_tab(browser: browser)
  tab.store(:local, "sound", "false")
  tab.visit("/")
  tab.click("Free play")
  tab
}

// The first turn of 2 March can be played to the end of the rhyme.
pub fn go_to_second_of_march(tab: BrowserTab) {
  wait(24h)
  tab.reload()
}

// A hand may have two of a number, so this finds the first by its position.
pub fn pick(tab: BrowserTab, number: Str) {
  position = hand(tab).find(Text(number)) else panic("there's no {number} in the hand")
  tab.click(css(".hand button:nth-of-type({position + 1})"))
}

pub fn play_cards(tab: BrowserTab, moves: Str) {
  for move in moves.words() {
    pick(tab, move.replace("<", "").replace(">", ""))
    tab.click(css(if move.starts_with("<") { ".give.left" } else { ".give.right" }))
  }
}

pub fn hand(tab: BrowserTab) -> List<Text> { tab.texts(css(".hand b")) }
pub fn picked_up(tab: BrowserTab) -> Text { text_of(tab, ".hand [aria-pressed=true]") }
pub fn text_of(tab: BrowserTab, selector: Str) -> Text { tab.texts(css(selector)).join(" | ") }

// Waits for the par of the look back that's open, for the two seconds that it may take.
pub fn par_line(tab: BrowserTab) -> Text {
  expect becomes_true(2s, () => tab.is_visible("Show me how"))
  text_of(tab, ".par")
}

// The moves of "Show me how", as `play_cards` takes them.
pub fn shown_moves(tab: BrowserTab) -> Text {
  tab.click("Show me how")
  tab.texts(css(".how li"))
    .map(words => match words.cut_text(" to ") {
      (card, some("Dot")) => "<{card}"
      (card, some("Moe")) => "{card}>"
      else => panic("{words} isn't a move")
    })
    .join(" ")
}

pub fn try_from(tab: BrowserTab, beat: Int) {
  tab.click(css(".beats tbody tr:nth-child({beat}) button", text: "Try from here"))
}

// Leaves a practice one jump in, with the 12 picked up.
pub fn practise_first_turn(tab: BrowserTab) {
  tab.click("Look back at turn 1")
  try_from(tab, 1)
  play_cards(tab, "4>")
  pick(tab, "12")
}

// Scores 36, trips on the second beat, and then scores 10.
pub fn play_whole_game(tab: BrowserTab) {
  play_cards(tab, "{first_line} {second_line}")
  tab.click("Step out with 36")
  tab.click("Next turn")
  play_cards(tab, "10> 19>")
  tab.click("Next turn")
  play_cards(tab, "<13 <8 3> 2>")
  tab.click("Step out with 10")
}

// Plays the lowest card until each turn ends, and never steps out.
pub fn trip_three_times(tab: BrowserTab) {
  for turn in 1..=3 {
    while not tab.is_visible(css(".result")) { play_cards(tab, "{hand(tab)[0]}>") }
    if turn < 3 { tab.click("Next turn") }
  }
}

pub type Played = untouched | begun | finished

pub fn play_until(tab: BrowserTab, played: Played) {
  match played {
    :untouched => {}
    :begun => tab.click("Hint (3)")
    :finished => trip_three_times(tab)
  }
}

pub fn shown_number(tab: BrowserTab) -> GameNumber {
  GameNumber.of(text_of(tab, ".pick").replace("Game ", "").to_int() else 0)
    else panic("no number is showing")
}

// Opens the number's box, types this and presses "Deal".
pub fn deal_number(tab: BrowserTab, typed: Str) {
  tab.click(css(".pick"))
  tab.type("Game number", typed)
  tab.click("Deal")
}

// Takes a hint, plays its first four cards and steps out, which scores 10.
pub fn play_safe_turn(tab: BrowserTab) {
  tab.press("h")
  for _ in 0..4 { follow_hint(tab) }
  tab.click("Step out with 10")
}

pub fn play_safe(tab: BrowserTab) {
  for turn in 1..=3 {
    play_safe_turn(tab)
    if turn < 3 { tab.click("Next turn") }
  }
}

// Makes the next jump of the hint that's showing.
pub fn follow_hint(tab: BrowserTab) {
  advice = text_of(tab, ".advice")
  match advice.replace(".", "").replace(",", "").words().list() {
    ["Hint:", card, "to", "Dot", ..] => play_cards(tab, "<{card}")
    ["Hint:", card, "to", "Moe", ..] | ["Hint:", "play", card, ..] => play_cards(tab, "{card}>")
    else => panic("{advice} isn't a hint")
  }
}

// Plays whole games on the page.
pub const player = Player { steps_out: 0.4, takes_hint: 0.2, plays_safe: 0.95 }

pub fn take_on_page(tab: BrowserTab, game: Game, step: Step) {
  match step {
    :jump(move) => {
      tab.click(css("#card-{move.slot}"))
      tab.click(css(".give.{move.side.name}"))
    }
    :step_out => tab.click("Step out with {game.turn().pot()}")
    :next_turn => tab.click("Next turn")
    :hint => tab.click("Hint ({game.hints_left})")
  }
}
