// The page has to be the same whatever is face down, still to be drawn or dealt for a later turn.
import test_tabs { BrowserTab, css }
import ./helpers { open_free_game, pick, play_cards, text_of }

with test_tabs

// A test can't list an element's attributes, so these are the ones that are compared.
const attributes = """
  title alt aria-label aria-description aria-valuetext aria-pressed aria-hidden
  id class style disabled value href data-card data-value data-number d transform
  """

// A line for each element inside `parent`, with its attributes. Asking is slow, so a name is
// dropped wherever nothing further in has it.
fn markup(tab: BrowserTab, parent: Str, names: [Text]) -> List<Text> {
  var lines = List<Text>()
  children = tab.count(css("{parent} > *"))
  if children == 0 { return lines }

  used = names.filter(name => tab.count(css("{parent} [{name}]")) > 0)
  for position in 1..=children {
    path = "{parent} > :nth-child({position})"
    values = used.map(name => "{name}={tab.attribute(css(path), name) else ""}")
    lines.push("{path} {values.join(" ")}")
    lines.append(markup(tab, path, used))
  }

  lines
}

fn expect_alike(one: BrowserTab, other: BrowserTab) {
  expect one.screen() == other.screen() and one.title() == other.title()

  names = attributes.words().list().map(name => Text(name))
  (ones, others) = (markup(one, "body", names), markup(other, "body", names))
  expect ones.size == others.size and ones.size == one.count(css("body *"))
  for index, line in ones { expect line == others[index] }
}

// A search of 60 million seeds found these two, whose first rhyme and face-up cards are the same.
//
//   Seed       Dot's queue     Moe's queue     Hand            Draws
//   6868686    20 9 6 9 15     2 3 14 18 2     4 8 10 16 19    14 9 3
//   38743751   20 9 6 6 11     2 3 14 14 16    4 8 10 16 19    19 13 9
test "two deals with the same cards in sight look alike until a jump" {
  set_time_limit(120s)
  (one, other) = (open_free_game(6868686), open_free_game(38743751, browser: "other"))
  expect_alike(one, other)
  for tab in [one, other] { tab.click("Hint (3)") }
  expect one.screen() == other.screen()
  for tab in [one, other] { pick(tab, "10") }
  expect_alike(one, other)
  for tab in [one, other] { tab.click(css(".give.left")) }
  expect text_of(one, ".queue.left b") == "9 | 6 | 9"
  expect text_of(other, ".queue.left b") == "9 | 6 | 6"
}

// The first two draws of this deal are both 9, so the hands end up the same.
test "the order of two face-down leftovers doesn't show until one comes up" {
  set_time_limit(120s)
  (one, other) = (open_free_game(427), open_free_game(427, browser: "other"))
  play_cards(one, "<11 <15 12>")
  play_cards(other, "<15 <11 12>")
  for tab in [one, other] { tab.click("Hint (3)") }
  expect_alike(one, other)
  for tab in [one, other] { play_cards(tab, "<9") }
  expect text_of(one, ".queue.left b") == "19 | 18 | 11"
  expect text_of(other, ".queue.left b") == "19 | 18 | 15"
}
