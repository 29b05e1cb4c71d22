// Plays a game on the page and by the rules alone, side by side.
import random
import test_tabs { BrowserTab, css }
import ./helpers { open_free_game, player, take_on_page, text_of }
import ./rules/board { Side }
import ./rules/fixtures { listed }
import ./rules/game { Game }
import ./rules/game_number { seed_of }
import ./rules/lookahead { safe_beats }

with test_tabs

// The rules are proved, but no claim covers the way from them to the screen and back. A game
// takes seconds, so these are a few of the seeds that free play has ever dealt, from least to
// greatest.
test "the page keeps in step with the rules through a whole game" {
  set_time_limit(120s)
  seed = each(0, 427, 65_536, 1_234_567_890, 1_999_999_999, seed_of(999_999))
  tab = open_free_game(seed)
  var game = Game(seed), rng = random.new(seed)
  expect_shown(tab, game)
  while not game.is_over() {
    step = player.next_step(game, edit rng)
    take_on_page(tab, game, step)
    game.apply(step)
    expect_shown(tab, game)
  }

  expect text_of(tab, ".result h2") == "Final score: {game.total()}"
}

fn expect_shown(tab: BrowserTab, game: Game) {
  turn = game.turn()
  seen = turn.board.sight()
  (left, right) = (seen.left[0], seen.right[0])
  expect text_of(tab, ".queue.left b") == listed(seen.left, " | ")
  expect text_of(tab, ".queue.right b") == listed(seen.right, " | ")
  expect tab.name_of(css(".scene")) == "Dot's rope is at {left}, and Moe's is at {right}"
  for side in Side.all {
    given = turn.jumps.count(jump => jump.side == side)
    expect tab.count(css(".queue.{side.name} .leftover")) == min(given, 5)
  }

  expect text_of(tab, ".total b") == "{game.total()}"
  expect text_of(tab, ".sheet h2") == game.rhyme().title
  jumped = game.rhyme().lines().flat_map(line => line)[..turn.streak()]
  expect tab.texts(css(".said:not(.oops)")) == jumped
  expect tab.is_visible(css(".sheet .lost")) == (turn.stage is :tripped(_))
  expect tab.is_visible(css(".result")) == turn.is_over()
  if not turn.can_jump() { return }

  expect text_of(tab, ".scorecard .current dt") == "Turn {game.current + 1}"
  expect text_of(tab, ".chant") == (jumped.last() else "In you come!")
  expect text_of(tab, ".exit").starts_with(
    if turn.can_step_out() {
      "Step out with"
    } else if safe_beats(turn.board) == 0 {
      "Take the tumble"
    } else {
      "Step out in {4 - turn.streak() % 4} beat"
    }
  )

  cards = seen.hand.sorted()
  expect text_of(tab, ".hand b") == listed(cards, " | ")
  expect text_of(tab, ".hand .fits b")
    == listed(cards.filter(card => (card - left) * (card - right) < 0), " | ")
  expect text_of(tab, ".give small")
    == "next ropes: {seen.left[1]} & {right} | next ropes: {left} & {seen.right[1]}"
  expect text_of(tab, ".count b") == "{safe_beats(turn.board)}"
  expect tab.count(css(".pips .safe")) == safe_beats(turn.board)
  expect text_of(tab, ".pot") == "{turn.pot()}"
  expect tab.is_enabled("Hint ({game.hints_left})") == game.allows(:hint)
  expect tab.count(css(".order")) == game.attempt().hint().moves.size
  for order, move in game.attempt().hint().moves {
    expect text_of(tab, "#card-{move.slot} .order").contains("{order + 1}")
  }
}
