import random
import ./board { Move, Side }
import ./fixtures { Player, first_of_march, numbers }
import ./turn { Jump }

// "4>" gives a 4 to Moe, and "<13" gives a 13 to Dot.
fn played(seed: Int, moves: Str) -> Game {
  var game = Game(seed)
  for word in moves.words() {
    if word == "out" {
      game.apply(:step_out)
    } else if word == "next" {
      game.apply(:next_turn)
    } else {
      card = word.replace("<", "").replace(">", "").to_int() else panic("{word} isn't a move")
      slot = game.turn().board.hand.find(card) else panic("there's no {card} in the hand")
      game.apply(:jump(Move { slot, side: if word.starts_with("<") { :left } else { :right } }))
    }
  }

  game
}

fn last_look_back(game: Game) -> LookBack {
  LookBack.of(game, game.current) else panic("the turn isn't over")
}

fn verdict_after(seed: Int, moves: Str) -> Verdict { last_look_back(played(seed, moves)).verdict() }

test "only a finished turn has a look back" {
  game = played(first_of_march, "<17 next 10>")
  expect [0, 1, 2].map(index => LookBack.of(game, index) is not none) == [true, false, false]
}

test verdict_after {
  first_of_march, "<17"                                    => :lost_safe_line(1)
  first_of_march, "<17 next 10> 2> 4> 5>"                  => :lost_safe_line(2)
  first_of_march, "4> 12> 17> 5> 2>"                       => :gambled(10, 3)
  first_of_march, "4> 12> 17> 5> 15> 3> 3> <13 <14 <14 2>" => :gambled(36, 2)
  first_of_march, "4> 12> 17> 5> out"                      => :next_line_unsafe
  first_of_march + 1, "<7 <3 7> 10> out"                   => :next_line_safe(36)
}

test "a gamble that came good can still be thrown away by a slip" {
  expect verdict_after(first_of_march, "4> 12> 17> 5> 15> 3> 3> 2>") == :lost_safe_line(8)
}

// The third turn of a game in which each turn trips as soon as it can.
fn third_turn(seed: Int) -> LookBack {
  var game = Game(seed)
  while not game.is_over() {
    game.apply(
      if game.turn().is_over() { :next_turn } else { :jump(Move { slot: 0, side: :left }) }
    )
  }

  last_look_back(game)
}

test "the par is the deal's, however the turn was played" {
  for moves in ["<17", "4> 12> 17> 5> out", "4> 12> 17> 5> 15> 3> 3> <13 <14 <14 2>"] {
    expect last_look_back(played(first_of_march, moves)).deal().par().score == 78
  }

  expect last_look_back(played(first_of_march, "<17 next 10> 19>")).deal().par().score == 36
}

// These are 2 June and 14 August 2027.
test "the par is found on days when trying every run would take too long" {
  expect [20971, 21044].map(day => third_turn(day).deal().par().score) == [136, 78]
}

// A player goes by the numbers, and may pick either card of a pair.
test "playing the par's jumps by their numbers scores the par" (seed: u32, takes_last: [Bool; 16]) {
  look_back = third_turn(seed)
  best = look_back.deal().par()
  var turn = look_back.turn.as_it_stood(0)
  for beat, jump in best.jumps {
    slots = [0, 1, 2, 3, 4].filter(slot => turn.board.hand[slot] == jump.card)
    turn.jump(Move {
      slot: slots[if takes_last[beat] { slots.size - 1 } else { 0 }],
      side: jump.side,
    })
  }

  turn.step_out()
  expect turn.score() == best.score and best.score >= 10
}

// A slow model of a safe run, which throws each card away as it's used.
fn can_last(beats: Int, left: [Int], right: [Int], hand: [Int]) -> Bool {
  beats == 0
    or hand.any(card => Side.all.any(side => lasts_after(card, side, beats, left, right, hand)))
}

fn lasts_after(card: Int, side: Side, beats: Int, left: [Int], right: [Int], hand: [Int]) -> Bool {
  if left.is_empty() or right.is_empty() or (card - left[0]) * (card - right[0]) >= 0 {
    return false
  }

  at = hand.find(card) else return false
  others = hand[..at] + hand[at + 1..]
  match side {
    :left => can_last(beats - 1, left[1..], right, others)
    :right => can_last(beats - 1, left, right[1..], others)
  }
}

fn model_slip(turn: Turn, move: Move) -> Jump? {
  seen = turn.board.sight()
  (left, right) = (numbers(seen.left), numbers(seen.right))
  (hand, beats) = (numbers(seen.hand), 4 - turn.streak() % 4)
  if lasts_after(hand[move.slot], move.side, beats, left, right, hand) { return none }
  for card in hand.sorted() {
    for side in [Side.left, :right] {
      if lasts_after(card, side, beats, left, right, hand) { return Jump { card, side } }
    }
  }

  none
}

test "the rows are the turn as it was played, and have a model's slips" (seed: u32) {
  player = Player { steps_out: 0.2, plays_safe: 0.8 }
  var game = Game(seed), rng = random.new(seed)
  var stood = List<Turn>(), slips = List<Jump?>()
  while not game.turn().is_over() {
    step = player.next_step(game, edit rng)
    stood.push(game.turn())
    slips.push(if step is :jump(move) { model_slip(game.turn(), move) } else { none })
    game.apply(step)
  }

  look_back = last_look_back(game)
  expect look_back.rows().map(row => row.missed) == slips
  for streak, row in look_back.rows() {
    expect look_back.turn.as_it_stood(streak) == stood[streak]
    expect row.seen == stood[streak].board.sight()
  }

  // Nobody beats the par.
  expect look_back.deal().par().score >= game.total()

  // Nobody is told that they gambled on a line that was safe.
  if look_back.verdict() is :gambled(pot, beats) { expect pot > 0 and beats < 4 }
}
