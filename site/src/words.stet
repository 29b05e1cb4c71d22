// What the page says about the state of play.
import ./rules/board { Board, Move, Side, Slot }
import ./rules/hint { Hint }
import ./rules/progress { Origin }
import ./rules/rhymes { Rhyme }
import ./rules/turn { Jump, Turn, line_beats, pot_after, rhyme_beats }
import ./rules/verdict { Deed, Verdict }

pub table turner_name(side: Side) -> Str {
  :left  => "Dot"
  :right => "Moe"
}

pub fn gap(board: Board) -> Text {
  (left, right) = (board.left.rope(), board.right.rope())
  "between {min(left, right)} and {max(left, right)}"
}

// Dot's and Moe's ropes, as they'd be if this side were given the card.
pub fn next_ropes(board: Board, side: Side) -> Text {
  match side {
    :left => "{board.left.face_up_cards()[1]} & {board.right.rope()}"
    :right => "{board.left.rope()} & {board.right.face_up_cards()[1]}"
  }
}

// What to do now, in a turn that isn't over.
pub fn advice(turn: Turn, chosen: Slot?, safe_beats: Int, hint: Hint) -> Text {
  // A hint warns exactly when the player may step out and its run can't finish the next line.
  spec shows_hint = turn.can_jump() and chosen is none and not hint.moves.is_empty()
  claim if shows_hint {
    result.ends_with("You can step out now.") == (turn.can_step_out() and hint.moves.size < 4)
  }

  // A player who could take the pot is told so, unless they're shown a way through the next line.
  claim if turn.can_step_out() and chosen is none and hint.moves.size < 4 {
    result.contains("Step out") or result.contains("step out")
  }

  if not turn.can_jump() { return "That's the whole rhyme! Step out and take a bow." }
  if chosen is some(slot) { return about_card(turn.board, slot) }
  if not hint.moves.is_empty() { return about_hint(turn, hint) }
  if turn.can_step_out() { return about_next_line(turn, safe_beats) }
  if safe_beats == 0 { return "Uh-oh. Nothing in your hand is {gap(turn.board)}." }
  "Pick a card {gap(turn.board)}."
}

fn about_card(board: Board, slot: Slot) -> Text {
  card = board.hand[slot]
  if board.fits(slot) {
    "{card} fits. Now give it to Dot or Moe, and their queue moves up."
  } else {
    "{card} isn't {gap(board)}. Play it and you'll trip!"
  }
}

fn about_hint(turn: Turn, hint: Hint) -> Text {
  run = "Hint: {spell_out(turn.board, hint)}."
  beats = hint.moves.size
  if turn.can_step_out() and beats < line_beats {
    return "{run} That's only {beats} of the {line_beats} beats you need, so going on risks your {turn.pot()}. You can step out now."
  }

  if hint.is_cut_short { return "{run} That finishes the line." }
  if beats == 1 { "{run} That's as far as the safe run goes." } else { run }
}

fn spell_out(board: Board, hint: Hint) -> Text {
  last = hint.moves.size - 1
  card = board.hand[hint.moves[last].slot]
  ending = match hint.side_of(last) {
    some(side) => "{card} to {turner_name(side)}"
    none => if last == 0 { "play {card}" } else { "{card}" }
  }

  steps = hint.moves[..last].map(move => "{board.hand[move.slot]} to {turner_name(move.side)}")
  if steps.is_empty() { ending } else { "{steps.join(", ")}, then {ending}" }
}

fn about_next_line(turn: Turn, safe_beats: Int) -> Text {
  if safe_beats == 0 { return "Line done, and nothing fits the next gap. Step out!" }

  prize = pot_after(turn.streak() + line_beats)
  "Line done! Step out with {turn.pot()}, or pick a card and go {line_beats} more beats for {prize}."
}

// How the safe beats compare with the beats that are left before the player may step out.
pub fn outlook(turn: Turn, safe_beats: Int) -> Text {
  needed = turn.beats_to_line_end()
  line = if turn.can_step_out() { "the next line" } else { "this line" }
  if safe_beats >= needed { "enough for {line}" } else { "{line} needs {needed}" }
}

// The words that go with a beat, counting from 0.
pub fn chant(rhyme: Rhyme, beat: Int) -> Text {
  rhyme.lines()[beat / line_beats][beat % line_beats]
}

// What has ended with a turn: just that turn, a practice of it, or the whole game.
pub type Ending = turn | practice | game(total: Int)

// A turn's result, which the screen shows and a screen reader is told.
pub data Report { headline: Text, detail: Text, final_score: Text? }

pub fn Report.of(turn: Turn, ending: Ending) -> Report {
  Report {
    headline: headline(turn, ending),
    detail: turn_detail(turn),
    final_score: if ending is :game(total) { "Final score: {total}" } else { none },
  }
}

pub fn Report.about_turn(self) -> Text { "{@headline} {@detail}" }

pub fn Report.spoken(self) -> Text {
  if @final_score is some(score) { "{@about_turn()} {score}" } else { @about_turn() }
}

fn headline(turn: Turn, ending: Ending) -> Text {
  if turn.stage is :tripped(_) { return "Tripped!" }
  if ending == :practice { return "In practice you'd have scored {turn.score()}." }
  "You scored {turn.score()}!"
}

fn turn_detail(turn: Turn) -> Text {
  if turn.stage is :tripped(blamed) {
    loss = if turn.pot() > 0 { " There goes your pot of {turn.pot()}." } else { "" }
    card = blamed else return "Nothing in your hand was {gap(turn.board)}.{loss}"
    return "{card} isn't {gap(turn.board)}.{loss}"
  }

  if turn.streak() == rhyme_beats { return "That was the whole rhyme, with never a stumble." }
  "You stepped out after {turn.streak()} beats."
}

// Neither the advice nor a turn's result gives away a card that's face down or still to be drawn.
pub proof fn hidden_cards_change_no_words(
  one: Turn,
  other: Turn,
  chosen: Slot?,
  safe_beats: Int,
  hint: Hint,
  ending: Ending,
) {
  require one.board.sight() == other.board.sight()
  require one.jumps == other.jumps and one.stage == other.stage

  claim advice(one, chosen, safe_beats, hint) == advice(other, chosen, safe_beats, hint)
  claim Report.of(one, ending) == Report.of(other, ending)
}

pub fn jump(jump: Jump) -> Text { "{jump.card} to {turner_name(jump.side)}" }

pub fn deed(deed: Deed) -> Text {
  match deed {
    :jumped(made) => jump(made)
    :tripped(some(card)) => "Tripped on {card}"
    :tripped(none) => "Tripped, as nothing fitted"
    :stepped_out => "Stepped out"
  }
}

pub fn verdict(verdict: Verdict) -> Text {
  match verdict {
    :lost_safe_line(beat) => "Beat {beat} lost a safe line."
    :gambled(pot, safe) => "You gambled your {pot} on {safe.with_noun("safe beat", "safe beats")}."
    :finished_rhyme => "You finished the rhyme."
    :next_line_safe(worth) => "The next line was safe, and worth {worth}."
    :next_line_unsafe => "The next line wasn't safe."
  }
}

pub table rank(total: Int) -> Str {
  0         => "Scraped knees all round."
  1..=59    => "You're finding your feet."
  60..=129  => "A steady skipper!"
  130..=219 => "Dot and Moe are impressed."
  220..=319 => "The whole school stopped to watch."
  else      => "A playground legend!"
}

pub const picked_games_rule = "A game picked by number doesn't count toward your best."

pub fn against_best(total: Int, best: Int, origin: Origin) -> Text {
  if origin == :picked {
    picked_games_rule
  } else if best == 0 {
    ""
  } else if total >= best {
    "That's your best so far."
  } else {
    "Your best is {best}."
  }
}
