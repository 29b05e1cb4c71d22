// Judges a finished turn by what the player could see at each beat. Nothing here is given a card
// that was face down or still to be drawn.
import ./board { Move, Side, Sight, hand_size }
import ./card { Card, highest, lowest }
import ./lookahead { is_safe_run, none_played, safe_beats_from }
import ./turn { Jump, Streak, line_beats, pot_after, rhyme_beats }

// What the player did at a beat. A trip has no card if none fitted.
pub type Deed = jumped(Jump) | tripped(Card?) | stepped_out

// One beat of a look back. If the deed was a slip, `missed` is a move that kept the line safe.
pub data Row { streak: Streak, seen: Sight, safe_beats: Int, deed: Deed, missed: Jump? }

// Whether a safe run of at least this many beats begins by giving this card to this side.
pub spec fn begins_safe_run(seen: Sight, jump: Jump, beats: Int) -> Bool {
  any run: List<Move> {
    run.size >= beats
      and is_safe_run(seen, run, none_played, 0, 0)
      and run.first() is some(first)
      and seen.hand[first.slot] == jump.card
      and first.side == jump.side
  }
}

fn keeps_line_safe(seen: Sight, jump: Jump, needed: Int) -> Bool {
  require needed > 0
  claim result == begins_safe_run(seen, jump, needed)

  for slot in 0..hand_size {
    if seen.hand[slot] != jump.card { continue }
    if safe_beats_from(seen, Move { slot, side: jump.side }) >= needed { return true }
  }

  false
}

// The move that the player should have made, if the deed was a slip. `needed` beats end the line.
pub fn missed_move(seen: Sight, needed: Int, deed: Deed) -> Jump? {
  require needed > 0

  spec line_was_safe = any run: List<Move> {
    is_safe_run(seen, run, none_played, 0, 0) and run.size >= needed
  }

  claim (result is not none) == match deed {
    :jumped(jump) => line_was_safe and not begins_safe_run(seen, jump, needed)
    :tripped(_) => line_was_safe
    :stepped_out => false
  }

  // It's safe, no lower card was, and it goes to Moe only if it wasn't safe with Dot.
  claim if result is some(safe) {
    begins_safe_run(seen, safe, needed) and every other: Jump {
      if begins_safe_run(seen, other, needed) {
        safe.card < other.card or safe == other or (safe.card == other.card and safe.side == :left)
      }
    }
  }

  if deed == :stepped_out { return none }
  if deed is :jumped(jump) and keeps_line_safe(seen, jump, needed) { return none }
  for card in lowest..=highest {
    for side in Side.all {
      if keeps_line_safe(seen, Jump { card, side }, needed) { return Jump { card, side } }
    }
  }

  none
}

pub type Verdict =
  | lost_safe_line(beat: Int)
  | gambled(pot: Int, safe_beats: Int)
  | finished_rhyme
  | next_line_safe(worth: Int)
  | next_line_unsafe

// There's a row for each jump, and then one for how the turn ended.
pub fn verdict_on(rows: [Row]) -> Verdict {
  require 1 <= rows.size <= rhyme_beats + 1

  spec jumps = rows.size - 1
  spec start = jumps / 4 * 4
  claim if rows[jumps].deed == :stepped_out {
    result
      == if jumps == 16 {
        Verdict.finished_rhyme
      } else if rows[jumps].safe_beats >= 4 {
        Verdict.next_line_safe(pot_after(start + 4))
      } else {
        Verdict.next_line_unsafe
      }
  } else if result is :lost_safe_line(beat) {
    start < beat <= rows.size
      and rows[beat - 1].missed is not none
      and every later in beat..rows.size { rows[later].missed is none }
  } else {
    result == :gambled(pot_after(start), rows[start].safe_beats)
      and every streak in start..rows.size { rows[streak].missed is none }
  }

  streak = rows.size - 1
  line_start = streak - streak % line_beats
  if rows[streak].deed == :stepped_out {
    if streak == rhyme_beats { return :finished_rhyme }
    if rows[streak].safe_beats < line_beats { return :next_line_unsafe }
    return :next_line_safe(pot_after(line_start + line_beats))
  }

  match rows[line_start..].find_last_where(row => row.missed is not none) {
    some(offset) => :lost_safe_line(line_start + offset + 1)
    none => :gambled(pot_after(line_start), rows[line_start].safe_beats)
  }
}
