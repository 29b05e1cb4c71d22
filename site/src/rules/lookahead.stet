// The safe-beats counter: the longest run that the hand can guarantee against the face-up cards.
import ./board { Board, Move, Side, Sight, Slot, hand_size }
import ./card { Card, is_between }
import ./queue { face_up }

// Which of the hand's slots a run has used so far.
pub type Played = [Bool; hand_size]

pub const none_played: Played = [false; hand_size]

// A run is safe if each of its cards is in the hand now, is played only once, and lies between two
// ropes that are face up now. `left` and `right` count the cards that each queue has spent so far.
pub spec fn is_safe_run(seen: Sight, run: [Move], played: Played, left: Int, right: Int) -> Bool {
  move = run.first() else return true
  if not (0 <= left < face_up and 0 <= right < face_up) or played[move.slot] { return false }

  played_next = marking(played, move.slot)
  is_between(seen.hand[move.slot], seen.left[left], seen.right[right]) and match move.side {
    :left => is_safe_run(seen, run[1..], played_next, left + 1, right)
    :right => is_safe_run(seen, run[1..], played_next, left, right + 1)
  }
}

pub spec fn marking(played: Played, slot: Slot) -> Played {
  var marked = played
  marked[slot] = true
  marked
}

pub fn longest_safe_run(board: Board) -> List<Move> {
  claim is_safe_run(board.sight(), result, none_played, 0, 0)
  claim every run: List<Move> {
    if is_safe_run(board.sight(), run, none_played, 0, 0) { run.size <= result.size }
  }

  search(board.sight(), none_played, 0, 0)
}

pub fn safe_beats(board: Board) -> Int {
  claim any run: List<Move> {
    is_safe_run(board.sight(), run, none_played, 0, 0) and run.size == result
  }

  claim every run: List<Move> {
    if is_safe_run(board.sight(), run, none_played, 0, 0) { run.size <= result }
  }

  // The page offers the tumble when this is 0, so then no card may fit. It has five pips.
  claim (result == 0) == every slot: Slot { not board.fits(slot) }
  claim 0 <= result <= 5

  prove every slot: Slot {
    if board.fits(slot) {
      is_safe_run(board.sight(), [Move { slot, side: :left }], none_played, 0, 0)
    }
  }

  longest_safe_run(board).size
}

// The length of the longest safe run that begins with this move, which is 0 if the card trips.
pub fn safe_beats_from(seen: Sight, move: Move) -> Int {
  claim result == 0 or any run: List<Move> {
    is_safe_run(seen, run, none_played, 0, 0) and run.first() == move and run.size == result
  }

  claim every run: List<Move> {
    if is_safe_run(seen, run, none_played, 0, 0) and run.first() == move { run.size <= result }
  }

  if not is_between(seen.hand[move.slot], seen.left[0], seen.right[0]) { return 0 }
  var played = none_played
  played[move.slot] = true
  rest = if move.side == :left { search(seen, played, 1, 0) } else { search(seen, played, 0, 1) }
  prove is_safe_run(seen, [move] + rest, none_played, 0, 0)
  1 + rest.size
}

type Spent = Int where 0 <= it <= face_up

// Tries every order of cards and sides, of which there are a few thousand at most.
fn search(seen: Sight, played: Played, left: Spent, right: Spent) -> List<Move> {
  claim is_safe_run(seen, result, played, left, right)
  claim every run: List<Move> {
    if is_safe_run(seen, run, played, left, right) { run.size <= result.size }
  }

  var best = List<Move>()
  if left == face_up or right == face_up { return best }

  for slot in 0..hand_size {
    // `best` is a safe run, and none that starts with an earlier slot is longer.
    invariant is_safe_run(seen, best, played, left, right)
    invariant every run: List<Move> {
      if run.size > 0 and run[0].slot < slot and is_safe_run(seen, run, played, left, right) {
        run.size <= best.size
      }
    }

    if played[slot] { continue }
    if not is_between(seen.hand[slot], seen.left[left], seen.right[right]) { continue }

    var played_next = played
    played_next[slot] = true
    after_left = search(seen, played_next, left + 1, right)
    after_right = search(seen, played_next, left, right + 1)
    if after_left.size >= best.size { best = [Move { slot, side: :left }] + after_left }
    if after_right.size >= best.size { best = [Move { slot, side: :right }] + after_right }
  }

  best
}

// Whether every jump of a run succeeds when it's really played, with these cards drawn on the way.
pub spec fn survives(board: Board, run: [Move], draws: [Card]) -> Bool {
  move = run.first() else return true
  drawn = draws.first() else return false
  board.fits(move.slot) and survives(board.after(move, drawn), run[1..], draws[1..])
}

// Whether `now` has the cards that `seen` showed, less those that have been played or spent. It
// says nothing about cards that were face down.
spec fn has_seen_cards(now: Board, seen: Sight, played: Played, left: Int, right: Int) -> Bool {
  left >= 0
    and right >= 0
    and (every slot: Slot { played[slot] or now.hand[slot] == seen.hand[slot] })
    and (every place in left..face_up { now.left.all_cards()[place - left] == seen.left[place] })
    and (every place in right..face_up {
      now.right.all_cards()[place - right] == seen.right[place]
    })
}

// The counter never promises too much. Its run succeeds whatever the face-down cards turn out to
// be, and whatever is drawn.
pub proof fn safe_run_never_trips(seen: Sight, real: Board, run: [Move], draws: [Card]) {
  require is_safe_run(seen, run, none_played, 0, 0) and draws.size >= run.size
  require real.sight() == seen
  claim survives(real, run, draws)

  rest_never_trips(seen, real, run, draws, none_played, 0, 0)
}

proof fn rest_never_trips(
  seen: Sight,
  now: Board,
  run: [Move],
  draws: [Card],
  played: Played,
  left: Int,
  right: Int,
) {
  require is_safe_run(seen, run, played, left, right) and draws.size >= run.size
  require has_seen_cards(now, seen, played, left, right)
  claim survives(now, run, draws)

  move = run.first() else return
  next = now.after(move, draws[0])
  played_next = marking(played, move.slot)
  match move.side {
    :left => rest_never_trips(seen, next, run[1..], draws[1..], played_next, left + 1, right)
    :right => rest_never_trips(seen, next, run[1..], draws[1..], played_next, left, right + 1)
  }
}
