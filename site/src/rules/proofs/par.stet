// Why the search for the par misses no run.
part of par

proof fn a_run_has_sides(board: Board, run: [Move], draws: [Card]) {
  require survives(board, run, draws)
  claim run.size <= draws.size and can_survive(board, run.map(move => move.side), draws)

  first = run.first() else return
  a_run_has_sides(board.after(first, draws[0]), run[1..], draws[1..])
}

// It can give its new last card to either side.
proof fn a_run_can_stop_early(board: Board, sides: [Side], draws: [Card], last: Int) {
  require can_survive(board, sides, draws) and 0 <= last < sides.size
  claim can_survive(board, sides[..last] + [Side.left], draws)

  if last == 0 { return }
  prove every slot: Slot {
    if can_survive(board.after(Move { slot, side: sides[0] }, draws[0]), sides[1..], draws[1..]) {
      can_survive(
        board.after(Move { slot, side: sides[0] }, draws[0]),
        sides[1..][..last - 1] + [Side.left],
        draws[1..],
      )
    }
  } by {
    a_run_can_stop_early(
      board.after(Move { slot, side: sides[0] }, draws[0]),
      sides[1..],
      draws[1..],
      last - 1,
    )
  }
}

spec fn swapped(slot: Slot, one: Slot, other: Slot) -> Slot {
  if slot == one { other } else if slot == other { one } else { slot }
}

// Swapping two cards of the hand changes nothing that can be done with it.
proof fn slots_make_no_difference(
  board: Board,
  twin: Board,
  one: Slot,
  other: Slot,
  sides: [Side],
  draws: [Card],
) {
  require twin.left == board.left and twin.right == board.right
  require every slot: Slot { twin.hand[swapped(slot, one, other)] == board.hand[slot] }
  require can_survive(board, sides, draws)
  claim can_survive(twin, sides, draws)

  side = sides.first() else return
  prove every slot: Slot {
    if board.fits(slot)
        and can_survive(board.after(Move { slot, side }, draws[0]), sides[1..], draws[1..]) {
      twin.fits(swapped(slot, one, other))
        and can_survive(
          twin.after(Move { slot: swapped(slot, one, other), side }, draws[0]),
          sides[1..],
          draws[1..],
        )
    }
  } by {
    slots_make_no_difference(
      board.after(Move { slot, side }, draws[0]),
      twin.after(Move { slot: swapped(slot, one, other), side }, draws[0]),
      one,
      other,
      sides[1..],
      draws[1..],
    )
  }
}

spec fn can_begin_with(board: Board, slot: Slot, sides: [Side], draws: [Card]) -> Bool {
  side = sides.first() else return false
  drawn = draws.first() else return false
  board.fits(slot) and can_survive(board.after(Move { slot, side }, drawn), sides[1..], draws[1..])
}

proof fn a_pair_is_alike(board: Board, slot: Slot, sides: [Side], draws: [Card]) {
  require 0 < sides.size <= draws.size
  claim every first in 0..slot {
    if board.hand[first] == board.hand[slot] and can_begin_with(board, slot, sides, draws) {
      can_begin_with(board, first, sides, draws)
    }
  } by {
    slots_make_no_difference(
      board.after(Move { slot, side: sides[0] }, draws[0]),
      board.after(Move { slot: first, side: sides[0] }, draws[0]),
      first,
      slot,
      sides[1..],
      draws[1..],
    )
  }
}
