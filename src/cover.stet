// Shares out the steps that floors and ceilings have to move, so that there are as few as possible.
//
// `needs[floor][ceiling]` is how many steps those two have to move between them. Pair each ceiling
// with a floor of its own, and no answer can have fewer steps than those pairs need in all. By
// Egerváry's theorem, the neediest pairing needs exactly as many as the best answer has.

import graph

part proofs/cover

// How many steps each floor is lowered, and each ceiling is raised.
pub data Moves { down: List<Int>, up: List<Int> }

pub spec fn is_square(needs: [List<Int>]) -> Bool {
  every row in needs { row.size == needs.size }
}

// Nothing moves backward, and each floor and ceiling move as far as they need to.
pub spec fn Moves.meets(self, needs: [List<Int>]) -> Bool {
  is_square(needs)
    and @down.size == needs.size
    and @up.size == needs.size
    and (every i in 0..needs.size { @down[i] >= 0 and @up[i] >= 0 })
    and every floor in 0..needs.size {
      every ceiling in 0..needs.size { @down[floor] + @up[ceiling] >= needs[floor][ceiling] }
    }
}

pub spec fn Moves.fits(self, room: Moves) -> Bool {
  @down.size == room.down.size
    and @up.size == room.up.size
    and (every i in 0..@down.size { @down[i] <= room.down[i] })
    and every i in 0..@up.size { @up[i] <= room.up[i] }
}

pub spec fn Moves.total(self) -> Int { @down.sum() + @up.sum() }

pub spec fn Moves.is_as_good_as(self, other: Moves) -> Bool {
  @total() < other.total() or (@total() == other.total() and @down.sum() <= other.down.sum())
}

// The fewest moves that meet every need and stay within `room`, and of those, the ones that lower
// the floors least.
pub fn fewest(needs: [List<Int>], room: Moves) -> Moves {
  proved require room.meets(needs)
  claim result.meets(needs) and result.fits(room)
  claim every other: Moves {
    if other.meets(needs) and other.fits(room) { result.is_as_good_as(other) }
  }

  count = needs.size

  // Each has to make up whatever the other has no room for. Once that's done, nothing that's still
  // needed is more than either has room for, so the limits can be forgotten.
  forced = Moves { down: least_down(needs, room.up), up: least_up(needs, room.down) }
  left = List.filled_by(count, floor => List.filled_by(count, ceiling => {
    max(needs[floor][ceiling] - forced.down[floor] - forced.up[ceiling], 0)
  }))

  rest = fewest_without_limits(left)
  moves = Moves {
    down: List.filled_by(count, i => forced.down[i] + rest.down[i]),
    up: List.filled_by(count, i => forced.up[i] + rest.up[i]),
  }

  prove is_sum(moves, forced, rest)
  prove every other: Moves {
    if other.meets(needs) and other.fits(room) { moves.is_as_good_as(other) }
  } by {
    // Any other answer includes the forced moves, and the rest of it meets what's left.
    prove forced.fits(other)
    beyond = other.less(forced)
    prove beyond.meets(left)
    totals_add_up(moves, forced, rest)
    totals_add_up(other, forced, beyond)
  }

  moves
}

// How far each floor has to be lowered, if the ceilings are raised by `up`.
fn least_down(needs: [List<Int>], up: [Int]) -> List<Int> {
  proved require is_square(needs) and up.size == needs.size
  claim result.size == needs.size
  claim every floor, steps in result {
    steps >= 0
      and (every ceiling in 0..needs.size { steps + up[ceiling] >= needs[floor][ceiling] })
      and (steps == 0
        or any ceiling in 0..needs.size { steps + up[ceiling] == needs[floor][ceiling] })
  }

  needs.map(row => largest_gap(row, up))
}

// This mirrors `least_down`.
fn least_up(needs: [List<Int>], down: [Int]) -> List<Int> {
  proved require is_square(needs) and down.size == needs.size
  claim result.size == needs.size
  claim every ceiling, steps in result {
    steps >= 0
      and (every floor in 0..needs.size { down[floor] + steps >= needs[floor][ceiling] })
      and (steps == 0
        or any floor in 0..needs.size { down[floor] + steps == needs[floor][ceiling] })
  }

  List.filled_by(needs.size, ceiling => largest_gap(needs.map(row => row[ceiling]), down))
}

fn largest_gap(needed: [Int], given: [Int]) -> Int {
  proved require needed.size == given.size
  claim result >= 0 and every i in 0..needed.size { result + given[i] >= needed[i] }
  claim result == 0 or any i in 0..needed.size { result + given[i] == needed[i] }

  var gap = 0
  for i, need in needed { gap = max(gap, need - given[i]) }
  gap
}

// Each ceiling and its partner move just as far as that pair needs, which keeps the total at its
// least. The ceiling starts with all of it, and the floor takes over only what another pair needs.
fn fewest_without_limits(needs: [List<Int>]) -> Moves {
  proved require is_square(needs)
  claim result.meets(needs)
  claim every other: Moves {
    if other.meets(needs) { result.is_as_good_as(other) }
  }

  // Nothing moves further than one of its pairs needs.
  claim every floor, steps in result.down {
    steps == 0 or any need in needs[floor] { steps <= need }
  }

  claim every ceiling, steps in result.up {
    any row in needs { steps <= row[ceiling] }
  }

  count = needs.size
  partners = neediest_pairing(needs)
  var down = List.filled(count, 0)
  loop {
    // No floor is yet lower than it has to be in any answer that has the least total.
    invariant every other: Moves {
      if other.is_tight(needs, partners) {
        every i in 0..count { down[i] <= other.down[i] }
      }
    }

    up = List.filled_by(
      count,
      ceiling => needs[partners[ceiling]][ceiling] - down[partners[ceiling]],
    )
    if up.any(steps => steps < 0) { panic("no other pairing needs more") }

    lower = least_down(needs, up)
    if lower == down {
      moves = Moves { down, up }

      // Every need is met, and the total is just what the pairing needs.
      prove moves.is_tight(needs, partners)
      prove every other: Moves {
        if other.meets(needs) { moves.is_as_good_as(other) }
      } by {
        tight_moves_are_fewest(needs, partners, moves, other)
      }

      return moves
    }

    down = lower
  }
}

// Returns a different floor for each ceiling, so that the pairs need as many steps as any could.
fn neediest_pairing(needs: [List<Int>]) -> List<Int> {
  claim is_pairing(result, needs.size)

  count = needs.size
  top = needs.filter_map(row => row.max()).max() else 0
  costs = List.filled_by(count * count, at => u32(top - needs[at % count][at / count]))
  partners = graph.min_cost_assignment(count, count, costs)
    .map(floor => Int(floor else panic("there's a floor for every ceiling")))

  if partners.sorted() != List.filled_by(count, i => i) { panic("no floor is used twice") }
  partners
}
