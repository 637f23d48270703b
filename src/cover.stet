// Shares out the steps that floors and ceilings have to move, so that there are as few as possible.
//
// `needs[floor][ceiling]` is how many steps those two have to move between them. Pair each ceiling
// with a floor of its own, and no answer can have fewer steps than those pairs need in all. By
// Egerváry's theorem, the neediest pairing needs exactly as many as the best answer has.

import graph

// How many steps each floor is lowered, and each ceiling is raised.
pub data Moves { down: List<Int>, up: List<Int> }

// The fewest moves that meet every need and stay within `room`, and of those, the ones that lower
// the floors least.
pub fn fewest(needs: [List<Int>], room: Moves) -> Moves {
  count = needs.size

  // Each has to make up whatever the other has no room for. Once that's done, nothing that's still
  // needed is more than either has room for, so the limits can be forgotten.
  forced = Moves {
    down: List.filled_by(
      count,
      floor => most(count, ceiling => needs[floor][ceiling] - room.up[ceiling]),
    ),
    up: List.filled_by(
      count,
      ceiling => most(count, floor => needs[floor][ceiling] - room.down[floor]),
    ),
  }

  rest = fewest_without_limits(List.filled_by(count, floor => List.filled_by(count, ceiling => {
    max(needs[floor][ceiling] - forced.down[floor] - forced.up[ceiling], 0)
  })))

  Moves {
    down: List.filled_by(count, i => forced.down[i] + rest.down[i]),
    up: List.filled_by(count, i => forced.up[i] + rest.up[i]),
  }
}

// It's 0 if none is above that.
fn most(count: Size, value: pure fn(Int) -> Int) -> Int {
  var found = 0
  for i in 0..count { found = max(found, value(i)) }
  found
}

// Each ceiling and its partner move just as far as that pair needs, which keeps the total at its
// least. The ceiling starts with all of it, and the floor takes over only what another pair needs.
fn fewest_without_limits(needs: [List<Int>]) -> Moves {
  count = needs.size
  partners = neediest_pairing(needs)
  var down = List.filled(count, 0)
  loop {
    up = List.filled_by(
      count,
      ceiling => needs[partners[ceiling]][ceiling] - down[partners[ceiling]],
    )
    if up.any(steps => steps < 0) { panic("no other pairing needs more") }

    lower =
      List.filled_by(count, floor => most(count, ceiling => needs[floor][ceiling] - up[ceiling]))
    if lower == down { return Moves { down, up } }
    down = lower
  }
}

// Returns a different floor for each ceiling, so that the pairs need as many steps as any could.
fn neediest_pairing(needs: [List<Int>]) -> List<Int> {
  count = needs.size
  top = most(count, floor => most(count, ceiling => needs[floor][ceiling]))
  costs = List.filled_by(count * count, at => u32(top - needs[at % count][at / count]))
  partners = graph.min_cost_assignment(count, count, costs)
    .map(floor => { Int(floor else panic("there's a floor for every ceiling")) })

  if partners.sorted() != List.filled_by(count, i => i) { panic("no floor is used twice") }
  partners
}
