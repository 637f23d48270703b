fn plenty(count: Size) -> Moves {
  Moves { down: List.filled(count, 99), up: List.filled(count, 99) }
}

test "a floor that two ceilings need is lowered only by what they both do" {
  expect fewest([[5, 3], [0, 0]], plenty(2)) == Moves { down: [3, 0], up: [2, 0] }
}

test "the neediest pair is left out of the pairing if two others need more" {
  expect fewest([[5, 4], [4, 0]], plenty(2)) == Moves { down: [1, 0], up: [4, 3] }
}

test "a floor makes up what a ceiling has no room for" {
  expect fewest([[5]], Moves { down: [3], up: [2] }) == Moves { down: [3], up: [2] }
  expect fewest([[5]], Moves { down: [9], up: [0] }) == Moves { down: [5], up: [0] }
  expect fewest([[5]], Moves { down: [9], up: [9] }) == Moves { down: [0], up: [5] }
}

type Few = Int where 0 <= it <= 4

// Tries every way to lower the floors, and raises each ceiling by what's then left.
test "no moves are fewer, or as few and lower the floors less" (
  wanted: [[Few; 4]; 4],
  down: [Few; 4],
  up: [Few; 4],
) {
  room = Moves { down: down.map(steps => Int(steps)), up: up.map(steps => Int(steps)) }
  needs = List.filled_by(
    4,
    f => List.filled_by(4, c => min(Int(wanted[f][c]), room.down[f] + room.up[c])),
  )

  var allowed = List<Moves>()
  for code in 0..625 {
    lowered = List.filled_by(4, f => code / 5.pow(f) % 5)
    var raised = List.filled(4, 0)
    for f, row in needs {
      for c, need in row { raised[c] = max(raised[c], need - lowered[f]) }
    }

    if [0, 1, 2, 3].all(i => lowered[i] <= room.down[i] and raised[i] <= room.up[i]) {
      allowed.push(Moves { down: lowered, up: raised })
    }
  }

  expect allowed.min_by(moves => (moves.down.sum() + moves.up.sum(), moves.down.sum()))
    == fewest(needs, room)
}
