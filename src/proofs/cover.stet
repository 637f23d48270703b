// Why `fewest` is the fewest. Any moves that meet the needs have at least the total of a pairing,
// and the ones that it finds have no more.
part of cover

spec fn is_pairing(partners: [Int], count: Int) -> Bool {
  partners.size == count
    and is_permutation(partners, range_list(0, count))
    and every floor in partners { 0 <= floor < count }
}

// Each ceiling and its partner move no further than they need to.
spec fn Moves.is_tight(self, needs: [List<Int>], partners: [Int]) -> Bool {
  @meets(needs)
    and is_pairing(partners, needs.size)
    and every ceiling, floor in partners { @down[floor] + @up[ceiling] == needs[floor][ceiling] }
}

spec fn Moves.of_pair(self, partners: [Int], ceiling: Int) -> Int {
  floor = partners.get(ceiling) else return 0
  (@down.get(floor) else 0) + (@up.get(ceiling) else 0)
}

proof fn total_is_that_of_the_pairs(needs: [List<Int>], partners: [Int], moves: Moves) {
  require moves.meets(needs) and is_pairing(partners, needs.size)
  claim moves.total() == range_list(0, needs.size).sum(ceiling => moves.of_pair(partners, ceiling))

  permutation_sum(partners, range_list(0, needs.size), floor => moves.down.get(floor) else 0)
  prove moves.down.sum() == range_list(0, needs.size).sum(floor => moves.down.get(floor) else 0)
  prove partners.sum(floor => moves.down.get(floor) else 0) == range_list(0, needs.size)
    .sum(ceiling => moves.down.get(partners.get(ceiling) else -1) else 0)
}

proof fn tight_moves_are_fewest(needs: [List<Int>], partners: [Int], moves: Moves, other: Moves) {
  require moves.is_tight(needs, partners) and other.meets(needs)
  claim moves.total() <= other.total()
  claim if moves.total() == other.total() { other.is_tight(needs, partners) }

  total_is_that_of_the_pairs(needs, partners, moves)
  total_is_that_of_the_pairs(needs, partners, other)
  prove every ceiling in 0..needs.size {
    moves.of_pair(partners, ceiling) <= other.of_pair(partners, ceiling)
  }

  prove every ceiling in 0..needs.size {
    if moves.total() == other.total() {
      moves.of_pair(partners, ceiling) == other.of_pair(partners, ceiling)
    }
  }
}

spec fn is_sum(whole: Moves, a: Moves, b: Moves) -> Bool {
  a.down.size == whole.down.size
    and b.down.size == whole.down.size
    and a.up.size == whole.up.size
    and b.up.size == whole.up.size
    and (every i in 0..whole.down.size { whole.down[i] == a.down[i] + b.down[i] })
    and every i in 0..whole.up.size { whole.up[i] == a.up[i] + b.up[i] }
}

spec fn Moves.less(self, part: Moves) -> Moves {
  require part.fits(self)
  require (every steps in part.down { steps >= 0 }) and every steps in part.up { steps >= 0 }
  claim is_sum(self, part, result)

  Moves {
    down: range_list(0, @down.size).map(i => @down[i] - part.down[i]),
    up: range_list(0, @up.size).map(i => @up[i] - part.up[i]),
  }
}

proof fn totals_add_up(whole: Moves, a: Moves, b: Moves) {
  require is_sum(whole, a, b)
  claim whole.down.sum() == a.down.sum() + b.down.sum()
  claim whole.up.sum() == a.up.sum() + b.up.sum()
}
