part of clashes

proof fn descends_within_reach(course: [Crossing], altitudes: [Altitude], from: Int, to: Int) {
  require is_descent(course, altitudes) and 0 <= from < course.size and 0 <= to < course.size
  claim altitudes[from] - altitudes[to] <= reach(course, from, to)
  decreases (to - from).abs()

  if from < to { descends_within_reach(course, altitudes, from, to - 1) }
  if from > to { descends_within_reach(course, altitudes, from, to + 1) }
}

// The descent that stays as high as it can and still meets the ceiling at `at`.
spec fn approach(course: [Crossing], at: Int) -> [Altitude] {
  require 0 <= at < course.size

  range_list(0, course.size).map(i => {
    min(descent.max_altitude, course[at].ceiling + reach(course, i, at))
  })
}

// If a ceiling clashes with no floor, its approach clears them all, and the lowest descent is
// lower.
proof fn clears_ceiling(course: [Crossing], at: Int) {
  require 0 <= at < course.size
  require every i in 0..course.size { shortfall(course, i, at) <= 0 }
  claim descent.lowest_descent(course)[at] <= course[at].ceiling

  high = approach(course, at)
  prove every i in 1..course.size {
    0 <= reach(course, i - 1, at) - reach(course, i, at) <= course[i].max_drop
  }

  prove descent.clears_floors(course, high)
  prove high[at] <= course[at].ceiling
}
