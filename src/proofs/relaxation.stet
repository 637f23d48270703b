// Why `closest_descent` is the closest. By induction along the course, no descent misses by less
// than its Cost says, and the one that's traced backward misses by exactly that.
part of relaxation

spec fn descends_through(course: [Crossing], windows: Plan, altitudes: [Altitude]) -> Bool {
  is_descent(course, altitudes)
    and windows.lowest.size == course.size
    and windows.highest.size == course.size
    and every i in 0..course.size { windows.lowest[i] <= altitudes[i] <= windows.highest[i] }
}

spec fn Cost.at(self, altitude: Int) -> Int {
  @least
    + @floors.sum(floor => max(floor - altitude, 0))
    + @ceilings.sum(ceiling => max(altitude - ceiling, 0))
}

// The cheapest altitude from which to begin a leg that ends at `end`.
spec fn best_start(cost: Cost, max_drop: Int, end: Int) -> Int {
  max(end, min(cost.best, end + max_drop))
}

// `after` is the cost in a crossing's window, if `before` is the cost at the crossing before it.
spec fn follows(before: Cost, crossing: Crossing, lowest: Int, highest: Int, after: Cost) -> Bool {
  lowest <= after.best <= highest
    and (every end: Altitude {
      if lowest <= end <= highest {
        after.at(end) == before.at(best_start(before, crossing.max_drop, end)) + miss(crossing, end)
      }
    })
    and every start: Altitude {
      every end: Altitude {
        if lowest <= end <= highest and 0 <= start - end <= crossing.max_drop {
          after.at(end) <= before.at(start) + miss(crossing, end)
        }
      }
    }
}

spec fn are_costs_of(costs: [Cost], course: [Crossing], windows: Plan) -> Bool {
  costs.size == course.size + 1
    and windows.lowest.size == course.size
    and windows.highest.size == course.size
    and costs[0] == Cost {}
    and every i in 0..course.size {
      follows(costs[i], course[i], windows.lowest[i], windows.highest[i], costs[i + 1])
    }
}

proof fn no_descent_costs_less(
  course: [Crossing],
  windows: Plan,
  costs: [Cost],
  other: [Altitude],
  count: Int,
) {
  require are_costs_of(costs, course, windows) and descends_through(course, windows, other)
  require 0 <= count <= course.size
  claim if count > 0 {
    costs[count].at(other[count - 1]) <= missed(course, other, count)
  }

  claim costs[count].least <= missed(course, other, count)

  if count > 0 {
    no_descent_costs_less(course, windows, costs, other, count - 1)
  }
}

spec fn is_traced(course: [Crossing], windows: Plan, costs: [Cost], altitudes: [Altitude]) -> Bool {
  are_costs_of(costs, course, windows)
    and descends_through(course, windows, altitudes)
    and every i in 1..course.size {
      altitudes[i - 1] == best_start(costs[i], course[i].max_drop, altitudes[i])
    }
}

proof fn traced_cost_is_exact(
  course: [Crossing],
  windows: Plan,
  costs: [Cost],
  altitudes: [Altitude],
  at: Int,
) {
  require is_traced(course, windows, costs, altitudes) and 0 <= at < course.size
  claim missed(course, altitudes, at + 1) == costs[at + 1].at(altitudes[at])

  if at > 0 {
    traced_cost_is_exact(course, windows, costs, altitudes, at - 1)
  }

  prove follows(costs[at], course[at], windows.lowest[at], windows.highest[at], costs[at + 1])
}

proof fn traced_descent_costs_the_least(
  course: [Crossing],
  windows: Plan,
  costs: [Cost],
  altitudes: [Altitude],
) {
  require is_traced(course, windows, costs, altitudes)
  require if course.size > 0 { altitudes[course.size - 1] == costs[course.size].best }
  claim missed(course, altitudes, course.size) == costs[course.size].least

  if course.size > 0 {
    traced_cost_is_exact(course, windows, costs, altitudes, course.size - 1)
  }
}

proof fn moves_at_least_the_miss(course: [Crossing], relaxed: [Crossing], altitudes: [Altitude]) {
  require relaxes(relaxed, course) and flies(relaxed, altitudes)
  claim is_descent(course, altitudes)
  claim missed(course, altitudes, course.size) <= feet_moved(relaxed, course)
}
