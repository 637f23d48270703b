// Finds the smallest relaxation of a course's restrictions that makes it flyable.
//
// One restriction can be in many clashes, so mending the clashes one by one may move more feet than
// it needs to. This looks for the descent that misses the restrictions by the fewest feet in total,
// and then moves each restriction that it misses just far enough. It only looks among the descents
// that keep within the hard limits.

import ./descent { Altitude, Crossing, Drop, Plan, flies, is_descent }

part proofs/relaxation

// `course` is the relaxed one, and `altitudes` flies it.
pub data Relaxation { course: List<Crossing>, altitudes: List<Altitude>, total_feet: Int }

// `relaxed` has the same legs as `course`, and none of its restrictions is tighter.
pub spec fn relaxes(relaxed: [Crossing], course: [Crossing]) -> Bool {
  relaxed.size == course.size and every i in 0..course.size {
    relaxed[i].max_drop == course[i].max_drop
      and relaxed[i].floor <= course[i].floor
      and relaxed[i].ceiling >= course[i].ceiling
  }
}

pub spec fn feet_moved(relaxed: [Crossing], course: [Crossing]) -> Int {
  if relaxed.size != course.size { return 0 }
  range_list(0, course.size).sum(i => {
    (course[i].floor - relaxed[i].floor).abs() + (course[i].ceiling - relaxed[i].ceiling).abs()
  })
}

spec fn miss(crossing: Crossing, altitude: Int) -> Int {
  max(crossing.floor - altitude, 0) + max(altitude - crossing.ceiling, 0)
}

// By how many feet the altitudes miss the restrictions at the first `count` points.
pub spec fn missed(course: [Crossing], altitudes: [Altitude], count: Int) -> Int {
  if not (0 <= count <= course.size and count <= altitudes.size) { return 0 }
  range_list(0, count).sum(i => miss(course[i], altitudes[i]))
}

// Its altitudes fly its course, which is no tighter than `course` and no looser than `loosest`.
pub spec fn Relaxation.mends(self, course: [Crossing], loosest: [Crossing]) -> Bool {
  relaxes(@course, course) and relaxes(loosest, @course) and flies(@course, @altitudes)
}

// `loosest` has each restriction at its hard limit. Returns none if even that can't be flown. A
// flyable course is returned as it is.
pub fn smallest(course: [Crossing], loosest: [Crossing]) -> Relaxation? {
  proved require relaxes(loosest, course)
  claim if result is none {
    every other: List<Altitude> { not flies(loosest, other) }
  }

  claim if result is some(found) {
    found.mends(course, loosest) and found.total_feet == feet_moved(found.course, course)
  }

  claim if result is some(found) {
    every other: Relaxation {
      if other.mends(course, loosest) { found.total_feet <= feet_moved(other.course, course) }
    }
  }

  claim if result is some(found) {
    every other: List<Altitude> {
      if flies(loosest, other) { found.total_feet <= missed(course, other, course.size) }
    }
  }

  windows = try descent.plan(loosest)
  altitudes = closest_descent(course, windows)
  relaxed = List.filled_by(course.size, i => Crossing {
    floor: min(course[i].floor, altitudes[i]),
    ceiling: max(course[i].ceiling, altitudes[i]),
    max_drop: course[i].max_drop,
  })

  var total_feet = 0
  for i in 0..course.size {
    invariant total_feet == missed(course, altitudes, i)

    total_feet += (course[i].floor - relaxed[i].floor) + (relaxed[i].ceiling - course[i].ceiling)
  }

  proof moves_at_least_the_miss(course, relaxed, altitudes)
  prove every other: Relaxation {
    if other.mends(course, loosest) { total_feet <= feet_moved(other.course, course) }
  } by {
    moves_at_least_the_miss(course, other.course, other.altitudes)
  }

  Relaxation { course: relaxed, altitudes, total_feet }
}

// Of the descents through these windows, the one that misses the restrictions by the fewest feet.
fn closest_descent(course: [Crossing], windows: Plan) -> List<Altitude> {
  proved require descends_through(course, windows, windows.lowest)
    and descends_through(course, windows, windows.highest)
  claim descends_through(course, windows, result)
  claim every other: List<Altitude> {
    if descends_through(course, windows, other) {
      missed(course, result, course.size) <= missed(course, other, course.size)
    }
  }

  var altitudes = List<Altitude>(), cost = Cost {}
  spec var costs: [Cost] = [cost]
  for at, crossing in course {
    invariant altitudes.size == at and costs.size == at + 1 and costs[at] == cost
    invariant costs[0] == Cost {}

    // Each point starts out at its best altitude.
    invariant every i in 0..at { altitudes[i] == costs[i + 1].best }
    invariant every i in 0..at {
      follows(costs[i], course[i], windows.lowest[i], windows.highest[i], costs[i + 1])
    }

    spec before = cost
    cost.fly_leg(crossing.max_drop)
    cost.add_floor(crossing.floor)
    cost.add_ceiling(crossing.ceiling)
    cost.confine(windows.lowest[at], windows.highest[at])
    altitudes.push(cost.best)
    prove follows(before, crossing, windows.lowest[at], windows.highest[at], cost)
    spec costs = costs + [cost]
  }

  // Going backward, cross each point as near to its best altitude as the next point allows.
  for i in reverse 1..course.size {
    // The part that's left is still at its best altitudes.
    invariant every k in 0..i - 1 { altitudes[k] == costs[k + 1].best }

    // The part that's done has been traced back from the last point, one cheapest leg at a time.
    invariant every k in i..course.size {
      altitudes[k - 1] == best_start(costs[k], course[k].max_drop, altitudes[k])
    }

    invariant every k in 0..course.size { windows.lowest[k] <= altitudes[k] <= windows.highest[k] }

    altitudes[i - 1] = max(altitudes[i], min(altitudes[i - 1], altitudes[i] + course[i].max_drop))
  }

  proof traced_descent_costs_the_least(course, windows, costs, altitudes)
  prove every other: List<Altitude> {
    if descends_through(course, windows, other) { cost.least <= missed(course, other, course.size) }
  } by {
    no_descent_costs_less(course, windows, costs, other, course.size)
  }

  altitudes
}

// The fewest feet by which the restrictions so far have to be missed, for each altitude at which
// the aircraft could cross the current point. That's `least` at `best`. Elsewhere, add how far the
// altitude is below each of `floors` and above each of `ceilings`.
type Cost { least: Int = 0, best: Altitude = 0, floors: List<Int> = [], ceilings: List<Int> = [] }
  claim every floor in @floors { floor <= @best }
  claim every ceiling in @ceilings { ceiling >= @best }

// A leg lets the aircraft get further below each floor at no cost, but no higher above a ceiling.
fn Cost.fly_leg(edit self, max_drop: Drop) {
  claim every altitude: Altitude {
    @at(altitude) == (old self).at(best_start(old self, max_drop, altitude))
  }

  claim every start: Altitude {
    every end: Altitude {
      if 0 <= start - end <= max_drop { @at(end) <= (old self).at(start) }
    }
  }

  @floors = @floors.map(floor => floor - max_drop)
}

// If the floor is above the lowest ceiling, the gap between them is missed whatever the altitude.
// So that's added to `least`, and the two change places.
fn Cost.add_floor(edit self, floor: Altitude) {
  claim every altitude: Altitude {
    @at(altitude) == (old self).at(altitude) + max(floor - altitude, 0)
  }

  if @ceilings.find_min_by(each => each) is some(at) and @ceilings[at] < floor {
    ceiling = @ceilings[at]
    @least += floor - ceiling
    @best = ceiling
    @ceilings[at] = floor
    @floors.push(ceiling)
  } else {
    @best = max(@best, floor)
    @floors.push(floor)
  }
}

// This mirrors `add_floor`.
fn Cost.add_ceiling(edit self, ceiling: Altitude) {
  claim every altitude: Altitude {
    @at(altitude) == (old self).at(altitude) + max(altitude - ceiling, 0)
  }

  if @floors.find_max_by(each => each) is some(at) and @floors[at] > ceiling {
    floor = @floors[at]
    @least += floor - ceiling
    @best = floor
    @floors[at] = ceiling
    @ceilings.push(floor)
  } else {
    @best = min(@best, ceiling)
    @ceilings.push(ceiling)
  }
}

// Moves `best` into a window, and leaves the cost of every altitude in that window as it was. Any
// floor above it or ceiling below it is missed by that much whatever the altitude.
fn Cost.confine(edit self, lowest: Altitude, highest: Altitude) {
  proved require lowest <= highest
  claim lowest <= @best <= highest
  claim every altitude in lowest..=highest { @at(altitude) == (old self).at(altitude) }

  @least += @floors.sum(floor => max(floor - highest, 0))
  @least += @ceilings.sum(ceiling => max(lowest - ceiling, 0))
  @floors = @floors.map(floor => min(floor, highest))
  @ceilings = @ceilings.map(ceiling => max(ceiling, lowest))
  @best = @best.clamp(lowest, highest)
}
