// Finds the smallest relaxation of a course's restrictions that makes it flyable.
//
// One restriction can be in many clashes, so mending the clashes one by one may move more feet than
// it needs to. This looks for the descent that misses the restrictions by the fewest feet in total,
// and then moves each restriction that it misses just far enough.

import ./descent { Altitude, Crossing, Drop }

// `course` is the relaxed one, and `altitudes` flies it.
pub data Relaxation { course: List<Crossing>, altitudes: List<Altitude>, total_feet: Int }

// A flyable course is returned as it is.
pub fn smallest(course: [Crossing]) -> Relaxation {
  altitudes = closest_descent(course)
  relaxed = List.filled_by(course.size, i => Crossing {
    floor: min(course[i].floor, altitudes[i]),
    ceiling: max(course[i].ceiling, altitudes[i]),
    max_drop: course[i].max_drop,
  })

  var total_feet = 0
  for i in 0..course.size {
    total_feet += (course[i].floor - relaxed[i].floor) + (relaxed[i].ceiling - course[i].ceiling)
  }

  Relaxation { course: relaxed, altitudes, total_feet }
}

// The descent that misses the restrictions by the fewest feet in total.
fn closest_descent(course: [Crossing]) -> List<Altitude> {
  var altitudes = List<Altitude>(), cost = Cost {}
  for crossing in course {
    cost.fly_leg(crossing.max_drop)
    cost.add_floor(crossing.floor)
    cost.add_ceiling(crossing.ceiling)
    altitudes.push(cost.best)
  }

  // Going backward, cross each point as near to its best altitude as the next point allows.
  for i in reverse 1..course.size {
    altitudes[i - 1] = max(altitudes[i], min(altitudes[i - 1], altitudes[i] + course[i].max_drop))
  }

  altitudes
}

// The fewest feet by which the restrictions so far have to be missed, for each altitude at which
// the aircraft could cross the current point. That's `least` at `best`. Elsewhere, add how far the
// altitude is below each of `floors` and above each of `ceilings`.
type Cost { least: Int = 0, best: Altitude = 0, floors: List<Int> = [], ceilings: List<Int> = [] }

// A leg lets the aircraft get further below each floor at no cost, but no higher above a ceiling.
fn Cost.fly_leg(edit self, max_drop: Drop) { @floors = @floors.map(floor => floor - max_drop) }

// If the floor is above the lowest ceiling, the gap between them is missed whatever the altitude.
// So that's added to `least`, and the two change places.
fn Cost.add_floor(edit self, floor: Altitude) {
  if @ceilings.find_min_by(each => each) is some(at) and @ceilings[at] < floor {
    ceiling = @ceilings[at]
    @least += floor - ceiling
    @best = ceiling
    @ceilings[at] = floor
    @floors.push(ceiling)
  } else {
    @best = max(@best, floor)
    @floors.push(floor)
  }
}

// This mirrors `add_floor`.
fn Cost.add_ceiling(edit self, ceiling: Altitude) {
  if @floors.find_max_by(each => each) is some(at) and @floors[at] > ceiling {
    floor = @floors[at]
    @least += floor - ceiling
    @best = floor
    @floors[at] = ceiling
    @ceilings.push(floor)
  } else {
    @best = min(@best, ceiling)
    @ceilings.push(ceiling)
  }
}
