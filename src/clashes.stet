// Finds the pairs of restrictions that make a course impossible, however far apart they are.

import ./descent { Altitude, Crossing, flies, is_descent }

part proofs/clashes

// A floor and a ceiling that no aircraft of the class could both meet. If the floor comes first, it
// can't descend in time, and otherwise it would have to climb.
pub data Clash {
  floor_at: Int,
  ceiling_at: Int,
  shortfall: Int,  // How many feet closer the two would have to be.
}

// The most feet by which an aircraft can be lower at point `to` than at point `from`.
pub spec fn reach(course: [Crossing], from: Int, to: Int) -> Int {
  if 0 <= from < to < course.size {
    course[from + 1..to + 1].sum(crossing => crossing.max_drop)
  } else {
    0
  }
}

pub spec fn shortfall(course: [Crossing], floor_at: Int, ceiling_at: Int) -> Int {
  if not (0 <= floor_at < course.size and 0 <= ceiling_at < course.size) { return 0 }
  course[floor_at].floor - course[ceiling_at].ceiling - reach(course, floor_at, ceiling_at)
}

// Returns every clash, with the worst first.
pub fn find(course: [Crossing]) -> List<Clash> {
  claim every clash in result {
    clash.shortfall > 0 and clash.shortfall == shortfall(course, clash.floor_at, clash.ceiling_at)
  }

  claim every floor_at in 0..course.size {
    every ceiling_at in 0..course.size {
      if shortfall(course, floor_at, ceiling_at) > 0 {
        result.any(clash => clash.floor_at == floor_at and clash.ceiling_at == ceiling_at)
      }
    }
  }

  claim every i in 1..result.size { result[i - 1].shortfall >= result[i].shortfall }

  var found = List<Clash>()
  for floor_at in 0..course.size { found.append(clashes_of_floor(course, floor_at)) }
  found.sort_by(clash => -clash.shortfall)
  found
}

fn clashes_of_floor(course: [Crossing], floor_at: Int) -> List<Clash> {
  require 0 <= floor_at < course.size
  claim every clash in result {
    clash.shortfall > 0 and clash.shortfall == shortfall(course, clash.floor_at, clash.ceiling_at)
  }

  claim every ceiling_at in 0..course.size {
    if shortfall(course, floor_at, ceiling_at) > 0 {
      result.any(clash => clash.floor_at == floor_at and clash.ceiling_at == ceiling_at)
    }
  }

  var found = List<Clash>(), lost = 0
  for ceiling_at, crossing in course {
    invariant lost == reach(course, floor_at, ceiling_at - 1)

    if ceiling_at > floor_at { lost += crossing.max_drop }
    excess = course[floor_at].floor - crossing.ceiling - lost
    if excess > 0 {
      found.push(Clash { floor_at, ceiling_at, shortfall: excess })
    }
  }

  found
}

// Nobody is sent after a false clash. The best descent misses two restrictions by just their
// shortfall, whatever the others say, and two that don't clash can both be met.
pub proof fn shortfall_is_exact(course: [Crossing], floor_at: Int, ceiling_at: Int) {
  require 0 <= floor_at < course.size and 0 <= ceiling_at < course.size
  claim any altitudes: List<Altitude> {
    is_descent(course, altitudes)
      and altitudes[ceiling_at] == course[ceiling_at].ceiling
      and max(course[floor_at].floor - altitudes[floor_at], 0)
        == max(shortfall(course, floor_at, ceiling_at), 0)
  }

  claim every altitudes: List<Altitude> {
    if is_descent(course, altitudes) {
      altitudes[floor_at] - altitudes[ceiling_at] <= reach(course, floor_at, ceiling_at)
    }
  } by {
    descends_within_reach(course, altitudes, floor_at, ceiling_at)
  }

  high = approach(course, ceiling_at)
  prove every i in 1..course.size {
    0 <= reach(course, i - 1, ceiling_at) - reach(course, i, ceiling_at) <= course[i].max_drop
  }

  prove is_descent(course, high)
}

pub spec fn has_no_clash(course: [Crossing]) -> Bool {
  every floor_at in 0..course.size {
    every ceiling_at in 0..course.size { shortfall(course, floor_at, ceiling_at) <= 0 }
  }
}

// So nobody is told that a route is impossible without being shown why.
pub proof fn course_with_no_clash_is_flyable(course: List<Crossing>) {
  require has_no_clash(course)
  claim flies(course, descent.lowest_descent(course))

  lowest = descent.lowest_descent(course)
  prove every at in 0..course.size { lowest[at] <= course[at].ceiling } by {
    clears_ceiling(course, at)
  }
}

// Moving a course's restrictions doesn't change what an aircraft can lose along it.
pub proof fn same_legs_reach_as_far(a: [Crossing], b: [Crossing], from: Int, to: Int) {
  require a.size == b.size and every i in 0..a.size { a[i].max_drop == b[i].max_drop }
  claim reach(a, from, to) == reach(b, from, to)

  if 0 <= from < to < a.size { same_legs_reach_as_far(a, b, from, to - 1) }
}
