// Carries altitude limits forward and backward along one route, for one aircraft class.

// Every altitude is in this range, in feet. It's wider than any arrival needs.
pub const min_altitude = -2_000
pub const max_altitude = 100_000

pub type Altitude = Int where min_altitude <= it <= max_altitude
pub type Drop = Int where 0 <= it <= 100_000_000

// What a route asks of an aircraft at one point. A *course* is a list of these, in flying order.
pub data Crossing {
  floor: Altitude = min_altitude,
  ceiling: Altitude = max_altitude,
  max_drop: Drop = 0,  // The most feet that it can lose on the leg that arrives here.
} where floor <= ceiling

// ## What it means to fly a course

// There's an altitude for each point, and no leg climbs or is too steep.
pub spec fn is_descent(course: [Crossing], altitudes: [Altitude]) -> Bool {
  altitudes.size == course.size
    and every i in 1..course.size { 0 <= altitudes[i - 1] - altitudes[i] <= course[i].max_drop }
}

pub spec fn flies(course: [Crossing], altitudes: [Altitude]) -> Bool {
  is_descent(course, altitudes)
    and every i in 0..course.size { course[i].floor <= altitudes[i] <= course[i].ceiling }
}

// Checks altitudes that came from somewhere else.
pub fn allows(course: [Crossing], altitudes: [Altitude]) -> Bool {
  claim result == flies(course, altitudes)

  if altitudes.size != course.size { return false }
  for i, crossing in course {
    if not (crossing.floor <= altitudes[i] <= crossing.ceiling) { return false }
    if i > 0 and not (0 <= altitudes[i - 1] - altitudes[i] <= crossing.max_drop) { return false }
  }

  true
}

// ## Windows

pub spec fn clears_floors(course: [Crossing], altitudes: [Altitude]) -> Bool {
  is_descent(course, altitudes) and every i in 0..course.size { altitudes[i] >= course[i].floor }
}

// The lowest descent that stays at or above every floor. It ignores the ceilings.
pub fn lowest_descent(course: [Crossing]) -> List<Altitude> {
  claim is_descent(course, result)
  claim every i in 0..course.size { result[i] >= course[i].floor }
  claim every other: List<Altitude> {
    if clears_floors(course, other) {
      every i in 0..course.size { result[i] <= other[i] }
    }
  }

  var lowest: List<Altitude> = course.map(crossing => crossing.floor)

  // A floor holds up the points after it, by whatever the aircraft can't have lost yet.
  for i in 1..course.size {
    lowest[i] = max(lowest[i], lowest[i - 1] - course[i].max_drop)
  }

  // It holds up the points before it in full, since the aircraft can't climb.
  for i in reverse 1..course.size { lowest[i - 1] = max(lowest[i - 1], lowest[i]) }

  lowest
}

// The highest descent that stays at or below every ceiling. It ignores the floors.
fn highest_descent(course: [Crossing]) -> List<Altitude> {
  claim is_descent(course, result)
  claim every i in 0..course.size { result[i] <= course[i].ceiling }
  claim every other: List<Altitude> {
    if flies(course, other) {
      every i in 0..course.size { other[i] <= result[i] }
    }
  }

  var highest: List<Altitude> = course.map(crossing => crossing.ceiling)

  // A ceiling holds down the points after it in full.
  for i in 1..course.size { highest[i] = min(highest[i], highest[i - 1]) }

  // It holds down the points before it, to what the aircraft can still lose in time.
  for i in reverse 1..course.size {
    highest[i - 1] = min(highest[i - 1], highest[i] + course[i].max_drop)
  }

  highest
}

// A flyable course. The window at point `i` is `lowest[i]..=highest[i]`, and `altitudes` is one way
// through the windows.
pub data Plan { lowest: List<Altitude>, highest: List<Altitude>, altitudes: List<Altitude> }

// Returns none if the course is impossible.
pub fn plan(course: [Crossing]) -> Plan? {
  claim if result is some(found) { flies(course, found.altitudes) }
  claim if result is none {
    every other: List<Altitude> { not flies(course, other) }
  }

  // Both edges of the windows can be flown, and nothing outside them can.
  claim if result is some(found) { flies(course, found.lowest) and flies(course, found.highest) }
  claim if result is some(found) {
    every other: List<Altitude> {
      if flies(course, other) {
        every i in 0..course.size { found.lowest[i] <= other[i] <= found.highest[i] }
      }
    }
  }

  lowest = lowest_descent(course)
  highest = highest_descent(course)
  for i in 0..course.size {
    if lowest[i] > highest[i] { return none }
  }

  altitudes = nearest_to(top_restriction(course), lowest, highest)
  Plan { lowest, highest, altitudes }
}

// A window has no gaps: the course can be flown through any altitude that's in one.
pub proof fn whole_window_is_usable(course: [Crossing], found: Plan, at: Int, altitude: Altitude) {
  require plan(course) == found
  require 0 <= at < course.size and found.lowest[at] <= altitude <= found.highest[at]
  claim flies(course, nearest_to(altitude, found.lowest, found.highest))
  claim nearest_to(altitude, found.lowest, found.highest)[at] == altitude
}

// Keeps as close to one level as the windows allow.
fn nearest_to(level: Altitude, lowest: [Altitude], highest: [Altitude]) -> List<Altitude> {
  require lowest.size == highest.size
  claim result.size == lowest.size
  claim every i in 0..lowest.size { result[i] == max(lowest[i], min(level, highest[i])) }

  List.filled_by(lowest.size, i => max(lowest[i], min(level, highest[i])))
}

// An arrival stays high for as long as it can. But a route with no ceiling has windows that reach
// the top of the range, so a plan goes no higher than the highest altitude that the route names, or
// than sea level if that's higher.
fn top_restriction(course: [Crossing]) -> Altitude {
  var top: Altitude = 0
  for crossing in course {
    top = max(top, crossing.floor)
    if crossing.ceiling < max_altitude { top = max(top, crossing.ceiling) }
  }

  top
}
