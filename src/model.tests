// A slow, plain model of flying a course, for the tests to compare with. It tries every list of
// altitudes, so its courses are short and low.
import ./descent { Altitude, Crossing }
import ./draft { Class, Draft, Leg, Name, Point }

pub type Level = Int where 0 <= it <= 4
pub data Sample { one: Level, other: Level, max_drop: Level }

pub fn small_course(samples: [Sample]) -> List<Crossing> {
  samples.first_items(5).map(sample => Crossing {
    floor: min(sample.one, sample.other),
    ceiling: max(sample.one, sample.other),
    max_drop: sample.max_drop,
  })
}

// Every way to descend along the course, whatever its restrictions say.
pub fn descents(course: [Crossing]) -> List<List<Altitude>> {
  var found: List<List<Altitude>> = [[]]
  for crossing in course {
    var longer = List<List<Altitude>>()
    for start in found {
      for altitude in 0..=4 {
        if start.last() is some(last) and (altitude > last or last - altitude > crossing.max_drop) {
          continue
        }

        var next = copy start
        next.push(altitude)
        longer.push(next)
      }
    }

    found = longer
  }

  found
}

// By how many feet in all these altitudes miss the restrictions.
pub fn miss(course: [Crossing], altitudes: [Altitude]) -> Int {
  var total = 0
  for i, crossing in course {
    if altitudes[i] < crossing.floor { total += crossing.floor - altitudes[i] }
    if altitudes[i] > crossing.ceiling { total += altitudes[i] - crossing.ceiling }
  }

  total
}

pub fn flights(course: [Crossing]) -> List<List<Altitude>> {
  descents(course).filter(altitudes => miss(course, altitudes) == 0)
}

// ## Small drafts

pub type Height = Int where 0 <= it <= 6

// A restriction, and how many feet its hard limit lets it move.
pub data Mark { height: Height, room: Level? }
pub data Stop { one: Mark?, other: Mark? }

// The first point has legs to the other three, the second to two and the third to one, or they're
// left out. Each leg gives what the two classes can lose on it.
pub data Network { stops: [Stop; 4], legs: [(Level, Level)?; 6], base: Base }

// At the ends of the range of altitudes, even a restriction with no hard limit runs out of room.
pub table Base | feet: Int {
  sea_level    | 0
  bottom       | -2_000
  top          | 99_994
}

// Neither flying order nor the order of the draft is that of the names.
const stop_names: List<Name> = ["C", "A", "D", "B"]

pub fn small_draft(network: Network) -> Draft {
  var points = Map<Name, Point>()
  for i, (from, to) in [(0, 1), (0, 2), (0, 3), (1, 2), (1, 3), (2, 3)] {
    // A draft needs at least one leg.
    (jet, prop) = network.legs[i] else if i == 5 and points.is_empty() { (1, 2) } else { continue }
    for at in [to, from] {
      _ = points.get_or_insert(stop_names[at], point_at(network.stops[at], network.base))
    }

    var limits = Map<Name, draft.FeetPerMile>()
    limits["jet"] = jet
    limits["prop"] = prop
    points[stop_names[from]].legs_to[stop_names[to]] = Leg {
      distance_nm: 1,
      max_descent_ft_per_nm: limits,
    }
  }

  var classes = Map<Name, Class>()
  for name in ["prop", "jet"] { classes[name] = Class { max_descent_ft_per_nm: 0 } }
  Draft { classes, points }
}

fn point_at(stop: Stop, base: Base) -> Point {
  is_upside_down = stop.one is some(one) and stop.other is some(other) and one.height > other.height
  (floor, ceiling) = if is_upside_down { (stop.other, stop.one) } else { (stop.one, stop.other) }
  Point {
    lowest_ft: floor.map(mark => base.feet + mark.height),
    highest_ft: ceiling.map(mark => base.feet + mark.height),
    hard_lowest_ft: if floor is some(mark) and mark.room is some(room) {
      Altitude.of(base.feet + mark.height - room)
    } else {
      none
    },
    hard_highest_ft: if ceiling is some(mark) and mark.room is some(room) {
      Altitude.of(base.feet + mark.height + room)
    } else {
      none
    },
  }
}
