// An arrival as a designer enters it, and what one of its routes asks of an aircraft class.

import json { Json }
import ./descent { Altitude, Crossing, Drop, max_altitude, min_altitude }

pub const max_points = 200
pub const max_classes = 20

// The name of a point or a class. It can go in a URL as it is.
pub type Name = Text where is_name(it), "must be 1 to 32 letters, digits, hyphens or underscores"

fn is_name(text: Str) -> Bool {
  1 <= text.size <= 32 and text.bytes.all(c => c.is_letter() or c.is_digit() or c is '-' | '_')
}

pub type Miles = Decimal(2)
pub type Distance = Miles where 0.01 <= it <= 10_000
pub type FeetPerMile = Int where 0 <= it <= 10_000

pub data Class { max_descent_ft_per_nm: FeetPerMile }

pub data Leg {
  distance_nm: Distance,
  max_descent_ft_per_nm: Map<Name, FeetPerMile> = Map(),  // Replaces a class's limit on this leg.
}

pub data Point {
  lowest_ft: Altitude? = none,
  highest_ft: Altitude? = none,
  hard_lowest_ft: Altitude? = none,   // The lowest that `lowest_ft` may ever be moved to.
  hard_highest_ft: Altitude? = none,  // The highest that `highest_ft` may ever be moved to.
  legs_to: Map<Name, Leg> = Map(),
}
  where (lowest_ft else min_altitude) <= (highest_ft else max_altitude),
    "has a lowest_ft that's above its highest_ft",
    hard_lowest_ft is none or lowest_ft is not none, "has a hard_lowest_ft but no lowest_ft",
    hard_highest_ft is none or highest_ft is not none, "has a hard_highest_ft but no highest_ft",
    (hard_lowest_ft else min_altitude) <= (lowest_ft else min_altitude),
    "has a hard_lowest_ft that's above its lowest_ft",
    (hard_highest_ft else max_altitude) >= (highest_ft else max_altitude),
    "has a hard_highest_ft that's below its highest_ft"

// How many feet the floor may be lowered, and the ceiling raised. A missing one can't move.
pub fn Point.room_below(self) -> Int {
  (@lowest_ft else min_altitude) - (@hard_lowest_ft else min_altitude)
}

pub fn Point.room_above(self) -> Int {
  (@hard_highest_ft else max_altitude) - (@highest_ft else max_altitude)
}

pub type Classes = Map<Name, Class> where 1 <= it.size <= max_classes, "must have 1 to 20 classes"
pub type Points = Map<Name, Point> where 2 <= it.size <= max_points, "must have 2 to 200 points"

pub data Draft { classes: Classes, points: Points }
pub Draft is Json { is_saved = true }

// A draft is stored as JSON, and is judged by what's read back.
pub proof fn reads_back(draft: Draft) { claim json.try_decode<Draft>(json.encode(draft)) == draft }

// ## What a restriction is

// Which of a point's two restrictions is meant: its floor or its ceiling.
pub type Side = lowest_ft | highest_ft

// What the designer entered, if anything.
pub spec fn entered(draft: Draft, name: Name, side: Side) -> Altitude? {
  point = try draft.points.get(name)
  if side is :lowest_ft { point.lowest_ft } else { point.highest_ft }
}

// A missing restriction is as good as one at that end of the range.
pub spec fn floor_of(draft: Draft, name: Name) -> Int {
  entered(draft, name, :lowest_ft) else min_altitude
}

pub spec fn ceiling_of(draft: Draft, name: Name) -> Int {
  entered(draft, name, :highest_ft) else max_altitude
}

// The furthest that a restriction may be moved.
pub spec fn hard_limit(draft: Draft, name: Name, side: Side) -> Int {
  if side is :lowest_ft {
    draft.points.get(name)?.hard_lowest_ft else min_altitude
  } else {
    draft.points.get(name)?.hard_highest_ft else max_altitude
  }
}

// ## What it means to fly a route
// These use the designer's own numbers, with nothing rounded.

pub spec fn can_fly(draft: Draft, route: [Name], class: Name, altitudes: [Altitude]) -> Bool {
  can_descend(draft, route, class, altitudes)
    and every i in 0..route.size { can_cross(draft, route[i], altitudes[i]) }
}

// The altitudes keep to the class's descent limits, whatever the points' restrictions say.
pub spec fn can_descend(draft: Draft, route: [Name], class: Name, altitudes: [Altitude]) -> Bool {
  altitudes.size == route.size and every i in 1..route.size {
    can_lose(draft, route[i - 1], route[i], class, altitudes[i - 1] - altitudes[i])
  }
}

spec fn can_cross(draft: Draft, name: Name, altitude: Altitude) -> Bool {
  draft.points.has(name) and floor_of(draft, name) <= altitude <= ceiling_of(draft, name)
}

spec fn can_lose(draft: Draft, from: Name, to: Name, class: Name, feet: Int) -> Bool {
  0 <= feet * 100 <= hundredths_of_drop(draft, from, to, class)
}

// The distance times the descent limit, in hundredths of a foot. It's negative if the draft has no
// such leg or class.
pub spec fn hundredths_of_drop(draft: Draft, from: Name, to: Name, class: Name) -> Int {
  leg = leg_between(draft, from, to) else return -1
  usual = draft.classes.get(class) else return -1
  leg.distance_nm.units * (leg.max_descent_ft_per_nm.get(class) else usual.max_descent_ft_per_nm)
}

spec fn leg_between(draft: Draft, from: Name, to: Name) -> Leg? {
  point = try draft.points.get(from)
  point.legs_to.get(to)
}

pub spec fn is_flyable(draft: Draft, route: [Name], class: Name) -> Bool {
  any altitudes: List<Altitude> { can_fly(draft, route, class, altitudes) }
}

// ## Courses

// What `Draft.course` returns, for claims about routes and classes that the code hasn't asked for.
pub spec fn course_of(draft: Draft, route: [Name], class: Name) -> [Crossing] {
  range_list(0, route.size).map(i => Crossing {
    floor: floor_of(draft, route[i]),
    ceiling: ceiling_of(draft, route[i]),
    max_drop: if i == 0 {
      0
    } else {
      max(hundredths_of_drop(draft, route[i - 1], route[i], class), 0) / 100
    },
  })
}

// What this route asks of this class. Both have to be the draft's own.
pub fn Draft.course(self, route: [Name], class: Name) -> List<Crossing> {
  claim result.size == route.size and result == course_of(self, route, class)
  claim every altitudes: List<Altitude> {
    descent.flies(result, altitudes) == can_fly(self, route, class, altitudes)
  }

  claim every altitudes: List<Altitude> {
    descent.is_descent(result, altitudes) == can_descend(self, route, class, altitudes)
  }

  List.filled_by(route.size, i => {
    point = @point(route[i])
    Crossing {
      floor: point.lowest_ft else min_altitude,
      ceiling: point.highest_ft else max_altitude,
      max_drop: if i == 0 { 0 } else { @max_drop(route[i - 1], route[i], class) },
    }
  })
}

// The same course, with each restriction moved to its hard limit.
pub fn Draft.loosest_course(self, route: [Name], class: Name) -> List<Crossing> {
  claim result.size == route.size
  claim every i, crossing in result {
    crossing.floor == hard_limit(self, route[i], :lowest_ft)
      and crossing.ceiling == hard_limit(self, route[i], :highest_ft)
      and crossing.max_drop == @course(route, class)[i].max_drop
  }

  course = @course(route, class)
  List.filled_by(route.size, i => {
    point = @point(route[i])
    Crossing {
      floor: point.hard_lowest_ft else min_altitude,
      ceiling: point.hard_highest_ft else max_altitude,
      max_drop: course[i].max_drop,
    }
  })
}

pub fn Draft.point(self, name: Name) -> read Point {
  @points.get(name) else panic("a route only has the draft's points")
}

// Altitudes are whole feet, so a part of a foot is of no use, and can't be saved for the next leg.
fn Draft.max_drop(self, from: Name, to: Name, class: Name) -> Drop {
  leg = @point(from).legs_to.get(to) else panic("a route only has the draft's legs")
  usual = @classes.get(class) else panic("the class is one of the draft's")
  limit = leg.max_descent_ft_per_nm.get(class) else usual.max_descent_ft_per_nm
  leg.distance_nm.units * limit / 100
}

// ## Other branches

// The two drafts say the same of the route's own points and legs, for this class. Their other
// points, legs and classes may differ in any way, and so may their hard limits.
pub spec fn agree_on(a: Draft, b: Draft, route: [Name], class: Name) -> Bool {
  a.classes.get(class) == b.classes.get(class)
    and (every name in route {
      entered(a, name, :lowest_ft) == entered(b, name, :lowest_ft)
        and entered(a, name, :highest_ft) == entered(b, name, :highest_ft)
    })
    and every i in 1..route.size {
      legs_agree(
        leg_between(a, route[i - 1], route[i]),
        leg_between(b, route[i - 1], route[i]),
        class,
      )
    }
}

pub spec fn agree_on_hard_limits(a: Draft, b: Draft, route: [Name]) -> Bool {
  every name in route {
    hard_limit(a, name, :lowest_ft) == hard_limit(b, name, :lowest_ft)
      and hard_limit(a, name, :highest_ft) == hard_limit(b, name, :highest_ft)
  }
}

spec fn legs_agree(a: Leg?, b: Leg?, class: Name) -> Bool {
  a?.distance_nm == b?.distance_nm
    and a?.max_descent_ft_per_nm.get(class) == b?.max_descent_ft_per_nm.get(class)
}

pub proof fn other_branches_are_ignored(a: Draft, b: Draft, route: [Name], class: Name) {
  require agree_on(a, b, route, class)
  claim if a.course(route, class) returns in_a and b.course(route, class) returns in_b {
    in_a == in_b
  }
}

pub proof fn other_hard_limits_are_ignored(a: Draft, b: Draft, route: [Name], class: Name) {
  require agree_on(a, b, route, class) and agree_on_hard_limits(a, b, route)
  claim if a.loosest_course(route, class) returns in_a
      and b.loosest_course(route, class) returns in_b {
    in_a == in_b
  }
}
