// Carries what's proved of a course over to the draft that it came from.
part of report

spec fn is_course_of(draft: Draft, route: [Name], class: Name, course: [Crossing]) -> Bool {
  course.size == route.size
    and (every altitudes: List<Altitude> {
      descent.is_descent(course, altitudes) == can_descend(draft, route, class, altitudes)
    })
    and every i, crossing in course {
      crossing.floor == floor_of(draft, route[i])
        and crossing.ceiling == ceiling_of(draft, route[i])
    }
}

spec fn is_loosest_of(
  draft: Draft,
  route: [Name],
  course: [Crossing],
  loosest: [Crossing],
) -> Bool {
  course.size == route.size and loosest.size == route.size and every i, crossing in loosest {
    crossing.floor == hard_limit(draft, route[i], :lowest_ft)
      and crossing.ceiling == hard_limit(draft, route[i], :highest_ft)
      and crossing.max_drop == course[i].max_drop
  }
}

// ## Clashes

spec fn Clash.names(self, route: [Name], course: [Crossing], low: Int, high: Int) -> Bool {
  route.size == course.size
    and 0 <= low < route.size
    and 0 <= high < route.size
    and @lowest.point == route[low]
    and @lowest.ft == course[low].floor
    and @highest.point == route[high]
    and @highest.ft == course[high].ceiling
    and (@kind is :too_steep) == (low < high)
    and @shortfall_ft == clashes.shortfall(course, low, high)
    and @shortfall_ft > 0
}

spec fn names_the_clashes(route: [Name], course: [Crossing], shown: [Clash]) -> Bool {
  (every clash in shown {
    any low in 0..route.size {
      any high in 0..route.size { clash.names(route, course, low, high) }
    }
  })
    and every low in 0..route.size {
      every high in 0..route.size {
        clashes.shortfall(course, low, high) <= 0 or any clash in shown {
          clash.lowest.point == route[low] and clash.highest.point == route[high]
        }
      }
    }
}

proof fn shortfall_is_the_least_miss(
  draft: Draft,
  route: [Name],
  class: Name,
  course: [Crossing],
  low: Int,
  high: Int,
) {
  require is_course_of(draft, route, class, course)
    and 0 <= low < route.size
    and 0 <= high < route.size

  spec feet = clashes.shortfall(course, low, high)
  claim can_come_within(draft, route, class, low, high, max(feet, 0))
  claim not can_come_within(draft, route, class, low, high, feet - 1)
  claim if feet > 0 {
    entered(draft, route[low], :lowest_ft) == course[low].floor
      and entered(draft, route[high], :highest_ft) == course[high].ceiling
  }

  clashes.shortfall_is_exact(course, low, high)
}

proof fn named_clashes_are_the_drafts(
  draft: Draft,
  route: [Name],
  class: Name,
  course: [Crossing],
  shown: [Clash],
) {
  require is_course_of(draft, route, class, course) and names_the_clashes(route, course, shown)
  claim are_the_clashes(draft, route, class, shown)

  prove every low in 0..route.size {
    every high in 0..route.size {
      (clashes.shortfall(course, low, high) > 0
          or can_come_within(draft, route, class, low, high, 0))
        and every clash in shown {
          if clash.names(route, course, low, high) {
            clash.is_between(draft, route, class, low, high)
          }
        }
    }
  } by {
    shortfall_is_the_least_miss(draft, route, class, course, low, high)
  }
}

// If the loosest course can't be flown, it has a clash, and that's one of the route's own.
proof fn some_clash_is_blocked(
  draft: Draft,
  route: [Name],
  class: Name,
  course: [Crossing],
  loosest: List<Crossing>,
  shown: [Clash],
) {
  require is_course_of(draft, route, class, course) and is_loosest_of(draft, route, course, loosest)
  require names_the_clashes(route, course, shown) and has_no_repeats(route)
  require every altitudes: List<Altitude> { not descent.flies(loosest, altitudes) }
  claim any clash in shown { clash.outlasts_hard_limits(draft) }

  if clashes.has_no_clash(loosest) { clashes.course_with_no_clash_is_flyable(loosest) }
}

// ## Relaxations

spec fn restriction_at(crossing: Crossing, side: Side) -> Int {
  if side is :lowest_ft { crossing.floor } else { crossing.ceiling }
}

// There's one change for each difference between the two courses at their first `count` points.
spec fn names_the_changes(
  route: [Name],
  course: [Crossing],
  relaxed: [Crossing],
  changes: [Change],
  count: Int,
) -> Bool {
  0 <= count <= route.size
    and route.size == course.size
    and route.size == relaxed.size
    and (every change in changes {
      change.loosens() and any i in 0..count {
        change.point == route[i]
          and change.from == restriction_at(course[i], change.side)
          and change.to == restriction_at(relaxed[i], change.side)
      }
    })
    and (every i in 0..count {
      (relaxed[i].floor == course[i].floor
          or any change in changes { change.moves(route[i], :lowest_ft) })
        and (relaxed[i].ceiling == course[i].ceiling
          or any change in changes { change.moves(route[i], :highest_ft) })
    })
    and every j in 0..changes.size {
      every i in 0..j { not changes[i].moves(changes[j].point, changes[j].side) }
    }
}

proof fn named_changes_mend_the_draft(
  draft: Draft,
  route: [Name],
  class: Name,
  course: [Crossing],
  loosest: [Crossing],
  found: relaxation.Relaxation,
  changes: [Change],
) {
  require is_course_of(draft, route, class, course) and has_no_repeats(route)
  require is_loosest_of(draft, route, course, loosest) and found.mends(course, loosest)
  require names_the_changes(route, course, found.course, changes, route.size)
  claim mends(draft, route, class, changes, found.altitudes)
}

proof fn mended_route_is_within_hard_limits(
  draft: Draft,
  route: [Name],
  class: Name,
  course: [Crossing],
  loosest: [Crossing],
  changes: List<Change>,
  altitudes: List<Altitude>,
) {
  require is_course_of(draft, route, class, course) and is_loosest_of(draft, route, course, loosest)
  require mends(draft, route, class, changes, altitudes)
  claim descent.flies(loosest, altitudes)
}

spec fn feet_at(changes: [Change], name: Name, side: Side) -> Int {
  changes.sum(change => if change.moves(name, side) { change.feet() } else { 0 })
}

spec fn feet_before(changes: [Change], route: [Name], count: Int) -> Int {
  changes.sum(change => if any i in 0..min(count, route.size) { route[i] == change.point } {
    change.feet()
  } else {
    0
  })
}

// Whatever a mended route's altitudes miss at a point, the changes there have to have moved.
proof fn changes_cover_the_miss(
  draft: Draft,
  route: [Name],
  class: Name,
  course: [Crossing],
  changes: List<Change>,
  altitudes: List<Altitude>,
  count: Int,
) {
  require is_course_of(draft, route, class, course) and has_no_repeats(route)
  require mends(draft, route, class, changes, altitudes) and 0 <= count <= route.size
  claim relaxation.missed(course, altitudes, count) <= feet_before(changes, route, count)
  claim feet_before(changes, route, count) <= changes.sum(change => change.feet())

  if count > 0 {
    at = count - 1
    changes_cover_the_miss(draft, route, class, course, changes, altitudes, at)
    prove feet_before(changes, route, count)
      == feet_before(changes, route, at)
        + feet_at(changes, route[at], :lowest_ft)
        + feet_at(changes, route[at], :highest_ft)
    prove miss(draft, route[at], :lowest_ft, altitudes[at])
      <= feet_at(changes, route[at], :lowest_ft)
    prove miss(draft, route[at], :highest_ft, altitudes[at])
      <= feet_at(changes, route[at], :highest_ft)
  }
}
