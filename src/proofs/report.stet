// Carries what's proved of a course over to the draft that it came from.
part of report

spec fn is_course_of(draft: Draft, route: [Name], class: Name, course: [Crossing]) -> Bool {
  course.size == route.size
    and (every altitudes: List<Altitude> {
      descent.is_descent(course, altitudes) == can_descend(draft, route, class, altitudes)
    })
    and every i, crossing in course {
      crossing.floor == (entered(draft, route[i], :lowest_ft) else descent.min_altitude)
        and crossing.ceiling == (entered(draft, route[i], :highest_ft) else descent.max_altitude)
    }
}

// ## Clashes

spec fn Clash.names(self, route: [Name], course: [Crossing], low: Int, high: Int) -> Bool {
  route.size == course.size
    and 0 <= low < route.size
    and 0 <= high < route.size
    and @lowest.point == route[low]
    and @lowest.ft == course[low].floor
    and @highest.point == route[high]
    and @highest.ft == course[high].ceiling
    and (@kind is :too_steep) == (low < high)
    and @shortfall_ft == clashes.shortfall(course, low, high)
    and @shortfall_ft > 0
}

spec fn names_the_clashes(route: [Name], course: [Crossing], shown: [Clash]) -> Bool {
  (every clash in shown {
    any low in 0..route.size {
      any high in 0..route.size { clash.names(route, course, low, high) }
    }
  })
    and every low in 0..route.size {
      every high in 0..route.size {
        clashes.shortfall(course, low, high) <= 0 or any clash in shown {
          clash.lowest.point == route[low] and clash.highest.point == route[high]
        }
      }
    }
}

proof fn shortfall_is_the_least_miss(
  draft: Draft,
  route: [Name],
  class: Name,
  course: [Crossing],
  low: Int,
  high: Int,
) {
  require is_course_of(draft, route, class, course)
    and 0 <= low < route.size
    and 0 <= high < route.size

  spec feet = clashes.shortfall(course, low, high)
  claim can_come_within(draft, route, class, low, high, max(feet, 0))
  claim not can_come_within(draft, route, class, low, high, feet - 1)
  claim if feet > 0 {
    entered(draft, route[low], :lowest_ft) == course[low].floor
      and entered(draft, route[high], :highest_ft) == course[high].ceiling
  }

  clashes.shortfall_is_exact(course, low, high)
}

proof fn named_clashes_are_the_drafts(
  draft: Draft,
  route: [Name],
  class: Name,
  course: [Crossing],
  shown: [Clash],
) {
  require is_course_of(draft, route, class, course) and names_the_clashes(route, course, shown)
  claim are_the_clashes(draft, route, class, shown)

  prove every low in 0..route.size {
    every high in 0..route.size {
      (clashes.shortfall(course, low, high) > 0
          or can_come_within(draft, route, class, low, high, 0))
        and every clash in shown {
          if clash.names(route, course, low, high) {
            clash.is_between(draft, route, class, low, high)
          }
        }
    }
  } by {
    shortfall_is_the_least_miss(draft, route, class, course, low, high)
  }
}
