// What a reviewer is told about one route for one aircraft class, in the draft's own names.

import json { Json }
import ./clashes
import ./descent { Altitude, Crossing }
import ./draft { Draft, Name, can_fly }
import ./relaxation

pub type Report = flyable(Flyable) | impossible(Impossible)
pub Report is Json { tag = :member("verdict") }

pub data Flyable { altitudes_ft: List<Altitude>, windows: List<Window> }
pub data Window { point: Name, lowest_ft: Altitude, highest_ft: Altitude }

pub data Impossible { clashes: List<Clash>, relaxation: Relaxation }

pub type ClashKind = too_steep | needs_climb
pub data Restriction { point: Name, ft: Altitude }
pub data Clash { kind: ClashKind, lowest: Restriction, highest: Restriction, shortfall_ft: Int }

// With these changes made, the route can be flown at `altitudes_ft`.
pub data Relaxation { total_ft: Int, changes: List<Change>, altitudes_ft: List<Altitude> }
pub type Limit = lowest_ft | highest_ft
pub data Change { point: Name, limit: Limit, from: Altitude, to: Altitude }

pub fn of(draft: Draft, route: [Name], class: Name) -> Report {
  claim if result is :flyable(found) { can_fly(draft, route, class, found.altitudes_ft) }
  claim if result is :impossible(found) {
    not found.clashes.is_empty()
      and every altitudes: List<Altitude> { not can_fly(draft, route, class, altitudes) }
  }

  // No flight leaves the windows, and both of their edges are flights.
  claim if result is :flyable(found) {
    found.windows.size == route.size
      and every i, window in found.windows { window.point == route[i] }
  }

  claim if result is :flyable(found) {
    every altitudes: List<Altitude> {
      if can_fly(draft, route, class, altitudes) {
        every i, window in found.windows { window.lowest_ft <= altitudes[i] <= window.highest_ft }
      }
    }
  }

  claim if result is :flyable(found) {
    can_fly(draft, route, class, found.windows.map(window => window.lowest_ft))
      and can_fly(draft, route, class, found.windows.map(window => window.highest_ft))
  }

  course = draft.course(route, class)
  plan = descent.plan(course) else {
    proof clashes.impossible_course_has_a_clash(course)
    return :impossible(Impossible {
      clashes: clashes.find(course).map(clash => name_clash(route, course, clash)),
      relaxation: name_relaxation(route, course, relaxation.smallest(course)),
    })
  }

  windows = List.filled_by(route.size, i => {
    Window { point: route[i], lowest_ft: plan.lowest[i], highest_ft: plan.highest[i] }
  })

  :flyable(Flyable { altitudes_ft: plan.altitudes, windows })
}

fn name_clash(route: [Name], course: [Crossing], clash: clashes.Clash) -> Clash {
  Clash {
    kind: if clash.floor_at < clash.ceiling_at { :too_steep } else { :needs_climb },
    lowest: Restriction { point: route[clash.floor_at], ft: course[clash.floor_at].floor },
    highest: Restriction { point: route[clash.ceiling_at], ft: course[clash.ceiling_at].ceiling },
    shortfall_ft: clash.shortfall,
  }
}

fn name_relaxation(route: [Name], course: [Crossing], found: relaxation.Relaxation) -> Relaxation {
  var changes = List<Change>()
  for i, point in route {
    (given, relaxed) = (course[i], found.course[i])
    if relaxed.floor != given.floor {
      changes.push(Change { point, limit: :lowest_ft, from: given.floor, to: relaxed.floor })
    }

    if relaxed.ceiling != given.ceiling {
      changes.push(Change { point, limit: :highest_ft, from: given.ceiling, to: relaxed.ceiling })
    }
  }

  Relaxation { total_ft: found.total_feet, changes, altitudes_ft: found.altitudes }
}
