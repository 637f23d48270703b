// What a reviewer is told about one route for one aircraft class, in the draft's own names.

import json { Json }
import ./clashes
import ./descent { Altitude, Crossing }
import ./draft {
  Draft, Name, Side, can_descend, can_fly, ceiling_of, entered, floor_of, hard_limit, is_flyable,
}
import ./relaxation
import ./routes { has_no_repeats }

part proofs/report

pub type Report = flyable(Flyable) | impossible(Impossible)
pub Report is Json { tag = :member("verdict") }

pub data Flyable { altitudes_ft: List<Altitude>, windows: List<Window> }
pub data Window { point: Name, lowest_ft: Altitude, highest_ft: Altitude }

// If no relaxation keeps within the hard limits, it has the clashes that they block instead.
pub data Impossible { clashes: List<Clash>, relaxation: Relaxation?, blocked: List<Clash>? }

pub type ClashKind = too_steep | needs_climb
pub data Restriction { point: Name, ft: Altitude }
pub data Clash { kind: ClashKind, lowest: Restriction, highest: Restriction, shortfall_ft: Int }

// With these changes made, the route can be flown at `altitudes_ft`.
pub data Relaxation { total_ft: Int, changes: List<Change>, altitudes_ft: List<Altitude> }
pub data Change { point: Name, side: Side, from: Altitude, to: Altitude }
pub Change is Json { side as "limit" }

// ## What a report has to say
// These use the draft's own names and numbers.

spec fn can_fly_through(draft: Draft, route: [Name], class: Name, at: Int, altitude: Int) -> Bool {
  0 <= at < route.size and any altitudes: List<Altitude> {
    can_fly(draft, route, class, altitudes) and altitudes[at] == altitude
  }
}

// By how many feet an altitude is on the wrong side of a restriction at `ft`.
spec fn overshoot(side: Side, ft: Int, altitude: Int) -> Int {
  max(if side is :lowest_ft { ft - altitude } else { altitude - ft }, 0)
}

spec fn miss(draft: Draft, name: Name, side: Side, altitude: Int) -> Int {
  ft = entered(draft, name, side) else return 0
  overshoot(side, ft, altitude)
}

// Some descent misses the floor at `low` and the ceiling at `high` by no more than `feet` in all.
spec fn can_come_within(
  draft: Draft,
  route: [Name],
  class: Name,
  low: Int,
  high: Int,
  feet: Int,
) -> Bool {
  0 <= low < route.size and 0 <= high < route.size and any altitudes: List<Altitude> {
    can_descend(draft, route, class, altitudes)
      and miss(draft, route[low], :lowest_ft, altitudes[low])
          + miss(draft, route[high], :highest_ft, altitudes[high])
        <= feet
  }
}

// It quotes two of the route's restrictions, which the best descent misses by just its shortfall.
spec fn Clash.is_between(
  self,
  draft: Draft,
  route: [Name],
  class: Name,
  low: Int,
  high: Int,
) -> Bool {
  route.get(low) == @lowest.point
    and route.get(high) == @highest.point
    and entered(draft, @lowest.point, :lowest_ft) == @lowest.ft
    and entered(draft, @highest.point, :highest_ft) == @highest.ft
    and (@kind is :too_steep) == (low < high)
    and @shortfall_ft > 0
    and can_come_within(draft, route, class, low, high, @shortfall_ft)
    and not can_come_within(draft, route, class, low, high, @shortfall_ft - 1)
}

// Each one is real, and every floor and ceiling that no descent could both meet are among them.
spec fn are_the_clashes(draft: Draft, route: [Name], class: Name, shown: [Clash]) -> Bool {
  (every clash in shown {
    any low in 0..route.size {
      any high in 0..route.size { clash.is_between(draft, route, class, low, high) }
    }
  })
    and every low in 0..route.size {
      every high in 0..route.size {
        can_come_within(draft, route, class, low, high, 0) or any clash in shown {
          clash.lowest.point == route[low] and clash.highest.point == route[high]
        }
      }
    }
}

// Each change moves a different one of the route's restrictions, from where the designer put it.
spec fn are_changes_to(draft: Draft, route: [Name], changes: [Change]) -> Bool {
  (every change in changes {
    route.has(change.point) and entered(draft, change.point, change.side) == change.from
  })
    and every j in 0..changes.size {
      every i in 0..j { not changes[i].moves(changes[j].point, changes[j].side) }
    }
}

pub spec fn Change.moves(self, name: Name, side: Side) -> Bool { @point == name and @side == side }

spec fn Change.is_allowed(self, draft: Draft) -> Bool {
  overshoot(@side, hard_limit(draft, @point, @side), @to) == 0
}

// Moving both restrictions to their hard limits wouldn't make up the shortfall.
spec fn Clash.outlasts_hard_limits(self, draft: Draft) -> Bool {
  (@lowest.ft - hard_limit(draft, @lowest.point, :lowest_ft))
      + (hard_limit(draft, @highest.point, :highest_ft) - @highest.ft)
    < @shortfall_ft
}

// The altitude meets the restriction where a change puts it, or where it is if none does.
spec fn meets_after(
  draft: Draft,
  changes: [Change],
  name: Name,
  side: Side,
  altitude: Int,
) -> Bool {
  if any change in changes { change.moves(name, side) } {
    every change in changes {
      if change.moves(name, side) { overshoot(side, change.to, altitude) == 0 }
    }
  } else {
    miss(draft, name, side, altitude) == 0
  }
}

// The hard limits allow these changes, and with them the route can be flown at these altitudes.
spec fn mends(
  draft: Draft,
  route: [Name],
  class: Name,
  changes: [Change],
  altitudes: [Altitude],
) -> Bool {
  are_changes_to(draft, route, changes)
    and (every change in changes { change.is_allowed(draft) })
    and can_descend(draft, route, class, altitudes)
    and every i, name in route {
      meets_after(draft, changes, name, :lowest_ft, altitudes[i])
        and meets_after(draft, changes, name, :highest_ft, altitudes[i])
    }
}

pub spec fn Change.feet(self) -> Int { (@to - @from).abs() }

spec fn Change.loosens(self) -> Bool {
  if @side is :lowest_ft { @to < @from } else { @to > @from }
}

// Its changes mend the route and add up to its total, and no others that do move fewer feet.
spec fn Relaxation.is_smallest(self, draft: Draft, route: [Name], class: Name) -> Bool {
  mends(draft, route, class, @changes, @altitudes_ft)
    and @total_ft == @changes.sum(change => change.feet())
    and every other: Relaxation {
      if mends(draft, route, class, other.changes, other.altitudes_ft) {
        @total_ft <= other.changes.sum(change => change.feet())
      }
    }
}

// ## Reports

pub fn of(draft: Draft, route: [Name], class: Name) -> Report {
  proved require has_no_repeats(route)
  claim if result is :flyable(found) { can_fly(draft, route, class, found.altitudes_ft) }
  claim if result is :impossible(found) {
    not found.clashes.is_empty() and not is_flyable(draft, route, class)
  }

  claim if result is :impossible(found) { are_the_clashes(draft, route, class, found.clashes) }
  claim if result is :impossible(found) {
    every i in 1..found.clashes.size {
      found.clashes[i - 1].shortfall_ft >= found.clashes[i].shortfall_ft
    }
  }

  claim if result is :impossible(found) and found.relaxation is some(suggested) {
    suggested.is_smallest(draft, route, class)
  }

  // It's blocked just when no changes within the hard limits would mend the route.
  claim if result is :impossible(found) {
    (found.relaxation is none) == (found.blocked is not none)
  }

  claim if result is :impossible(found) and found.blocked is some(blocked) {
    not blocked.is_empty()
      and blocked == found.clashes.filter(clash => clash.outlasts_hard_limits(draft))
      and every other: Relaxation {
        not mends(draft, route, class, other.changes, other.altitudes_ft)
      }
  }

  // Taking the suggestion tightens nothing, so it can't cost another route or class its verdict.
  claim if result is :impossible(found) and found.relaxation is some(suggested) {
    every change in suggested.changes { change.loosens() }
  }

  // No flight leaves the windows, and both of their edges are flights.
  claim if result is :flyable(found) {
    found.windows.size == route.size
      and every i, window in found.windows { window.point == route[i] }
  }

  claim if result is :flyable(found) {
    every altitudes: List<Altitude> {
      if can_fly(draft, route, class, altitudes) {
        every i, window in found.windows { window.lowest_ft <= altitudes[i] <= window.highest_ft }
      }
    }
  }

  claim if result is :flyable(found) {
    can_fly(draft, route, class, found.windows.map(window => window.lowest_ft))
      and can_fly(draft, route, class, found.windows.map(window => window.highest_ft))
  }

  // A window has no gaps.
  claim if result is :flyable(found) {
    every i, window in found.windows {
      every altitude in window.lowest_ft..=window.highest_ft {
        can_fly_through(draft, route, class, i, altitude)
      }
    }
  }

  course = draft.course(route, class)
  plan = descent.plan(course) else {
    prove not clashes.has_no_clash(course) by {
      if clashes.has_no_clash(course) { clashes.course_with_no_clash_is_flyable(course) }
    }

    named = name_clashes(route, course)
    proof named_clashes_are_the_drafts(draft, route, class, course, named)

    suggested = relax(draft, route, class)
    if suggested is not none {
      return :impossible(Impossible { clashes: named, relaxation: suggested, blocked: none })
    }

    proof some_clash_is_blocked(
      draft,
      route,
      class,
      course,
      draft.loosest_course(route, class),
      named,
    )
    blocked = blocked_among(draft, named)
    return :impossible(Impossible { clashes: named, relaxation: none, blocked })
  }

  prove every i in 0..route.size {
    every altitude in plan.lowest[i]..=plan.highest[i] {
      can_fly_through(draft, route, class, i, altitude)
    }
  } by {
    descent.whole_window_is_usable(course, plan, i, altitude)
  }

  windows = List.filled_by(route.size, i => {
    Window { point: route[i], lowest_ft: plan.lowest[i], highest_ft: plan.highest[i] }
  })

  :flyable(Flyable { altitudes_ft: plan.altitudes, windows })
}

// Nothing off a route changes its verdict, altitudes, windows, clashes or relaxation.
pub proof fn other_branches_change_no_report(a: Draft, b: Draft, route: [Name], class: Name) {
  require draft.agree_on(a, b, route, class) and has_no_repeats(route)
  require draft.agree_on_hard_limits(a, b, route)
  claim if of(a, route, class) returns in_a and of(b, route, class) returns in_b { in_a == in_b }

  draft.other_branches_are_ignored(a, b, route, class)
  draft.other_hard_limits_are_ignored(a, b, route, class)
  if of(a, route, class) returns in_a and in_a is :impossible(found) {
    filter_same(
      found.clashes,
      clash => clash.outlasts_hard_limits(a),
      clash => clash.outlasts_hard_limits(b),
    )
  }
}

// Hard limits only bear on the relaxation, and on what's blocked.
pub proof fn hard_limits_change_no_verdict(a: Draft, b: Draft, route: [Name], class: Name) {
  require draft.agree_on(a, b, route, class) and has_no_repeats(route)
  claim if of(a, route, class) returns in_a and of(b, route, class) returns in_b {
    if in_a is :impossible(one) and in_b is :impossible(other) {
      one.clashes == other.clashes
    } else {
      in_a == in_b
    }
  }

  draft.other_branches_are_ignored(a, b, route, class)
}

// Returns none if no relaxation keeps within the hard limits.
fn relax(draft: Draft, route: [Name], class: Name) -> Relaxation? {
  proved require has_no_repeats(route)
  claim if result is some(suggested) { suggested.is_smallest(draft, route, class) }
  claim if result is some(suggested) {
    every change in suggested.changes { change.loosens() }
  }

  claim if result is none {
    every other: Relaxation {
      not mends(draft, route, class, other.changes, other.altitudes_ft)
    }
  }

  claim if result is none {
    every altitudes: List<Altitude> {
      not descent.flies(draft.loosest_course(route, class), altitudes)
    }
  }

  (course, loosest) = (draft.course(route, class), draft.loosest_course(route, class))
  prove every other: Relaxation {
    if mends(draft, route, class, other.changes, other.altitudes_ft) {
      descent.flies(loosest, other.altitudes_ft)
    }
  } by {
    mended_route_is_within_hard_limits(
      draft, route, class, course, loosest, other.changes, other.altitudes_ft,
    )
  }

  smallest = try relaxation.smallest(course, loosest)
  suggested = name_relaxation(route, course, smallest)
  proof named_changes_mend_the_draft(
    draft, route, class, course, loosest, smallest, suggested.changes,
  )
  prove every other: Relaxation {
    if mends(draft, route, class, other.changes, other.altitudes_ft) {
      suggested.total_ft <= other.changes.sum(change => change.feet())
    }
  } by {
    changes_cover_the_miss(
      draft, route, class, course, other.changes, other.altitudes_ft, route.size,
    )
  }

  suggested
}

fn blocked_among(draft: Draft, found: [Clash]) -> List<Clash> {
  proved require every clash in found {
    draft.points.has(clash.lowest.point)
      and draft.points.has(clash.highest.point)
      and entered(draft, clash.lowest.point, :lowest_ft) == clash.lowest.ft
      and entered(draft, clash.highest.point, :highest_ft) == clash.highest.ft
  }

  claim result == found.filter(clash => clash.outlasts_hard_limits(draft))

  found.filter(clash => {
    room =
      draft.point(clash.lowest.point).room_below() + draft.point(clash.highest.point).room_above()
    room < clash.shortfall_ft
  })
}

fn name_clashes(route: [Name], course: [Crossing]) -> List<Clash> {
  proved require route.size == course.size
  claim names_the_clashes(route, course, result)
  claim result.size == clashes.find(course).size
  claim every i in 1..result.size { result[i - 1].shortfall_ft >= result[i].shortfall_ft }

  clashes.find(course).map(clash => name_clash(route, course, clash))
}

fn name_clash(route: [Name], course: [Crossing], clash: clashes.Clash) -> Clash {
  Clash {
    kind: if clash.floor_at < clash.ceiling_at { :too_steep } else { :needs_climb },
    lowest: Restriction { point: route[clash.floor_at], ft: course[clash.floor_at].floor },
    highest: Restriction { point: route[clash.ceiling_at], ft: course[clash.ceiling_at].ceiling },
    shortfall_ft: clash.shortfall,
  }
}

fn name_relaxation(route: [Name], course: [Crossing], found: relaxation.Relaxation) -> Relaxation {
  proved require route.size == course.size
    and relaxation.relaxes(found.course, course)
    and has_no_repeats(route)
  claim result.total_ft == found.total_feet and result.altitudes_ft == found.altitudes
  claim names_the_changes(route, course, found.course, result.changes, route.size)
  claim result.changes.sum(change => change.feet()) == relaxation.feet_moved(found.course, course)

  var changes = List<Change>()
  for i, point in route {
    invariant names_the_changes(route, course, found.course, changes, i)
    invariant changes.sum(change => change.feet()) == range_list(0, i).sum(k => {
      (course[k].floor - found.course[k].floor).abs()
        + (course[k].ceiling - found.course[k].ceiling).abs()
    })

    (given, relaxed) = (course[i], found.course[i])
    if relaxed.floor != given.floor {
      changes.push(Change { point, side: :lowest_ft, from: given.floor, to: relaxed.floor })
    }

    if relaxed.ceiling != given.ceiling {
      changes.push(Change { point, side: :highest_ft, from: given.ceiling, to: relaxed.ceiling })
    }
  }

  Relaxation { total_ft: found.total_feet, changes, altitudes_ft: found.altitudes }
}
