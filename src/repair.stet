// Finds one set of changes that makes every route of a draft flyable for some of its classes.
//
// A route is flyable just when no floor on it clashes with a ceiling. So all that a repair has to
// do is move each floor and ceiling apart by their largest shortfall.

import format { Flat }
import json { Json }
import ./cover { Moves }
import ./draft { Draft, Name, Point, ceiling_of, entered, floor_of, hard_limit, is_flyable }
import ./report { Change, Clash, Restriction }
import ./routes { Route, is_route }
import ./worst { Worst }

part proofs/repair

// Each restriction may only move by a whole number of steps of this many feet.
pub type Step = Int where 1 <= it <= 1_000

pub type Repair = flyable(Repaired) | repairable(Repaired) | blocked(Blocked)
pub Repair is Json { tag = :member("verdict") }

pub data Repaired { total_ft: Int, changes: List<Change>, draft: Draft }

pub data Blocked { blocked: List<BlockedClash> }
pub data BlockedClash { clash: Flat<Clash>, route: Int, class: Name }

// ## What a repair is
// These use the draft's own names and numbers.

spec fn lowered(draft: Draft, other: Draft, name: Name) -> Int {
  floor_of(draft, name) - floor_of(other, name)
}

spec fn raised(draft: Draft, other: Draft, name: Name) -> Int {
  ceiling_of(other, name) - ceiling_of(draft, name)
}

// The two points have the same kinds of restriction, the same hard limits and the same legs.
spec fn differ_only_in_feet(a: Point, b: Point) -> Bool {
  (a.lowest_ft is none) == (b.lowest_ft is none)
    and (a.highest_ft is none) == (b.highest_ft is none)
    and a.hard_lowest_ft == b.hard_lowest_ft
    and a.hard_highest_ft == b.hard_highest_ft
    and identical(a.legs_to, b.legs_to)
}

// The two drafts differ at most in where their restrictions are.
spec fn has_same_shape(other: Draft, draft: Draft) -> Bool {
  identical(other.classes, draft.classes)
    and (every name: Name { other.points.has(name) == draft.points.has(name) })
    and every name, point in draft.points {
      other.points.get(name) is some(moved) and differ_only_in_feet(point, moved)
    }
}

spec fn is_whole_steps(feet: Int, step: Step) -> Bool { feet >= 0 and feet % step == 0 }

// `other` only differs by restrictions that are looser by whole steps, and within their hard
// limits.
spec fn loosens(other: Draft, draft: Draft, step: Step) -> Bool {
  has_same_shape(other, draft) and every name, _ in draft.points {
    is_whole_steps(lowered(draft, other, name), step)
      and is_whole_steps(raised(draft, other, name), step)
      and floor_of(other, name) >= hard_limit(draft, name, :lowest_ft)
      and ceiling_of(other, name) <= hard_limit(draft, name, :highest_ft)
  }
}

spec fn is_all_flyable(draft: Draft, classes: [Name]) -> Bool {
  every route: Route {
    every class in classes {
      if is_route(draft, route) { is_flyable(draft, route, class) }
    }
  }
}

spec fn repairs(other: Draft, draft: Draft, classes: [Name], step: Step) -> Bool {
  loosens(other, draft, step) and is_all_flyable(other, classes)
}

spec fn feet_lowered(draft: Draft, other: Draft) -> Int {
  draft.points.keys().sum(name => lowered(draft, other, name))
}

spec fn feet_moved(draft: Draft, other: Draft) -> Int {
  feet_lowered(draft, other) + draft.points.keys().sum(name => raised(draft, other, name))
}

// No other repair moves fewer feet, or as few and lowers the floors less.
spec fn is_best_repair(best: Draft, draft: Draft, classes: [Name], step: Step) -> Bool {
  repairs(best, draft, classes, step) and every other: Draft {
    if repairs(other, draft, classes, step) {
      feet_moved(draft, best) < feet_moved(draft, other)
        or (feet_moved(draft, best) == feet_moved(draft, other)
          and feet_lowered(draft, best) <= feet_lowered(draft, other))
    }
  }
}

// There's a change for each restriction that differs, and for no other, and they add up.
spec fn are_the_changes(draft: Draft, other: Draft, changes: [Change]) -> Bool {
  (every change in changes {
    change.from != change.to
      and entered(draft, change.point, change.side) == change.from
      and entered(other, change.point, change.side) == change.to
  })
    and (every name, _ in draft.points {
      (lowered(draft, other, name) == 0 or any change in changes { change.moves(name, :lowest_ft) })
        and (raised(draft, other, name) == 0
          or any change in changes { change.moves(name, :highest_ft) })
    })
    and changes.sum(change => change.feet()) == feet_moved(draft, other)
}

// The whole steps that the floor and the ceiling have room for don't make up the shortfall.
spec fn is_blocked(draft: Draft, floor: Name, ceiling: Name, step: Step, shortfall: Int) -> Bool {
  below = floor_of(draft, floor) - hard_limit(draft, floor, :lowest_ft)
  above = hard_limit(draft, ceiling, :highest_ft) - ceiling_of(draft, ceiling)
  (below / step + above / step) * step < shortfall
}

// It's a blocked clash of the numbered route, for one of the classes.
spec fn BlockedClash.is_real(
  self,
  draft: Draft,
  all: [Route],
  classes: [Name],
  step: Step,
) -> Bool {
  clash = @clash.value
  (floor, ceiling) = (clash.lowest.point, clash.highest.point)
  1 <= @route <= all.size
    and classes.has(@class)
    and clash.lowest.ft == floor_of(draft, floor)
    and clash.highest.ft == ceiling_of(draft, ceiling)
    and worst.clash_on(
      draft,
      all[@route - 1],
      @class,
      floor,
      ceiling,
      clash.kind is :too_steep,
      clash.shortfall_ft,
    )
    and is_blocked(draft, floor, ceiling, step, clash.shortfall_ft)
}

spec fn shows(shown: [BlockedClash], floor: Name, ceiling: Name, at_least: Int) -> Bool {
  any each in shown {
    each.clash.value.lowest.point == floor
      and each.clash.value.highest.point == ceiling
      and each.clash.value.shortfall_ft >= at_least
  }
}

// Each one is real, and every pair that's blocked anywhere is there with its largest shortfall.
spec fn are_the_blocked(
  draft: Draft,
  all: [Route],
  classes: [Name],
  step: Step,
  shown: [BlockedClash],
) -> Bool {
  (every each in shown { each.is_real(draft, all, classes, step) }) and every route in all {
    every class in classes {
      every low in 0..route.size {
        every high in 0..route.size {
          feet = worst.shortfall_on(draft, route, class, low, high)
          if is_blocked(draft, route[low], route[high], step, feet) {
            shows(shown, route[low], route[high], feet)
          }
        }
      }
    }
  }
}

spec fn are_in_order_of_names(changes: [Change]) -> Bool {
  every j, later in changes {
    every i in 0..j {
      changes[i].point < later.point
        or (changes[i].moves(later.point, :lowest_ft) and later.side is :highest_ft)
    }
  }
}

spec fn is_named_before(one: Clash, other: Clash) -> Bool {
  one.lowest.point < other.lowest.point
    or (one.lowest.point == other.lowest.point and one.highest.point < other.highest.point)
}

// No pair is there twice. The largest shortfall is first, and ties go by the points' names.
spec fn are_worst_first(shown: [BlockedClash]) -> Bool {
  every j in 0..shown.size {
    every i in 0..j {
      (earlier, later) = (shown[i].clash.value, shown[j].clash.value)
      (is_named_before(earlier, later) and earlier.shortfall_ft >= later.shortfall_ft)
        or (is_named_before(later, earlier) and earlier.shortfall_ft > later.shortfall_ft)
    }
  }
}

// ## Repairs

// The draft has to be a saved one.
pub fn of(draft: Draft, classes: [Name], step: Step) -> Repair {
  proved require every class in classes { draft.classes.has(class) }
  claim if result is :flyable(found) | :repairable(found) {
    is_best_repair(found.draft, draft, classes, step)
      and are_the_changes(draft, found.draft, found.changes)
      and are_in_order_of_names(found.changes)
      and found.total_ft == feet_moved(draft, found.draft)
      and found.changes.is_empty() == (result is :flyable(_))
  }

  // Nobody is sent to change a draft that needs no change, or told that a bad one is fine.
  claim (result is :flyable(_)) == is_all_flyable(draft, classes)

  claim if result is :blocked(_) {
    every other: Draft { not repairs(other, draft, classes, step) }
  }

  claim if result is :blocked(found) {
    not found.blocked.is_empty()
      and are_the_blocked(draft, routes.of_saved(draft), classes, step, found.blocked)
      and are_worst_first(found.blocked)
  }

  all = routes.of_saved(draft)
  survey = survey_of(draft, all, classes, step)
  blocked = blocked_clashes(draft, survey, classes)
  proof listed_pairs_are_the_blocked(draft, all, classes, step, survey, blocked)
  prove loosens(draft, draft, step)
  if not blocked.is_empty() {
    prove every other: Draft { not repairs(other, draft, classes, step) } by {
      if repairs(other, draft, classes, step) {
        repair_has_moves(other, draft, all, classes, step, survey)
      }
    }

    return :blocked(Blocked { blocked })
  }

  moves = cover.fewest(survey.needs, survey.room)
  repaired = loosen(draft, survey.names, moves, step)
  proof fewest_moves_are_the_best_repair(repaired, draft, all, classes, step, survey, moves)

  changes = changes_between(draft, repaired, survey.names)
  total_ft = changes.sum(change => (change.to - change.from).abs())
  proof only_a_flyable_draft_is_unchanged(repaired, draft, classes, step, changes)
  found = Repaired { total_ft, changes, draft: repaired }
  if changes.is_empty() { :flyable(found) } else { :repairable(found) }
}

// Everything here is by the points' places in `names`, which is sorted. `needs` and `room` are in
// steps.
data Survey {
  names: List<Name>,
  shortfalls: List<List<Worst>>,
  needs: List<List<Int>>,
  room: Moves,
}

fn survey_of(draft: Draft, all: [Route], classes: [Name], step: Step) -> Survey {
  proved require routes.lists_the_routes(draft, all)
    and every class in classes { draft.classes.has(class) }
  claim result.is_of(draft, all, classes, step)

  names = draft.points.keys().sorted()
  prove are_the_names(draft, names)
  shortfalls = worst.of(draft, names, all, classes)
  needs = shortfalls.map(row => row.map(pair => Int(pair.shortfall).ceil_div(step)))
  room = Moves {
    down: names.map(name => draft.point(name).room_below() / step),
    up: names.map(name => draft.point(name).room_above() / step),
  }

  Survey { names, shortfalls, needs, room }
}

fn blocked_clashes(draft: Draft, survey: Survey, classes: [Name]) -> List<BlockedClash> {
  proved require survey.is_square() and is_rising(survey.names)
  claim survey.has_only_blocked(draft, classes, result)
  claim every floor in 0..survey.names.size {
    survey.has_blocked_of(result, floor, survey.names.size)
  }

  claim are_worst_first(result)

  var blocked = List<BlockedClash>()
  for floor, row in survey.shortfalls {
    invariant survey.has_only_blocked(draft, classes, blocked)

    for ceiling, pair in row {
      invariant survey.are_listed_before(blocked, floor, ceiling)
      invariant every done in 0..floor { survey.has_blocked_of(blocked, done, survey.names.size) }
      invariant survey.has_blocked_of(blocked, floor, ceiling)

      if survey.needs[floor][ceiling] > survey.room.down[floor] + survey.room.up[ceiling] {
        blocked.push(name_clash(draft, survey.names[floor], survey.names[ceiling], pair, classes))
      }
    }
  }

  // The sort is stable, so ties stay in order of their names.
  blocked.sort_by(each => -each.clash.value.shortfall_ft)
  blocked
}

fn name_clash(
  draft: Draft,
  floor: Name,
  ceiling: Name,
  pair: Worst,
  classes: [Name],
) -> BlockedClash {
  claim result.names(draft, floor, ceiling, pair, classes)

  lowest_ft = draft.point(floor).lowest_ft else panic("a missing floor never clashes")
  highest_ft = draft.point(ceiling).highest_ft else panic("a missing ceiling never clashes")
  clash = Clash {
    kind: if pair.is_floor_first { :too_steep } else { :needs_climb },
    lowest: Restriction { point: floor, ft: lowest_ft },
    highest: Restriction { point: ceiling, ft: highest_ft },
    shortfall_ft: pair.shortfall,
  }

  BlockedClash { clash: Flat(clash), route: Int(pair.route) + 1, class: classes[pair.class] }
}

fn loosen(draft: Draft, names: [Name], moves: Moves, step: Step) -> Draft {
  proved require are_the_names(draft, names)
    and moves.down.size == names.size
    and moves.up.size == names.size
  proved require every i, name in names {
    (entered(draft, name, :lowest_ft) is not none or moves.down[i] == 0)
      and (entered(draft, name, :highest_ft) is not none or moves.up[i] == 0)
  }

  claim is_moved(result, draft, names, moves, step) and has_same_shape(result, draft)

  var repaired = copy draft
  for i, name in names {
    invariant has_same_shape(repaired, draft)
    invariant every k in 0..i {
      lowered(draft, repaired, names[k]) == moves.down[k] * step
        and raised(draft, repaired, names[k]) == moves.up[k] * step
    }

    point = draft.point(name)
    repaired.points[name] = Point {
      ..point,
      lowest_ft: point.lowest_ft.map(ft => ft - moves.down[i] * step),
      highest_ft: point.highest_ft.map(ft => ft + moves.up[i] * step),
    }
  }

  repaired
}

fn changes_between(draft: Draft, repaired: Draft, names: [Name]) -> List<Change> {
  proved require are_the_names(draft, names) and has_same_shape(repaired, draft)
  proved require every name in names {
    lowered(draft, repaired, name) >= 0 and raised(draft, repaired, name) >= 0
  }

  proved require is_rising(names)
  claim are_the_changes(draft, repaired, result) and are_in_order_of_names(result)

  var changes = List<Change>()
  for i, point in names {
    invariant are_in_order_of_names(changes)
    invariant every change in changes {
      any k in 0..i { change.point == names[k] }
    }

    invariant every change in changes {
      change.from != change.to
        and entered(draft, change.point, change.side) == change.from
        and entered(repaired, change.point, change.side) == change.to
    }

    invariant every name in names[..i] {
      (lowered(draft, repaired, name) == 0
          or any change in changes { change.moves(name, :lowest_ft) })
        and (raised(draft, repaired, name) == 0
          or any change in changes { change.moves(name, :highest_ft) })
    }

    invariant changes.sum(change => change.feet())
      == names[..i].sum(name => lowered(draft, repaired, name))
        + names[..i].sum(name => raised(draft, repaired, name))

    (given, moved) = (draft.point(point), repaired.point(point))
    if given.lowest_ft is some(from) and moved.lowest_ft is some(to) and to != from {
      changes.push(Change { point, side: :lowest_ft, from, to })
    }

    if given.highest_ft is some(from) and moved.highest_ft is some(to) and to != from {
      changes.push(Change { point, side: :highest_ft, from, to })
    }
  }

  changes
}
