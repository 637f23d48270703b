// Why the fewest moves are the best repair. A draft that's been loosened by whole steps is a list
// of moves, and its routes are all flyable just when those moves meet the survey's needs.
part of repair

import ../clashes
import ../descent { Altitude }
import ../draft { can_fly, course_of, hundredths_of_drop }

spec fn are_the_names(draft: Draft, names: [Name]) -> Bool {
  is_permutation(names, draft.points.keys())
    and routes.has_no_repeats(names)
    and every name: Name { names.has(name) == draft.points.has(name) }
}

spec fn is_rising(names: [Name]) -> Bool {
  every j in 0..names.size {
    every i in 0..j { names[i] < names[j] }
  }
}

spec fn Survey.is_square(self) -> Bool {
  worst.is_table(@shortfalls, @names.size)
    and @needs.size == @names.size
    and cover.is_square(@needs)
    and @room.down.size == @names.size
    and @room.up.size == @names.size
}

spec fn Survey.is_of(self, draft: Draft, all: [Route], classes: [Name], step: Step) -> Bool {
  @is_square()
    and are_the_names(draft, @names)
    and is_rising(@names)
    and routes.lists_the_routes(draft, all)
    and (every class in classes { draft.classes.has(class) })
    and worst.are_real(@shortfalls, draft, @names, all, classes)
    and (every route in all {
      every class in classes { worst.are_bounds(@shortfalls, draft, @names, route, class) }
    })
    and (every floor in 0..@names.size {
      every ceiling in 0..@names.size {
        @needs[floor][ceiling] == Int(@shortfalls[floor][ceiling].shortfall).ceil_div(step)
      }
    })
    and every i, name in @names {
      @room.down[i] == (floor_of(draft, name) - hard_limit(draft, name, :lowest_ft)) / step
        and @room.up[i] == (hard_limit(draft, name, :highest_ft) - ceiling_of(draft, name)) / step
        and @room.down[i] >= 0
        and @room.up[i] >= 0
    }
}

proof fn needs_are_rounded_up(feet: Int, steps: Int, step: Step) {
  claim (feet.ceil_div(step) <= steps) == (feet <= steps * step)
}

// ## Routes

proof fn flyable_route_has_no_clash(draft: Draft, route: Route, class: Name) {
  require is_route(draft, route) and draft.classes.has(class)
  claim is_flyable(draft, route, class) == clashes.has_no_clash(course_of(draft, route, class))

  course = course_of(draft, route, class)
  prove every altitudes: List<Altitude> {
    descent.flies(course, altitudes) == can_fly(draft, route, class, altitudes)
  }

  if clashes.has_no_clash(course) { clashes.course_with_no_clash_is_flyable(course) }
  prove every low in 0..route.size {
    every high in 0..route.size {
      if is_flyable(draft, route, class) { clashes.shortfall(course, low, high) <= 0 }
    }
  } by {
    clashes.shortfall_is_exact(course, low, high)
  }
}

proof fn routes_are_the_same(other: Draft, draft: Draft, route: Route) {
  require has_same_shape(other, draft)
  claim is_route(other, route) == is_route(draft, route)
}

proof fn shortfall_shrinks_by_the_moves(
  other: Draft,
  draft: Draft,
  route: Route,
  class: Name,
  low: Int,
  high: Int,
) {
  require has_same_shape(other, draft) and 0 <= low < route.size and 0 <= high < route.size
  claim worst.shortfall_on(other, route, class, low, high)
    == worst.shortfall_on(draft, route, class, low, high)
      - lowered(draft, other, route[low])
      - raised(draft, other, route[high])

  prove every i in 1..route.size {
    hundredths_of_drop(other, route[i - 1], route[i], class)
      == hundredths_of_drop(draft, route[i - 1], route[i], class)
  }

  clashes.same_legs_reach_as_far(
    course_of(other, route, class),
    course_of(draft, route, class),
    low,
    high,
  )
}

// ## Moves

spec fn is_moved(other: Draft, draft: Draft, names: [Name], moves: Moves, step: Step) -> Bool {
  moves.down.size == names.size and moves.up.size == names.size and every i, name in names {
    lowered(draft, other, name) == moves.down[i] * step
      and raised(draft, other, name) == moves.up[i] * step
  }
}

spec fn moves_to(other: Draft, draft: Draft, names: List<Name>, step: Step) -> Moves {
  Moves {
    down: names.map(name => lowered(draft, other, name) / step),
    up: names.map(name => raised(draft, other, name) / step),
  }
}

proof fn feet_are_steps(other: Draft, draft: Draft, names: [Name], moves: Moves, step: Step) {
  require are_the_names(draft, names) and is_moved(other, draft, names, moves, step)
  claim feet_lowered(draft, other) == moves.down.sum() * step
  claim feet_moved(draft, other) == moves.total() * step

  sum_is_scaled(names.map(name => lowered(draft, other, name)), moves.down, step)
  sum_is_scaled(names.map(name => raised(draft, other, name)), moves.up, step)
}

proof fn sum_is_scaled(feet: [Int], steps: [Int], step: Step) {
  require feet.size == steps.size and every i in 0..feet.size { feet[i] == steps[i] * step }
  claim feet.sum() == steps.sum() * step

  if feet.size > 0 {
    sum_is_scaled(feet[..feet.size - 1], steps[..feet.size - 1], step)
  }
}

// A repair closes every real clash.
proof fn repair_closes_a_clash(
  other: Draft,
  draft: Draft,
  route: Route,
  class: Name,
  floor: Name,
  ceiling: Name,
  is_floor_first: Bool,
  feet: Int,
) {
  require has_same_shape(other, draft) and is_route(other, route) and draft.classes.has(class)
  require is_flyable(other, route, class)
    and worst.clash_on(draft, route, class, floor, ceiling, is_floor_first, feet)
  claim feet <= lowered(draft, other, floor) + raised(draft, other, ceiling)

  flyable_route_has_no_clash(other, route, class)
  prove every low in 0..route.size {
    every high in 0..route.size {
      worst.shortfall_on(draft, route, class, low, high)
        <= lowered(draft, other, route[low]) + raised(draft, other, route[high])
    }
  } by {
    shortfall_shrinks_by_the_moves(other, draft, route, class, low, high)
  }
}

proof fn repair_has_moves(
  other: Draft,
  draft: Draft,
  all: [Route],
  classes: [Name],
  step: Step,
  survey: Survey,
) {
  require survey.is_of(draft, all, classes, step) and repairs(other, draft, classes, step)

  spec moves = moves_to(other, draft, survey.names, step)
  claim is_moved(other, draft, survey.names, moves, step)
  claim moves.meets(survey.needs) and moves.fits(survey.room)

  prove has_same_shape(other, draft)
  prove is_moved(other, draft, survey.names, moves, step)
  prove every i in 0..survey.names.size { moves.down[i] >= 0 and moves.up[i] >= 0 }
  prove every floor in 0..survey.names.size {
    every ceiling in 0..survey.names.size {
      survey.needs[floor][ceiling] <= moves.down[floor] + moves.up[ceiling]
    }
  } by {
    pair = survey.shortfalls[floor][ceiling]
    if pair.shortfall != 0 {
      routes_are_the_same(other, draft, all[pair.route])
      repair_closes_a_clash(
        other,
        draft,
        all[pair.route],
        classes[pair.class],
        survey.names[floor],
        survey.names[ceiling],
        pair.is_floor_first,
        pair.shortfall,
      )
    }

    needs_are_rounded_up(pair.shortfall, moves.down[floor] + moves.up[ceiling], step)
  }
}

proof fn moves_mend_a_route(
  other: Draft,
  draft: Draft,
  all: [Route],
  classes: [Name],
  step: Step,
  survey: Survey,
  moves: Moves,
  route: Route,
  class: Name,
) {
  require survey.is_of(draft, all, classes, step) and moves.meets(survey.needs)
  require has_same_shape(other, draft) and is_moved(other, draft, survey.names, moves, step)
  require is_route(other, route) and classes.has(class)
  claim is_flyable(other, route, class)

  routes_are_the_same(other, draft, route)
  prove worst.are_bounds(survey.shortfalls, draft, survey.names, route, class)
  prove every name in route { survey.names.has(name) }
  prove every low in 0..route.size {
    every high in 0..route.size { worst.shortfall_on(other, route, class, low, high) <= 0 }
  } by {
    shortfall_shrinks_by_the_moves(other, draft, route, class, low, high)
    if survey.names.find(route[low]) is some(floor)
        and survey.names.find(route[high]) is some(ceiling) {
      needs_are_rounded_up(
        survey.shortfalls[floor][ceiling].shortfall,
        moves.down[floor] + moves.up[ceiling],
        step,
      )
    }
  }

  flyable_route_has_no_clash(other, route, class)
}

proof fn fewest_moves_are_the_best_repair(
  best: Draft,
  draft: Draft,
  all: [Route],
  classes: [Name],
  step: Step,
  survey: Survey,
  moves: Moves,
) {
  require survey.is_of(draft, all, classes, step)
    and moves.meets(survey.needs)
    and moves.fits(survey.room)
  require has_same_shape(best, draft) and is_moved(best, draft, survey.names, moves, step)
  require every other: Moves {
    if other.meets(survey.needs) and other.fits(survey.room) { moves.is_as_good_as(other) }
  }

  claim is_best_repair(best, draft, classes, step)

  prove every route: Route {
    every class in classes {
      if is_route(best, route) { is_flyable(best, route, class) }
    }
  } by {
    moves_mend_a_route(best, draft, all, classes, step, survey, moves, route, class)
  }

  feet_are_steps(best, draft, survey.names, moves, step)
  prove every other: Draft {
    if repairs(other, draft, classes, step) {
      feet_moved(draft, best) < feet_moved(draft, other)
        or (feet_moved(draft, best) == feet_moved(draft, other)
          and feet_lowered(draft, best) <= feet_lowered(draft, other))
    }
  } by {
    repair_has_moves(other, draft, all, classes, step, survey)
    theirs = moves_to(other, draft, survey.names, step)
    feet_are_steps(other, draft, survey.names, theirs, step)
  }
}

proof fn only_a_flyable_draft_is_unchanged(
  best: Draft,
  draft: Draft,
  classes: [Name],
  step: Step,
  changes: [Change],
) {
  require is_best_repair(best, draft, classes, step) and are_the_changes(draft, best, changes)
  claim changes.is_empty() == is_all_flyable(draft, classes)

  prove loosens(draft, draft, step) and feet_moved(draft, draft) == 0

  if changes.is_empty() {
    prove has_same_shape(best, draft)
    prove every route: Route {
      every class in classes {
        if is_route(draft, route) { is_flyable(draft, route, class) }
      }
    } by {
      routes_are_the_same(best, draft, route)
      prove every name: Name {
        floor_of(best, name) == floor_of(draft, name)
          and ceiling_of(best, name) == ceiling_of(draft, name)
      }

      prove every altitudes: List<Altitude> {
        can_fly(best, route, class, altitudes) == can_fly(draft, route, class, altitudes)
      }
    }
  } else {
    prove changes.sum(change => change.feet()) > 0
  }
}

// ## Blocked clashes

spec fn BlockedClash.names(
  self,
  draft: Draft,
  floor: Name,
  ceiling: Name,
  pair: Worst,
  classes: [Name],
) -> Bool {
  clash = @clash.value
  clash.lowest.point == floor
    and clash.lowest.ft == floor_of(draft, floor)
    and clash.highest.point == ceiling
    and clash.highest.ft == ceiling_of(draft, ceiling)
    and (clash.kind is :too_steep) == pair.is_floor_first
    and clash.shortfall_ft == pair.shortfall
    and @route == pair.route + 1
    and classes.get(pair.class) == @class
}

spec fn Survey.lacks_room(self, floor: Int, ceiling: Int) -> Bool {
  @is_square()
    and 0 <= floor < @names.size
    and 0 <= ceiling < @names.size
    and @needs[floor][ceiling] > @room.down[floor] + @room.up[ceiling]
}

spec fn Survey.has_only_blocked(
  self,
  draft: Draft,
  classes: [Name],
  shown: [BlockedClash],
) -> Bool {
  every each in shown {
    any floor in 0..@names.size {
      any ceiling in 0..@names.size {
        @lacks_room(floor, ceiling)
          and each.names(
            draft,
            @names[floor],
            @names[ceiling],
            @shortfalls[floor][ceiling],
            classes,
          )
      }
    }
  }
}

// It shows which of the first `count` ceilings this floor is blocked by.
spec fn Survey.has_blocked_of(self, shown: [BlockedClash], floor: Int, count: Int) -> Bool {
  every ceiling in 0..count {
    if @lacks_room(floor, ceiling) {
      shows(shown, @names[floor], @names[ceiling], @shortfalls[floor][ceiling].shortfall)
    }
  }
}

// They're in order of their names, and all come before this floor and ceiling.
spec fn Survey.are_listed_before(self, shown: [BlockedClash], floor: Int, ceiling: Int) -> Bool {
  (every j in 0..shown.size {
    every i in 0..j { is_named_before(shown[i].clash.value, shown[j].clash.value) }
  })
    and every each in shown {
      any f in 0..@names.size {
        any c in 0..@names.size {
          each.clash.value.lowest.point == @names[f]
            and each.clash.value.highest.point == @names[c]
            and (f < floor or (f == floor and c < ceiling))
        }
      }
    }
}

proof fn listed_pairs_are_the_blocked(
  draft: Draft,
  all: [Route],
  classes: [Name],
  step: Step,
  survey: Survey,
  shown: [BlockedClash],
) {
  require survey.is_of(draft, all, classes, step) and survey.has_only_blocked(draft, classes, shown)
  require every floor in 0..survey.names.size {
    survey.has_blocked_of(shown, floor, survey.names.size)
  }

  claim are_the_blocked(draft, all, classes, step, shown)
  claim shown.is_empty() == survey.room.meets(survey.needs)

  prove every floor in 0..survey.names.size {
    every ceiling in 0..survey.names.size {
      survey.lacks_room(floor, ceiling) == is_blocked(
        draft,
        survey.names[floor],
        survey.names[ceiling],
        step,
        survey.shortfalls[floor][ceiling].shortfall,
      )
    }
  } by {
    needs_are_rounded_up(
      survey.shortfalls[floor][ceiling].shortfall,
      survey.room.down[floor] + survey.room.up[ceiling],
      step,
    )
  }

  prove every route in all {
    every class in classes {
      every low in 0..route.size {
        every high in 0..route.size {
          feet = worst.shortfall_on(draft, route, class, low, high)
          if is_blocked(draft, route[low], route[high], step, feet) {
            shows(shown, route[low], route[high], feet)
          }
        }
      }
    }
  } by {
    if survey.names.find(route[low]) is some(floor)
        and survey.names.find(route[high]) is some(ceiling) {
      prove worst.shortfall_on(draft, route, class, low, high)
        <= survey.shortfalls[floor][ceiling].shortfall
    }
  }
}
