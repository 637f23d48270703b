// Works out which of an earlier revision's approvals can be copied to a later one.

import json { Json }
import sql { Row }
import ./descent { Altitude }
import ./draft { Draft, Name, can_fly }
import ./routes { Route }

// A route, by its number in one revision, and a class.
pub data Pair { route: Int, class: Name }
pub Pair is Json
pub Pair is Row

// What an approval says, apart from who gave it and when.
pub data Flight { route: Int, class: Name, altitudes_ft: List<Altitude> }
pub Flight is Row

// The copies have the later revision's route numbers, and `not_copied` has the earlier one's.
pub data Plan { copies: List<Flight>, already_approved: Int, not_copied: List<Pair> }

// ## What becomes of an approval
// `before` and `after` are the two drafts' routes, in order of their numbers.

// The later route with this number has the same points as the original's, in the same order.
spec fn Flight.goes_to(self, before: [Route], after: [Route], number: Int) -> Bool {
  before.get(@route - 1) is some(points) and after.get(number - 1) == points
}

spec fn Flight.is_approved(self, before: [Route], after: [Route], approved: Set<Pair>) -> Bool {
  any pair in approved { pair.class == @class and @goes_to(before, after, pair.route) }
}

// The later draft has its route and its class, and its altitudes fly that route there.
spec fn Flight.fits(self, before: [Route], later: Draft) -> Bool {
  before.get(@route - 1) is some(points)
    and routes.is_route(later, points)
    and later.classes.has(@class)
    and can_fly(later, points, @class, @altitudes_ft)
}

spec fn Flight.is_copy_of(self, original: Flight, before: [Route], after: [Route]) -> Bool {
  original.goes_to(before, after, @route)
    and @class == original.class
    and @altitudes_ft == original.altitudes_ft
}

// ## Copying

// `originals` are the earlier draft's approvals, and `approved` has the later one's.
pub fn plan(earlier: Draft, originals: [Flight], later: Draft, approved: Set<Pair>) -> Plan {
  spec before = routes.of_saved(earlier)
  spec after = routes.of_saved(later)

  // Each original is accounted for just once.
  claim result.copies.size + result.already_approved + result.not_copied.size == originals.size
  claim result.already_approved == originals.count(one => one.is_approved(before, after, approved))
  claim result.not_copied
    == originals
      .filter(one => not one.is_approved(before, after, approved) and not one.fits(before, later))
      .map(one => Pair { route: one.route, class: one.class })

  // The rest are copied, and nothing else is.
  claim every one in originals {
    if not one.is_approved(before, after, approved) and one.fits(before, later) {
      any made in result.copies { made.is_copy_of(one, before, after) }
    }
  }

  claim every made in result.copies {
    any one in originals { made.is_copy_of(one, before, after) }
  }

  // No copy takes the place of an approval, or has altitudes that can't be flown.
  claim every made in result.copies {
    not approved.has(Pair { route: made.route, class: made.class })
  }

  claim every made in result.copies {
    routes.find(later, made.route, made.class) is some(points)
      and can_fly(later, points, made.class, made.altitudes_ft)
  }

  earlier_routes = routes.of_saved(earlier)
  numbers = route_numbers(later)

  var found = Plan { copies: [], already_approved: 0, not_copied: [] }
  for at, original in originals {
    invariant found.not_copied
      == originals[..at]
        .filter(one => not one.is_approved(before, after, approved) and not one.fits(before, later))
        .map(one => Pair { route: one.route, class: one.class })
    invariant every one in originals[..at] {
      if not one.is_approved(before, after, approved) and one.fits(before, later) {
        any made in found.copies { made.is_copy_of(one, before, after) }
      }
    }

    points = earlier_routes.get(original.route - 1) else panic("only a draft's routes are approved")
    number = numbers.get(points)
    if number is some(route) and approved.has(Pair { route, class: original.class }) {
      found.already_approved += 1
    } else if number is some(route) and still_flies(later, points, original) {
      found.copies.push(Flight { ..original, route })
    } else {
      found.not_copied.push(Pair { route: original.route, class: original.class })
    }
  }

  found
}

fn route_numbers(draft: Draft) -> Map<Route, Int> {
  claim every points: Route {
    every number: Int {
      (result.get(points) == number) == (routes.of_saved(draft).get(number - 1) == points)
    }
  }

  var numbers = Map<Route, Int>()
  all = routes.of_saved(draft)
  proof routes.none_is_listed_twice(all)
  for index, points in all {
    invariant every key, number in numbers { 1 <= number <= index and all[number - 1] == key }
    invariant every i in 0..index { numbers.get(all[i]) == i + 1 }

    numbers[points] = index + 1
  }

  numbers
}

// A copy keeps its altitudes, so it isn't enough that the route can be flown at some others.
fn still_flies(draft: Draft, points: [Name], original: Flight) -> Bool {
  claim result
    == (draft.classes.has(original.class)
      and can_fly(draft, points, original.class, original.altitudes_ft))

  draft.classes.has(original.class)
    and descent.allows(draft.course(points, original.class), original.altitudes_ft)
}
