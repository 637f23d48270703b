// Works out which of an earlier revision's approvals can be copied to a later one.

import json { Json }
import sql { Row }
import ./approvals { Approval }
import ./descent
import ./draft { Draft, Name, can_fly }
import ./routes { Route }

// A route, by its number in one revision, and a class.
pub data Pair { route: Int, class: Name }
pub Pair is Json
pub Pair is Row

// The copies have the later revision's route numbers, and `not_copied` has the earlier one's.
pub data Outcome { copies: List<Approval>, already_approved: Int, not_copied: List<Pair> }

// ## What becomes of an approval
// `before` and `after` are the two drafts' routes, in order of their numbers.

// The later route with this number has the same points as the original's, in the same order.
spec fn goes_to(original: Approval, before: [Route], after: [Route], number: Int) -> Bool {
  before.get(original.route - 1) is some(points) and after.get(number - 1) == points
}

spec fn is_approved(
  original: Approval,
  before: [Route],
  after: [Route],
  approved: Set<Pair>,
) -> Bool {
  any pair in approved {
    pair.class == original.class and goes_to(original, before, after, pair.route)
  }
}

// The later draft has its route and its class, and its altitudes fly that route there.
spec fn fits(original: Approval, before: [Route], later: Draft) -> Bool {
  before.get(original.route - 1) is some(points)
    and routes.is_route(later, points)
    and later.classes.has(original.class)
    and can_fly(later, points, original.class, original.altitudes_ft)
}

spec fn is_copy_of(made: Approval, original: Approval, before: [Route], after: [Route]) -> Bool {
  goes_to(original, before, after, made.route)
    and made.class == original.class
    and made.altitudes_ft == original.altitudes_ft
}

// ## Copying

// `originals` are the earlier draft's approvals. `after` has the later one's routes, and `approved`
// its approvals.
pub fn decide(
  earlier: Draft,
  originals: [Approval],
  later: Draft,
  after: [Route],
  approved: Set<Pair>,
) -> Outcome {
  proved require after == routes.of_saved(later) and routes.lists_the_routes(later, after)
  spec before = routes.of_saved(earlier)

  // Each original is accounted for just once.
  claim result.copies.size + result.already_approved + result.not_copied.size == originals.size
  claim result.already_approved == originals.count(one => is_approved(one, before, after, approved))
  claim result.not_copied
    == originals
      .filter(one => not is_approved(one, before, after, approved) and not fits(one, before, later))
      .map(one => Pair { route: one.route, class: one.class })

  // The rest are copied, and nothing else is.
  claim every one in originals {
    if not is_approved(one, before, after, approved) and fits(one, before, later) {
      any made in result.copies { is_copy_of(made, one, before, after) }
    }
  }

  claim every made in result.copies {
    any one in originals { is_copy_of(made, one, before, after) }
  }

  // No copy takes the place of an approval, or has altitudes that can't be flown.
  claim every made in result.copies {
    not approved.has(Pair { route: made.route, class: made.class })
  }

  claim every made in result.copies {
    routes.find(later, made.route, made.class) is some(points)
      and can_fly(later, points, made.class, made.altitudes_ft)
  }

  earlier_routes = routes.of_saved(earlier)
  numbers = route_numbers(after)

  var found = Outcome { copies: [], already_approved: 0, not_copied: [] }
  for at, original in originals {
    invariant found.not_copied
      == originals[..at]
        .filter(
          one => not is_approved(one, before, after, approved) and not fits(one, before, later)
        )
        .map(one => Pair { route: one.route, class: one.class })
    invariant every one in originals[..at] {
      if not is_approved(one, before, after, approved) and fits(one, before, later) {
        any made in found.copies { is_copy_of(made, one, before, after) }
      }
    }

    points = earlier_routes.get(original.route - 1) else panic("only a draft's routes are approved")
    number = numbers.get(points)
    if number is some(route) and approved.has(Pair { route, class: original.class }) {
      found.already_approved += 1
    } else if number is some(route) and still_flies(later, points, original) {
      found.copies.push(Approval { ..original, route })
    } else {
      found.not_copied.push(Pair { route: original.route, class: original.class })
    }
  }

  found
}

fn route_numbers(all: [Route]) -> Map<Route, Int> {
  proved require every i in 1..all.size { all[i - 1] < all[i] }
  claim every points: Route {
    every number: Int {
      (result.get(points) == number) == (all.get(number - 1) == points)
    }
  }

  var numbers = Map<Route, Int>()
  proof routes.none_is_listed_twice(all)
  for index, points in all { numbers[points] = index + 1 }

  numbers
}

// A copy keeps its altitudes, so it isn't enough that the route can be flown at some others.
fn still_flies(draft: Draft, points: [Name], original: Approval) -> Bool {
  claim result
    == (draft.classes.has(original.class)
      and can_fly(draft, points, original.class, original.altitudes_ft))

  draft.classes.has(original.class)
    and descent.allows(draft.course(points, original.class), original.altitudes_ft)
}
