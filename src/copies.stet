// Works out which of an earlier revision's approvals can be copied to a later one.

import json { Json }
import sql { Row }
import ./descent { Altitude }
import ./draft { Draft, Name }
import ./routes { Route }

// A route, by its number in one revision, and a class.
pub data Pair { route: Int, class: Name }
pub Pair is Json
pub Pair is Row

// What an approval says, apart from who gave it and when.
pub data Flight { route: Int, class: Name, altitudes_ft: List<Altitude> }
pub Flight is Row

// The copies have the later revision's route numbers, and `not_copied` has the earlier one's.
pub data Plan { copies: List<Flight>, already_approved: Int, not_copied: List<Pair> }

// `originals` are the earlier draft's approvals, and `approved` has the later one's.
pub fn plan(earlier: Draft, originals: [Flight], later: Draft, approved: Set<Pair>) -> Plan {
  earlier_routes = routes.of_saved(earlier)
  numbers = route_numbers(later)

  var sorted = Plan { copies: [], already_approved: 0, not_copied: [] }
  for original in originals {
    points = earlier_routes.get(original.route - 1) else panic("only a draft's routes are approved")
    number = numbers.get(points)
    if number is some(route) and approved.has(Pair { route, class: original.class }) {
      sorted.already_approved += 1
    } else if number is some(route) and still_flies(later, points, original) {
      sorted.copies.push(Flight { ..original, route })
    } else {
      sorted.not_copied.push(Pair { route: original.route, class: original.class })
    }
  }

  sorted
}

fn route_numbers(draft: Draft) -> Map<Route, Int> {
  var numbers = Map<Route, Int>()
  for index, points in routes.of_saved(draft) { numbers[points] = index + 1 }
  numbers
}

// A copy keeps its altitudes, so it isn't enough that the route can be flown at some others.
fn still_flies(draft: Draft, points: [Name], original: Flight) -> Bool {
  draft.classes.has(original.class)
    and descent.allows(draft.course(points, original.class), original.altitudes_ft)
}
