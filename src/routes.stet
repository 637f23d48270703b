// Lists the routes through a draft. Each is a way from a point that no leg reaches to a point that
// no leg leaves.

import ./draft { Draft, Name }

// Every place where the routes divide and join again multiplies their number.
pub const max_routes = 1_000

pub type Route = List<Name>

// Why a draft's points and legs aren't a set of routes.
pub type Flaw =
  | unknown_point(from: Name, to: Name)
  | unknown_class(from: Name, to: Name, class: Name)
  | unconnected(Name)
  | loops(Name)  // The point is on a loop, or can only be reached from one.
  | too_many_routes

// Sorted by their points' names, so a route's number doesn't depend on how the draft was written.
pub fn all(draft: Draft) -> List<Route> {
  check_names(draft)

  var has_leg_in = Set<Name>()
  for _, point in draft.points {
    for to, _ in point.legs_to { has_leg_in.add(to) }
  }

  var search = Search {}
  for name, point in draft.points {
    if has_leg_in.has(name) { continue }
    if point.legs_to.is_empty() { fail Flaw.unconnected(name) }
    search.follow(draft, name)
  }

  for name, _ in draft.points {
    if not search.visited.has(name) { fail Flaw.loops(name) }
  }

  search.found.sort()
  search.found
}

pub fn of_saved(draft: Draft) -> List<Route> {
  all(draft) catch _ { panic("a draft with a flaw is never saved") }
}

// Routes are numbered from 1. Returns none if a saved draft has no such route, or no such class.
pub fn find(draft: Draft, number: Int, class: Name) -> Route? {
  if number < 1 or not draft.classes.has(class) { return none }
  of_saved(draft).get(number - 1)
}

fn check_names(draft: Draft) {
  for from, point in draft.points {
    for to, leg in point.legs_to {
      if not draft.points.has(to) { fail Flaw.unknown_point(from, to) }
      for class, _ in leg.max_descent_ft_per_nm {
        if not draft.classes.has(class) { fail Flaw.unknown_class(from, to, class) }
      }
    }
  }
}

type Search { path: Route = [], visited: Set<Name> = Set(), found: List<Route> = [] }

// Every call leads to a route or a failure, so the limits on routes and points bound the work.
// allow(may-not-terminate): each call adds a new point to the path, so it's at most 200 deep.
fn Search.follow(edit self, draft: Draft, name: Name) {
  if @path.has(name) { fail Flaw.loops(name) }
  @path.push(name)
  @visited.add(name)

  legs = draft.point(name).legs_to
  if legs.is_empty() {
    if @found.size == max_routes { fail Flaw.too_many_routes }
    @found.push(@path)
  }

  for to, _ in legs { @follow(draft, to) }
  _ = @path.pop()
}
