// Lists the routes through a draft. Each is a way from a point that no leg reaches to a point that
// no leg leaves.

import ./draft { Draft, Name }

part proofs/routes

// Every place where the routes divide and join again multiplies their number.
pub const max_routes = 1_000

pub type Route = List<Name>

// Why a draft's points and legs aren't a set of routes.
pub type Flaw =
  | unknown_point(from: Name, to: Name)
  | unknown_class(from: Name, to: Name, class: Name)
  | unconnected(Name)
  | loops(Name)  // The point is on a loop, or can only be reached from one.
  | too_many_routes

// ## What a route is

pub spec fn has_leg(draft: Draft, from: Name, to: Name) -> Bool {
  draft.points.get(from) is some(point) and point.legs_to.has(to)
}

pub spec fn is_entry(draft: Draft, name: Name) -> Bool {
  draft.points.has(name) and every _, point in draft.points { not point.legs_to.has(name) }
}

pub spec fn is_exit(draft: Draft, name: Name) -> Bool {
  draft.points.get(name) is some(point) and point.legs_to.is_empty()
}

// A way along the draft's legs from one of its entries.
pub spec fn is_path(draft: Draft, path: [Name]) -> Bool {
  path.size > 0
    and is_entry(draft, path[0])
    and every i in 1..path.size { has_leg(draft, path[i - 1], path[i]) }
}

pub spec fn is_route(draft: Draft, route: [Name]) -> Bool {
  is_path(draft, route) and is_exit(draft, route[route.size - 1])
}

pub spec fn has_no_repeats(route: [Name]) -> Bool {
  every j in 0..route.size {
    every i in 0..j { route[i] != route[j] }
  }
}

// `listed` has each of the draft's routes once, in order, and nothing else.
pub spec fn lists_the_routes(draft: Draft, listed: [Route]) -> Bool {
  (every route: Route {
    if is_route(draft, route) { listed.has(route) }
  })
    and (every route in listed { is_route(draft, route) and has_no_repeats(route) })
    and every i in 1..listed.size { listed[i - 1] < listed[i] }
}

spec fn has_flaw(draft: Draft, flaw: Flaw) -> Bool {
  match flaw {
    :unknown_point(from, to) => has_leg(draft, from, to) and not draft.points.has(to)
    :unknown_class(from, to, class) => draft.points.get(from) is some(point)
      and point.legs_to.get(to) is some(leg)
      and leg.max_descent_ft_per_nm.has(class)
      and not draft.classes.has(class)
    :unconnected(name) => is_entry(draft, name) and is_exit(draft, name)
    :loops(name) => is_on_a_loop(draft, name) or is_on_no_route(draft, name)
    :too_many_routes => any found: List<Route> {
      found.size == 1_000
        and are_routes(draft, found)
        and any more: Route { is_route(draft, more) and not found.has(more) }
    }
  }
}

spec fn is_on_a_loop(draft: Draft, name: Name) -> Bool {
  any path: Route {
    is_path(draft, path) and path.has(name) and has_leg(draft, path[path.size - 1], name)
  }
}

spec fn is_on_no_route(draft: Draft, name: Name) -> Bool {
  draft.points.has(name) and every route: Route { not (is_route(draft, route) and route.has(name)) }
}

// `found` has only routes, none of which passes a point twice or is listed twice.
spec fn are_routes(draft: Draft, found: [Route]) -> Bool {
  (every route in found { is_route(draft, route) and has_no_repeats(route) })
    and every j in 0..found.size {
      every i in 0..j { found[i] != found[j] }
    }
}

// ## Listing them

// Sorted by their points' names, so a route's number doesn't depend on how the draft was written.
pub fn all(draft: Draft) -> List<Route> {
  claim if succeeds { lists_the_routes(draft, result) }

  // No restriction goes unjudged because its point is on none of them.
  claim if succeeds {
    every name, _ in draft.points {
      any route in result { route.has(name) }
    }
  }

  // A draft is only refused for a flaw that it has.
  claim if fails flaw { has_flaw(draft, flaw) }

  check_names(draft)

  has_leg_in = leg_ends(draft)
  var walk = Walk {}
  for name, point in draft.points {
    invariant walk.path.is_empty()
    invariant are_routes(draft, walk.found)

    // It has found just the routes from the entries that are done.
    invariant every route in walk.found { not _rest.has(route[0]) }
    invariant every route: Route {
      if is_route(draft, route) and not _rest.has(route[0]) { walk.found.has(route) }
    }

    invariant has_visited(walk.visited, walk.path, walk.found)

    if has_leg_in.has(name) { continue }
    if point.legs_to.is_empty() { fail Flaw.unconnected(name) }
    walk.follow(draft, name)
  }

  for name, _ in draft.points {
    if not walk.visited.has(name) { fail Flaw.loops(name) }
  }

  proof routes_have_an_order(walk.found)
  walk.found.sort()
  walk.found
}

pub fn of_saved(draft: Draft) -> List<Route> {
  claim lists_the_routes(draft, result)

  all(draft) catch _ { panic("a draft with a flaw is never saved") }
}

// Routes are numbered from 1. Returns none if a saved draft has no such route, or no such class.
pub fn find(draft: Draft, number: Int, class: Name) -> Route? {
  claim result
    == if number >= 1 and draft.classes.has(class) { of_saved(draft).get(number - 1) } else { none }
  claim if result is some(route) { is_route(draft, route) and has_no_repeats(route) }

  if number < 1 or not draft.classes.has(class) { return none }
  of_saved(draft).get(number - 1)
}

fn check_names(draft: Draft) {
  claim if fails flaw { has_flaw(draft, flaw) }

  for from, point in draft.points {
    for to, leg in point.legs_to {
      if not draft.points.has(to) { fail Flaw.unknown_point(from, to) }
      for class, _ in leg.max_descent_ft_per_nm {
        if not draft.classes.has(class) { fail Flaw.unknown_class(from, to, class) }
      }
    }
  }
}

// The points that some leg reaches.
fn leg_ends(draft: Draft) -> Set<Name> {
  claim every name: Name {
    result.has(name) == any _, point in draft.points { point.legs_to.has(name) }
  }

  var ends = Set<Name>()
  for _, point in draft.points {
    for to, _ in point.legs_to { ends.add(to) }
  }

  ends
}

// A depth-first walk along a draft's legs.
type Walk { path: Route = [], visited: Set<Name> = Set(), found: List<Route> = [] }

// Every call leads to a route or a failure, so the limits on routes and points bound the work.
// allow(may-not-terminate): each call adds a new point to the path, so it's at most 200 deep.
fn Walk.follow(edit self, draft: Draft, name: Name) {
  proved require is_path(draft, @path + [name]) and has_no_repeats(@path)
  proved require are_routes(draft, @found) and has_visited(@visited, @path, @found)
  proved require every route in @found { not (@path + [name]).is_prefix_of(route) }
  claim if fails flaw { has_flaw(draft, flaw) }
  claim if succeeds {
    @path == old @path and are_routes(draft, @found) and has_visited(@visited, @path, @found)
  }

  // It adds all of the routes that begin this way, of which there's at least one, and no others.
  claim if succeeds {
    (old @found).is_prefix_of(@found) and @found.size > old @found.size
  }

  claim if succeeds {
    every i in old @found.size..@found.size { (@path + [name]).is_prefix_of(@found[i]) }
  }

  claim if succeeds {
    every route: Route {
      if is_route(draft, route) and (@path + [name]).is_prefix_of(route) { @found.has(route) }
    }
  }

  if @path.has(name) { fail Flaw.loops(name) }
  @path.push(name)
  @visited.add(name)

  legs = draft.point(name).legs_to
  if legs.is_empty() {
    if @found.size == max_routes { fail Flaw.too_many_routes }
    @found.push(@path)
  }

  spec here = @path
  for to, _ in legs {
    invariant @path == here
    invariant are_routes(draft, @found)
    invariant (old @found).is_prefix_of(@found)
    invariant @found.size > old @found.size or (not legs.is_empty() and _rest.size() == legs.size)

    // It has added just the routes that end here, or go on by a leg that's done.
    invariant every i in old @found.size..@found.size { here.is_prefix_of(@found[i]) }
    invariant every i in old @found.size..@found.size {
      @found[i].size == here.size or not _rest.has(@found[i][here.size])
    }

    invariant every route: Route {
      if is_route(draft, route)
          and here.is_prefix_of(route)
          and (route.size == here.size or not _rest.has(route[here.size])) {
        @found.has(route)
      }
    }

    invariant has_visited(@visited, @path, @found)

    @follow(draft, to)
  }

  _ = @path.pop()
}
