part of routes

// The search has visited the points on its path and on the routes that it has found, and no others.
spec fn has_visited(visited: Set<Name>, path: [Name], found: [Route]) -> Bool {
  (every name in visited {
    path.has(name) or any route in found { route.has(name) }
  })
    and (every name in path { visited.has(name) })
    and every route in found {
      every name in route { visited.has(name) }
    }
}

// A sort only puts a list in order if its comparison is a valid one.
proof fn routes_have_an_order(found: [Route]) { claim is_strict_weak_order(found, (a, b) => a < b) }
