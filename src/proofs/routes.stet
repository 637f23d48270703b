part of routes

// The walk has visited the points on its path and on the routes that it has found, and no others.
spec fn has_visited(visited: Set<Name>, path: [Name], found: [Route]) -> Bool {
  (every name in visited {
    path.has(name) or any route in found { route.has(name) }
  })
    and (every name in path { visited.has(name) })
    and every route in found {
      every name in route { visited.has(name) }
    }
}

// A sort only puts a list in order if its comparison is a valid one.
proof fn routes_have_an_order(found: [Route]) { claim is_strict_weak_order(found, (a, b) => a < b) }

// Routes that are in order are all different, so the same points never have two numbers.
pub proof fn none_is_listed_twice(listed: [Route]) {
  require every i in 1..listed.size { listed[i - 1] < listed[i] }
  claim every j in 0..listed.size {
    every i in 0..j { listed[i] < listed[j] and listed[i] != listed[j] }
  }

  if listed.size > 1 { none_is_listed_twice(listed[..listed.size - 1]) }
}
