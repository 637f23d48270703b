import json
import ./draft { Class, Leg, Point }
import ./samples

fn point_name(number: Int) -> Name { "P{number}" }

fn with_legs(legs: [(Int, Int)]) -> Draft {
  var points = Map<Name, Point>()
  for (from, to) in legs {
    _ = points.get_or_insert(point_name(to), Point {})
    points.get_or_insert(point_name(from), Point {}).legs_to[point_name(to)] = Leg {
      distance_nm: 1,
    }
  }

  var classes = Map<Name, Class>()
  classes["jet"] = Class { max_descent_ft_per_nm: 300 }
  Draft { classes, points }
}

fn harbor_with(good: Str, bad: Str) -> Draft {
  json.decode<Draft>(samples.harbor.replace(good, bad))
}

test "each way in is paired with each way out" {
  expect all(json.decode<Draft>(samples.harbor)).map(route => route.join(" ")) == [
    "NORTH MERGE RW09",
    "NORTH MERGE RW27",
    "WEST MERGE RW09",
    "WEST MERGE RW27",
  ]
}

test "a misspelled name or a point with no legs is a flaw" {
  expect all(harbor_with(`"RW27": {"dist`, `"RW72": {"dist`)) fails :unknown_point("MERGE", "RW72")
  expect all(harbor_with("12.5", `12.5, "max_descent_ft_per_nm": {"JET": 1}`)) fails :unknown_class(
    "WEST",
    "MERGE",
    "JET",
  )
  expect all(harbor_with(`"NORTH":`, `"LONE": {}, "NORTH":`)) fails :unconnected("LONE")
}

test "a loop is a flaw, even if no route reaches it" {
  expect all(with_legs([(0, 1), (1, 2), (2, 1), (2, 3)])) fails :loops("P1")
  expect all(with_legs([(0, 1), (1, 1)])) fails :loops("P1")
  expect all(with_legs([(0, 1), (2, 3), (3, 2)])) fails :loops(_)
}

// The routes divide into this many branches and join again, once for each width.
fn braid(widths: [Int]) -> List<(Int, Int)> {
  var legs = List<(Int, Int)>(), start = 0
  for width in widths {
    end = start + width + 1
    for branch in start + 1..end { legs.extend([(start, branch), (branch, end)]) }
    start = end
  }

  legs
}

test "a draft may have a thousand routes, and the search stops at one more" {
  expect all(with_legs(braid([10, 10, 10]))).size == 1_000
  expect all(with_legs(braid([7, 11, 13]))) fails :too_many_routes
  expect all(with_legs(braid([2; 66]))) fails :too_many_routes
}

type Node = Int where 0 <= it <= 5

// With every leg going up in number, a route is a set of points, so this tries each set.
test "the routes are all of the ways from an entry to an exit" (pairs: List<(Node, Node)>) {
  var legs: List<(Int, Int)> = [(2, 3)]
  for (a, b) in pairs {
    if a != b { legs.push((min(a, b), max(a, b))) }
  }

  var expected = List<Route>()
  for set in 1..64 {
    path = [0, 1, 2, 3, 4, 5].filter(node => ((set >> node) & 1) == 1)
    is_route = path.size >= 2
      and not legs.any(leg => leg.1 == path[0] or leg.0 == path[path.size - 1])
      and List.filled_by(path.size - 1, i => (path[i], path[i + 1])).all(leg => legs.has(leg))
    if is_route { expected.push(path.map(point_name)) }
  }

  expect all(with_legs(legs)) == expected.sorted()
}
