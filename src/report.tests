import ./draft { Class, Leg, Point }
import ./samples

fn harbor() -> Draft { json.decode<Draft>(samples.harbor) }

test "a flyable route has its altitudes, and a window at each point" {
  expect of(harbor(), ["NORTH", "MERGE", "RW27"], "jet") == :flyable(Flyable {
    altitudes_ft: [15_000, 11_500, 4_000],
    windows: [
      Window { point: "NORTH", lowest_ft: 15_000, highest_ft: 17_500 },
      Window { point: "MERGE", lowest_ft: 9_000, highest_ft: 11_500 },
      Window { point: "RW27", lowest_ft: 3_000, highest_ft: 4_000 },
    ],
  })
}

test "a shared point's window isn't narrowed by the other branches" {
  :flyable(found) = of(harbor(), ["WEST", "MERGE", "RW27"], "jet") else panic("it's flyable")
  expect found.windows[1] == Window { point: "MERGE", lowest_ft: 5_250, highest_ft: 11_500 }
}

test "an impossible route names the restrictions that clash" {
  :impossible(found) = of(harbor(), ["NORTH", "MERGE", "RW09"], "jet") else panic("it's too steep")
  expect found.clashes == [
    Clash {
      kind: :too_steep,
      lowest: Restriction { point: "NORTH", ft: 15_000 },
      highest: Restriction { point: "RW09", ft: 4_000 },
      shortfall_ft: 500,
    },
  ]

  expect found.relaxation?.total_ft == 500 and found.blocked is none
  expect of(harbor(), ["NORTH", "MERGE", "RW09"], "turboprop") is :flyable(_)
}

fn north_to_rw09_within(north: Int?, rw09: Int?) -> Impossible {
  limited = json.decode<Draft>(samples.harbor_within(north, rw09))
  :impossible(found) = of(limited, ["NORTH", "MERGE", "RW09"], "jet") else panic("it's too steep")
  found
}

test "a relaxation goes as far as each hard limit, and one foot decides whether it's blocked" {
  expect north_to_rw09_within(none, 4_000).relaxation?.changes
    == [Change { point: "NORTH", side: :lowest_ft, from: 15_000, to: 14_500 }]

  expect north_to_rw09_within(14_750, 4_250).relaxation?.changes == [
    Change { point: "NORTH", side: :lowest_ft, from: 15_000, to: 14_750 },
    Change { point: "RW09", side: :highest_ft, from: 4_000, to: 4_250 },
  ]

  (north, rw09) = each((14_751, 4_250), (14_750, 4_249))
  found = north_to_rw09_within(north, rw09)
  expect found.relaxation is none and found.blocked == found.clashes
}

test "only the blocked clashes are shown as blocked, with the worst first" {
  // No descent is allowed, and only C's ceiling can move.
  text = """
    \{"classes": \{"jet": \{"max_descent_ft_per_nm": 0}}, "points": \{
      "A": \{"highest_ft": 900, "hard_highest_ft": 900, "legs_to": \{"B": \{"distance_nm": 1}}},
      "B": \{"lowest_ft": 1000, "hard_lowest_ft": 1000, "legs_to": \{"C": \{"distance_nm": 1}}},
      "C": \{"highest_ft": 500, "hard_highest_ft": 1000, "legs_to": \{"D": \{"distance_nm": 1}}},
      "D": \{"highest_ft": 800, "hard_highest_ft": 800}}}
    """

  route: List<Name> = ["A", "B", "C", "D"]
  :impossible(found) = of(json.decode<Draft>(text), route, "jet") else panic("B is too high")
  expect found.clashes.map(clash => clash.shortfall_ft) == [500, 200, 100]
  expect found.relaxation is none and found.blocked == copy found.clashes[1..]
}

// Either restriction may be missing, and they reach the ends of the range.
type Miles = Int where 1 <= it <= 100
data Stop { one: Altitude?, other: Altitude?, miles: Miles }

fn single_route(stops: [Stop]) -> Draft {
  var points = Map<Name, Point>()
  for i, stop in stops {
    is_upside_down = stop.one is some(one) and stop.other is some(other) and one > other
    var legs_to = Map<Name, Leg>()
    if i + 1 < stops.size {
      legs_to["P{i + 1}"] = Leg { distance_nm: draft.Miles.units(stop.miles * 37) }
    }

    points["P{i}"] = Point {
      lowest_ft: if is_upside_down { stop.other } else { stop.one },
      highest_ft: if is_upside_down { stop.one } else { stop.other },
      legs_to,
    }
  }

  var classes = Map<Name, Class>()
  classes["jet"] = Class { max_descent_ft_per_nm: 318 }
  Draft { classes, points }
}

test "a report only names restrictions that the designer entered, and its changes mend the draft" (
  first: Stop,
  middle: List<Stop>,
  last: Stop,
) {
  var edited = single_route([first] + middle.first_items(20) + [last])
  route = edited.points.keys()
  :impossible(found) = of(edited, route, "jet") else return
  suggested = found.relaxation else panic("it has no hard limits")

  for clash in found.clashes {
    expect edited.point(clash.lowest.point).lowest_ft == clash.lowest.ft
    expect edited.point(clash.highest.point).highest_ft == clash.highest.ft
    is_floor_first =
      (route.find(clash.lowest.point) else -1) < (route.find(clash.highest.point) else -1)
    expect (clash.kind is :too_steep) == is_floor_first
  }

  for change in suggested.changes {
    edit point = edited.points.get(change.point) else panic("it's one of the route's")
    match change.side {
      :lowest_ft => {
        expect point.lowest_ft == change.from
        point.lowest_ft = change.to
      }
      :highest_ft => {
        expect point.highest_ft == change.from
        point.highest_ft = change.to
      }
    }
  }

  moved = suggested.changes.sum(change => (change.to - change.from).abs())
  expect suggested.total_ft == moved
  :flyable(mended) = of(edited, route, "jet") else panic("the relaxation didn't mend the route")
  for i, window in mended.windows {
    expect window.lowest_ft <= suggested.altitudes_ft[i] <= window.highest_ft
  }
}
