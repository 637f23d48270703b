import ./draft { Class, Leg, Point }
import ./samples

fn harbor() -> Draft { json.decode<Draft>(samples.harbor) }

test "a flyable route has its altitudes, and a window at each point" {
  expect of(harbor(), ["NORTH", "MERGE", "RW27"], "jet") == :flyable(Flyable {
    altitudes_ft: [15_000, 11_500, 4_000],
    windows: [
      Window { point: "NORTH", lowest_ft: 15_000, highest_ft: 17_500 },
      Window { point: "MERGE", lowest_ft: 9_000, highest_ft: 11_500 },
      Window { point: "RW27", lowest_ft: 3_000, highest_ft: 4_000 },
    ],
  })
}

test "a shared point's window isn't narrowed by the other branches" {
  :flyable(found) = of(harbor(), ["WEST", "MERGE", "RW27"], "jet") else panic("it's flyable")
  expect found.windows[1] == Window { point: "MERGE", lowest_ft: 5_250, highest_ft: 11_500 }
}

test "an impossible route names the restrictions that clash" {
  :impossible(found) = of(harbor(), ["NORTH", "MERGE", "RW09"], "jet") else panic("it's too steep")
  expect found.clashes == [
    Clash {
      kind: :too_steep,
      lowest: Restriction { point: "NORTH", ft: 15_000 },
      highest: Restriction { point: "RW09", ft: 4_000 },
      shortfall_ft: 500,
    },
  ]

  expect found.relaxation.total_ft == 500
  expect of(harbor(), ["NORTH", "MERGE", "RW09"], "turboprop") is :flyable(_)
}

// Either restriction may be missing, and they reach the ends of the range.
type Miles = Int where 1 <= it <= 100
data Stop { one: Altitude?, other: Altitude?, miles: Miles }

fn single_route(stops: [Stop]) -> Draft {
  var points = Map<Name, Point>()
  for i, stop in stops {
    is_upside_down = stop.one is some(one) and stop.other is some(other) and one > other
    var legs_to = Map<Name, Leg>()
    if i + 1 < stops.size {
      legs_to["P{i + 1}"] = Leg { distance_nm: draft.Miles.units(stop.miles * 37) }
    }

    points["P{i}"] = Point {
      lowest_ft: if is_upside_down { stop.other } else { stop.one },
      highest_ft: if is_upside_down { stop.one } else { stop.other },
      legs_to,
    }
  }

  var classes = Map<Name, Class>()
  classes["jet"] = Class { max_descent_ft_per_nm: 318 }
  Draft { classes, points }
}

test "a report only names restrictions that the designer entered, and its changes mend the draft" (
  first: Stop,
  middle: List<Stop>,
  last: Stop,
) {
  var edited = single_route([first] + middle.first_items(20) + [last])
  route = edited.points.keys()
  :impossible(found) = of(edited, route, "jet") else return

  for clash in found.clashes {
    expect edited.point(clash.lowest.point).lowest_ft == clash.lowest.ft
    expect edited.point(clash.highest.point).highest_ft == clash.highest.ft
    is_floor_first =
      (route.find(clash.lowest.point) else -1) < (route.find(clash.highest.point) else -1)
    expect (clash.kind is :too_steep) == is_floor_first
  }

  for change in found.relaxation.changes {
    edit point = edited.points.get(change.point) else panic("it's one of the route's")
    match change.limit {
      :lowest_ft => {
        expect point.lowest_ft == change.from
        point.lowest_ft = change.to
      }
      :highest_ft => {
        expect point.highest_ft == change.from
        point.highest_ft = change.to
      }
    }
  }

  moved = found.relaxation.changes.sum(change => (change.to - change.from).abs())
  expect found.relaxation.total_ft == moved
  :flyable(mended) = of(edited, route, "jet") else panic("the relaxation didn't mend the route")
  for i, window in mended.windows {
    expect window.lowest_ft <= found.relaxation.altitudes_ft[i] <= window.highest_ft
  }
}
