import json
import ./clashes
import ./model
import ./samples

test "a pair's shortfall is its largest over the classes, and two branches never clash" {
  // WEST's ceiling is under NORTH's floor, but no route has both.
  harbor = json.decode<Draft>(samples.harbor.replace("15000", "18500"))
  names: List<Name> = ["NORTH", "RW09", "RW27", "WEST", "MERGE"]
  found = of(harbor, names, routes.of_saved(harbor), ["turboprop", "jet"])
  expect found[0] == [
    Worst {},
    Worst { shortfall: 4_000, route: 0, class: 1, is_floor_first: true },
    Worst { shortfall: 1_000, route: 1, class: 1, is_floor_first: true },
    Worst {},
    Worst {},
  ]

  expect found[1..].all(row => row.all(worst => worst.shortfall == 0))
}

test "each pair has the first of its largest clashes on any route" (network: model.Network) {
  small = model.small_draft(network)
  (names, all, classes) = (small.points.keys(), routes.of_saved(small), small.classes.keys())

  var seen = Map<(Name, Name), List<Worst>>()
  for index, route in all {
    for column, class in classes {
      for clash in clashes.find(small.course(route, class)) {
        seen.get_or_insert((route[clash.floor_at], route[clash.ceiling_at]), []).push(Worst {
          shortfall: i32(clash.shortfall),
          route: u16(index),
          class: u8(column),
          is_floor_first: clash.floor_at < clash.ceiling_at,
        })
      }
    }
  }

  for floor, row in of(small, names, all, classes) {
    for ceiling, worst in row {
      clashing = seen.get((names[floor], names[ceiling]))
      expect worst
        == (clashing?.min_by(each => (-each.shortfall, each.route, each.class)) else Worst {})
    }
  }
}
