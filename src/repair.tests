import ./descent { max_altitude, min_altitude }
import ./model
import ./samples { harbor, harbor_within }

fn repair_of(text: Str, step: Step = 100) -> Repair {
  saved = json.decode<Draft>(text)
  of(saved, saved.classes.keys().sorted(), step)
}

fn summary(repair: Repair) -> Text {
  match repair {
    :flyable(found) => "flyable {found.total_ft}"
    :repairable(found) => "{found.total_ft}: "
      + found.changes.map(change => "{change.point} {change.side.name} {change.to}").join(", ")
    :blocked(found) => "blocked: "
      + found.blocked
        .map(each => {
          clash = each.clash.value
          "{clash.lowest.point}-{clash.highest.point} {clash.shortfall_ft} on {each.route}"
        })
        .join(", ")
  }
}

fn for_jets(points: Str) -> Text {
  "\{\"classes\": \{\"jet\": \{\"max_descent_ft_per_nm\": 300}}, \"points\": \{{points}}}"
}

test "a restriction moves by whole steps, and never past its hard limit" {
  expect summary(repair_of(harbor)) == "500: RW09 highest_ft 4500"
  expect summary(repair_of(harbor, 300)) == "600: RW09 highest_ft 4600"
  expect summary(repair_of(harbor_within(none, 4_000))) == "500: NORTH lowest_ft 14500"

  split = harbor_within(14_750, 4_250)
  expect summary(repair_of(split, 50)) == "500: NORTH lowest_ft 14750, RW09 highest_ft 4250"
  expect summary(repair_of(split)) == "blocked: NORTH-RW09 500 on 1"
  expect summary(repair_of(harbor_within(14_750, 4_000), 1)) == "blocked: NORTH-RW09 500 on 1"
}

test "a floor that two routes share is counted once, and lowered no more than it has to be" {
  text = for_jets("""
    "TOP": \{"lowest_ft": 10000, "legs_to": \{
      "EAST": \{"distance_nm": 10}, "WEST": \{"distance_nm": 10}}},
    "EAST": \{"highest_ft": 6500},
    "WEST": \{"highest_ft": 6700}
    """)
  expect summary(repair_of(text)) == "500: EAST highest_ft 6700, TOP lowest_ft 9700"
}

test "a climb is mended by the ceiling as far as it can go, and then by the floor" {
  text = for_jets("""
    "A": \{"highest_ft": 5000, "hard_highest_ft": 5200, "legs_to": \{"B": \{"distance_nm": 10}}},
    "B": \{"lowest_ft": 5450}
    """)
  expect summary(repair_of(text)) == "500: A highest_ft 5200, B lowest_ft 5150"
  expect summary(repair_of(text, 1)) == "450: A highest_ft 5200, B lowest_ft 5200"
}

test "a ceiling with no hard limit can't take a step past the top of the range" {
  text = for_jets("""
    "A": \{"highest_ft": 99950, "legs_to": \{"B": \{"distance_nm": 10}}},
    "B": \{"lowest_ft": 100000}
    """)
  expect summary(repair_of(text)) == "100: B lowest_ft 99900"
  expect summary(repair_of(text, 50)) == "50: A highest_ft 100000"
}

test "a point's floor is changed before its ceiling" {
  text = for_jets("""
    "A": \{"highest_ft": 4900, "hard_highest_ft": 4900, "legs_to": \{"B": \{"distance_nm": 1}}},
    "C": \{"lowest_ft": 5500, "hard_lowest_ft": 5500, "legs_to": \{"B": \{"distance_nm": 1}}},
    "B": \{"lowest_ft": 5000, "highest_ft": 5000}
    """)
  expect summary(repair_of(text)) == "300: B lowest_ft 4900, B highest_ft 5200"
}

// ## A slow model
// It tries every way to lower the floors, and never looks at a clash.

fn hard_floor(point: Point) -> Int { point.hard_lowest_ft else min_altitude }
fn hard_ceiling(point: Point) -> Int { point.hard_highest_ft else max_altitude }

fn ways_to_lower(given: Draft, step: Step, base: Int) -> List<Draft> {
  var found: List<Draft> = [given]
  for name, point in given.points {
    floor = point.lowest_ft else continue
    for each in copy found {
      // Nothing is gained by going a whole step under the lowest that a ceiling can be.
      var lowered = floor - step
      while lowered >= hard_floor(point) and lowered > base - step {
        var next = copy each
        next.points[name].lowest_ft = lowered
        found.push(next)
        lowered -= step
      }
    }
  }

  found
}

// Raises each ceiling until it lets through the lowest flight that the floors allow.
fn with_ceilings_raised(take edited: Draft, classes: [Name], step: Step) -> Draft? {
  for route in routes.of_saved(edited) {
    for class in classes {
      for i, altitude in descent.lowest_descent(edited.course(route, class)) {
        edit point = edited.points[route[i]]
        while point.highest_ft is some(ceiling) and ceiling < altitude {
          if ceiling + step > hard_ceiling(point) { return none }
          point.highest_ft = ceiling + step
        }
      }
    }
  }

  edited
}

// The feet moved in all, and by the floors.
fn cost(given: Draft, edited: Draft) -> (Int, Int) {
  names = given.points.keys()
  down =
    names.sum(name => (given.point(name).lowest_ft else 0) - (edited.point(name).lowest_ft else 0))
  up = names.sum(
    name => (edited.point(name).highest_ft else 0) - (given.point(name).highest_ft else 0)
  )
  (down + up, down)
}

type SmallStep = Int where 1 <= it <= 3
type Chosen = jet | prop | both

fn Chosen.names(self) -> List<Name> {
  if self is :both { ["jet", "prop"] } else { [@name] }
}

test "the repair is the best that trying them all finds" (
  network: model.Network,
  chosen: Chosen,
  step: SmallStep,
) {
  (given, classes) = (model.small_draft(network), chosen.names())
  best = ways_to_lower(given, step, network.base.feet)
    .filter_map(each => with_ceilings_raised(each, classes, step))
    .min_by(each => cost(given, each))

  repair = of(given, classes, step)
  :flyable(found) | :repairable(found) = repair else {
    expect best is none
    return
  }

  expect best == found.draft and found.total_ft == cost(given, found.draft).0
  expect (repair is :flyable(_)) == (found.draft == given)
  expect of(found.draft, classes, step) is :flyable(_)

  var edited = copy given
  for change in found.changes {
    edit point = edited.points[change.point]
    edit side = if change.side is :lowest_ft { point.lowest_ft } else { point.highest_ft }
    expect side == change.from and change.to != change.from
    side = change.to
  }

  expect edited == found.draft
  expect found.changes.map(change => (change.point, Int(change.side))).is_sorted()
}

test "a blocked repair has the worst of each pair's blocked clashes in the routes' reports" (
  network: model.Network,
  chosen: Chosen,
  step: SmallStep,
) {
  (given, classes) = (model.small_draft(network), chosen.names())
  var all = List<BlockedClash>()
  for index, route in routes.of_saved(given) {
    for class in classes {
      :impossible(found) = report.of(given, route, class) else continue
      for clash in found.clashes {
        below = clash.lowest.ft - hard_floor(given.point(clash.lowest.point))
        above = hard_ceiling(given.point(clash.highest.point)) - clash.highest.ft
        if below - below % step + above - above % step < clash.shortfall_ft {
          all.push(BlockedClash { clash: Flat(clash), route: index + 1, class })
        }
      }
    }
  }

  var seen = Set<(Name, Name)>(), expected = List<BlockedClash>()
  for each in all.sorted_by(
    each => (
      -each.clash.value.shortfall_ft,
      each.clash.value.lowest.point,
      each.clash.value.highest.point,
    )
  ) {
    pair = (each.clash.value.lowest.point, each.clash.value.highest.point)
    if not seen.has(pair) { expected.push(each) }
    seen.add(pair)
  }

  shown: List<BlockedClash> = if of(given, classes, step) is :blocked(found) {
    found.blocked
  } else {
    []
  }

  expect shown == expected
}
