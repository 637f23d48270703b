// Carries what's noted of each course over to the table, which is by the draft's names.
part of worst

spec fn are_places(places: [Int], names: [Name], route: [Name]) -> Bool {
  places.size == route.size
    and every i, place in places { 0 <= place < names.size and names[place] == route[i] }
}

spec fn has_grown(before: [List<Worst>], after: [List<Worst>]) -> Bool {
  is_table(before, before.size) and is_table(after, before.size) and every floor in 0..before.size {
    every ceiling in 0..before.size {
      before[floor][ceiling].shortfall <= after[floor][ceiling].shortfall
    }
  }
}

// It's this course's shortfall, from the floor at `floor_at` to the ceiling that has this place.
spec fn Worst.is_noted(
  self,
  course: [Crossing],
  places: [Int],
  floor_at: Int,
  place: Int,
  route: Int,
  class: Int,
) -> Bool {
  @route == route and @class == class and any ceiling_at in 0..places.size {
    places[ceiling_at] == place
      and @shortfall == clashes.shortfall(course, floor_at, ceiling_at)
      and @is_floor_first == (floor_at < ceiling_at)
  }
}

spec fn has_only_noted(
  before: [List<Worst>],
  after: [List<Worst>],
  course: [Crossing],
  places: [Int],
  route: Int,
  class: Int,
) -> Bool {
  is_table(before, before.size) and is_table(after, before.size) and every floor in 0..before.size {
    every ceiling in 0..before.size {
      after[floor][ceiling] == before[floor][ceiling] or any floor_at in 0..places.size {
        places[floor_at] == floor
          and after[floor][ceiling].is_noted(course, places, floor_at, ceiling, route, class)
      }
    }
  }
}

// The table covers the course's first `count` floors, apart from the climbs of a later class.
spec fn has_noted(
  found: [List<Worst>],
  course: [Crossing],
  places: [Int],
  class: Int,
  count: Int,
) -> Bool {
  is_table(found, found.size)
    and count <= places.size
    and (every place in places { 0 <= place < found.size })
    and every low in 0..count {
      every high in 0..places.size {
        if class == 0 or high >= low {
          clashes.shortfall(course, low, high) <= found[places[low]][places[high]].shortfall
        }
      }
    }
}

proof fn notes_are_real(
  before: [List<Worst>],
  after: [List<Worst>],
  draft: Draft,
  names: [Name],
  all: [Route],
  classes: [Name],
  places: [Int],
  index: Int,
  column: Int,
) {
  require 0 <= index < all.size
    and 0 <= column < classes.size
    and are_places(places, names, all[index])
  require are_real(before, draft, names, all, classes) and has_grown(before, after)
  require has_only_noted(
    before,
    after,
    course_of(draft, all[index], classes[column]),
    places,
    index,
    column,
  )
  claim are_real(after, draft, names, all, classes)
}

proof fn notes_are_bounds(
  found: [List<Worst>],
  draft: Draft,
  names: [Name],
  route: [Name],
  classes: [Name],
  places: [Int],
  column: Int,
) {
  require 0 <= column < classes.size and are_places(places, names, route) and has_no_repeats(names)
  require is_table(found, names.size)
  require has_noted(found, course_of(draft, route, classes[column]), places, column, places.size)
  require column == 0 or are_bounds(found, draft, names, route, classes[0])
  claim are_bounds(found, draft, names, route, classes[column])

  // The climbs that a later class skips were noted for the first.
  prove every low in 0..route.size {
    every high in 0..low {
      shortfall_on(draft, route, classes[column], low, high)
        == shortfall_on(draft, route, classes[0], low, high)
    }
  }
}
