// Finds the largest shortfall of each floor against each ceiling, over a draft's routes and
// classes.

import ./clashes
import ./descent { Crossing }
import ./draft { Draft, Name, course_of }
import ./routes { Route, has_no_repeats }

part proofs/worst

// A route and a class are given by their places in the lists that were searched. If the two never
// clash, as when they share no route, the shortfall is 0 and the rest means nothing. The fields
// are narrow so that the table stays in the processor's cache.
pub data Worst { shortfall: i32 = 0, route: u16 = 0, class: u8 = 0, is_floor_first: Bool = false }

pub spec fn shortfall_on(draft: Draft, route: [Name], class: Name, low: Int, high: Int) -> Int {
  clashes.shortfall(course_of(draft, route, class), low, high)
}

// The route has this floor and this ceiling, in this order, and they fall short by this much.
pub spec fn clash_on(
  draft: Draft,
  route: [Name],
  class: Name,
  floor: Name,
  ceiling: Name,
  is_floor_first: Bool,
  feet: Int,
) -> Bool {
  feet > 0 and any low in 0..route.size {
    any high in 0..route.size {
      route[low] == floor
        and route[high] == ceiling
        and is_floor_first == (low < high)
        and feet == shortfall_on(draft, route, class, low, high)
    }
  }
}

pub spec fn is_table(found: [List<Worst>], count: Int) -> Bool {
  found.size == count and every row in found { row.size == count }
}

pub spec fn Worst.is_real(
  self,
  draft: Draft,
  all: [Route],
  classes: [Name],
  floor: Name,
  ceiling: Name,
) -> Bool {
  @shortfall == 0
    or (@route < all.size
      and @class < classes.size
      and clash_on(
        draft,
        all[@route],
        classes[@class],
        floor,
        ceiling,
        @is_floor_first,
        @shortfall,
      ))
}

// Each shortfall is that of the route and the class that it names.
pub spec fn are_real(
  found: [List<Worst>],
  draft: Draft,
  names: [Name],
  all: [Route],
  classes: [Name],
) -> Bool {
  is_table(found, names.size) and every floor in 0..names.size {
    every ceiling in 0..names.size {
      found[floor][ceiling].is_real(draft, all, classes, names[floor], names[ceiling])
    }
  }
}

// No two restrictions fall short by more on this route, for this class.
pub spec fn are_bounds(
  found: [List<Worst>],
  draft: Draft,
  names: [Name],
  route: [Name],
  class: Name,
) -> Bool {
  is_table(found, names.size) and every low in 0..route.size {
    every high in 0..route.size {
      every floor in 0..names.size {
        every ceiling in 0..names.size {
          if names[floor] == route[low] and names[ceiling] == route[high] {
            shortfall_on(draft, route, class, low, high) <= found[floor][ceiling].shortfall
          }
        }
      }
    }
  }
}

// `result[floor][ceiling]` is for those two places in `names`. Of equal shortfalls, it has the
// first route's, and then the first class's.
pub fn of(draft: Draft, names: [Name], all: [Route], classes: [Name]) -> List<List<Worst>> {
  proved require has_no_repeats(names)
  claim are_real(result, draft, names, all, classes)
  claim every route in all {
    every class in classes { are_bounds(result, draft, names, route, class) }
  }

  var found = List.filled(names.size, List.filled(names.size, Worst {}))
  for index in 0..all.size { note_route(edit found, draft, names, all, classes, index) }
  found
}

fn note_route(
  edit found: [List<Worst>],
  draft: Draft,
  names: [Name],
  all: [Route],
  classes: [Name],
  index: Int,
) {
  proved require has_no_repeats(names) and 0 <= index < all.size
  proved require are_real(found, draft, names, all, classes)
  claim are_real(found, draft, names, all, classes) and has_grown(old found, found)
  claim every class in classes { are_bounds(found, draft, names, all[index], class) }

  route = all[index]
  places = route.map(name => names.find(name) else panic("a route only has the draft's points"))
  prove are_places(places, names, route)
  for column, class in classes {
    invariant every done in 0..column { are_bounds(found, draft, names, route, classes[done]) }

    spec before = found
    course = draft.course(route, class)
    for floor_at, place in places {
      invariant is_table(found, names.size) and has_grown(before, found)

      note_floor(edit found[place], course, places, floor_at, index, column)
    }

    proof notes_are_real(before, found, draft, names, all, classes, places, index, column)
    proof notes_are_bounds(found, draft, names, route, classes, places, column)
  }
}

// The largest drafts have 400 million pairs to try, so this doesn't list them as `clashes.find`
// does.
fn note_floor(
  edit row: [Worst],
  course: [Crossing],
  places: [Int],
  floor_at: Int,
  route: Int,
  class: Int,
) {
  proved require places.size == course.size and 0 <= floor_at < course.size
  claim row.size == old row.size
  claim every place, worst in row {
    worst == (old row)[place]
      or (worst.shortfall > (old row)[place].shortfall
        and worst.is_noted(course, places, floor_at, place, route, class))
  }

  claim every ceiling_at in 0..course.size {
    if class == 0 or ceiling_at >= floor_at {
      0 <= places[ceiling_at] < row.size
        and clashes.shortfall(course, floor_at, ceiling_at) <= row[places[ceiling_at]].shortfall
    }
  }

  // A climb falls short by as much for every class, so only the first has to look behind the floor.
  start = if class == 0 { 0 } else { floor_at }
  floor = course[floor_at].floor
  var lost = 0
  for ceiling_at in start..course.size {
    invariant lost == clashes.reach(course, floor_at, ceiling_at - 1)

    if ceiling_at > floor_at { lost += course[ceiling_at].max_drop }
    shortfall = floor - course[ceiling_at].ceiling - lost
    if shortfall > row[places[ceiling_at]].shortfall {
      row[places[ceiling_at]] = Worst {
        shortfall: i32(shortfall),
        route: u16(route),
        class: u8(class),
        is_floor_first: floor_at < ceiling_at,
      }
    }
  }
}
