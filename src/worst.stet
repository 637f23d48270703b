// Finds the largest shortfall of each floor against each ceiling, over a draft's routes and
// classes.

import ./descent { Crossing }
import ./draft { Draft, Name }
import ./routes { Route }

// A route and a class are given by their places in the lists that were searched. If the two never
// clash, as when they share no route, the shortfall is 0 and the rest means nothing.
pub data Worst { shortfall: i32 = 0, route: u16 = 0, class: u8 = 0, is_floor_first: Bool = false }

// `result[floor][ceiling]` is for those two places in `names`. Of equal shortfalls, it has the
// first route's, and then the first class's.
pub fn of(draft: Draft, names: [Name], all: [Route], classes: [Name]) -> List<List<Worst>> {
  var found = List.filled(names.size, List.filled(names.size, Worst {}))
  for index, route in all {
    places = route.map(name => names.find(name) else panic("a route only has the draft's points"))
    for column, class in classes {
      course = draft.course(route, class)
      for floor_at, place in places {
        note_floor(edit found[place], course, places, floor_at, index, column)
      }
    }
  }

  found
}

// The largest drafts have 400 million pairs to try, so this doesn't list them as `clashes.find`
// does.
fn note_floor(
  edit row: [Worst],
  course: [Crossing],
  places: [Int],
  floor_at: Int,
  route: Int,
  class: Int,
) {
  // A climb falls short by as much for every class, so only the first has to look behind the floor.
  start = if class == 0 { 0 } else { floor_at }
  floor = course[floor_at].floor
  var lost = 0
  for ceiling_at in start..course.size {
    if ceiling_at > floor_at { lost += course[ceiling_at].max_drop }
    shortfall = floor - course[ceiling_at].ceiling - lost
    if shortfall > row[places[ceiling_at]].shortfall {
      row[places[ceiling_at]] = Worst {
        shortfall: i32(shortfall),
        route: u16(route),
        class: u8(class),
        is_floor_first: floor_at < ceiling_at,
      }
    }
  }
}
