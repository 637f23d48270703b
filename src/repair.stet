// Finds one set of changes that makes every route of a draft flyable for some of its classes.
//
// A route is flyable just when no floor on it clashes with a ceiling. So all that a repair has to
// do is move each floor and ceiling apart by their largest shortfall.

import format { Flat }
import json { Json }
import ./cover { Moves }
import ./draft { Draft, Name, Point }
import ./report { Change, Clash, Restriction }
import ./routes
import ./worst { Worst }

// Each restriction may only move by a whole number of steps of this many feet.
pub type Step = Int where 1 <= it <= 1_000

pub type Repair = flyable(Repaired) | repairable(Repaired) | blocked(Blocked)
pub Repair is Json { tag = :member("verdict") }

pub data Repaired { total_ft: Int, changes: List<Change>, draft: Draft }

pub data Blocked { blocked: List<BlockedClash> }
pub data BlockedClash { clash: Flat<Clash>, route: Int, class: Name }

// The draft has to be a saved one, and the classes its own.
pub fn of(draft: Draft, classes: [Name], step: Step) -> Repair {
  names = draft.points.keys().sorted()
  shortfalls = worst.of(draft, names, routes.of_saved(draft), classes)
  needs = shortfalls.map(row => row.map(pair => Int(pair.shortfall).ceil_div(step)))
  room = Moves {
    down: names.map(name => draft.point(name).room_below() / step),
    up: names.map(name => draft.point(name).room_above() / step),
  }

  var blocked = List<BlockedClash>()
  for floor, row in shortfalls {
    for ceiling, pair in row {
      if needs[floor][ceiling] > room.down[floor] + room.up[ceiling] {
        blocked.push(name_clash(draft, names[floor], names[ceiling], pair, classes))
      }
    }
  }

  // The sort is stable, so ties stay in order of their names.
  blocked.sort_by(each => -each.clash.value.shortfall_ft)
  if not blocked.is_empty() { return :blocked(Blocked { blocked }) }

  repaired = loosen(draft, names, cover.fewest(needs, room), step)
  changes = changes_between(draft, repaired, names)
  total_ft = changes.sum(change => (change.to - change.from).abs())
  found = Repaired { total_ft, changes, draft: repaired }
  if changes.is_empty() { :flyable(found) } else { :repairable(found) }
}

fn name_clash(
  draft: Draft,
  floor: Name,
  ceiling: Name,
  pair: Worst,
  classes: [Name],
) -> BlockedClash {
  lowest_ft = draft.point(floor).lowest_ft else panic("a missing floor never clashes")
  highest_ft = draft.point(ceiling).highest_ft else panic("a missing ceiling never clashes")
  clash = Clash {
    kind: if pair.is_floor_first { :too_steep } else { :needs_climb },
    lowest: Restriction { point: floor, ft: lowest_ft },
    highest: Restriction { point: ceiling, ft: highest_ft },
    shortfall_ft: pair.shortfall,
  }

  BlockedClash { clash: Flat(clash), route: Int(pair.route) + 1, class: classes[pair.class] }
}

fn loosen(draft: Draft, names: [Name], moves: Moves, step: Step) -> Draft {
  var repaired = copy draft
  for i, name in names {
    point = draft.point(name)
    repaired.points[name] = Point {
      ..point,
      lowest_ft: point.lowest_ft.map(ft => ft - moves.down[i] * step),
      highest_ft: point.highest_ft.map(ft => ft + moves.up[i] * step),
    }
  }

  repaired
}

fn changes_between(draft: Draft, repaired: Draft, names: [Name]) -> List<Change> {
  var changes = List<Change>()
  for point in names {
    (given, moved) = (draft.point(point), repaired.point(point))
    if given.lowest_ft is some(from) and moved.lowest_ft is some(to) and to != from {
      changes.push(Change { point, limit: :lowest_ft, from, to })
    }

    if given.highest_ft is some(from) and moved.highest_ft is some(to) and to != from {
      changes.push(Change { point, limit: :highest_ft, from, to })
    }
  }

  changes
}
