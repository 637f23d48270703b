import ./model

test "limits are carried both ways, past points that have none" {
  course = [
    Crossing { floor: 12_000, ceiling: 20_000 },
    Crossing { max_drop: 3_000 },
    Crossing { max_drop: 3_000 },
    Crossing { floor: 4_000, ceiling: 8_000, max_drop: 1_500 },
  ]

  expect plan(course) == Plan {
    lowest: [12_000, 9_000, 6_000, 4_500],
    highest: [15_500, 12_500, 9_500, 8_000],
    altitudes: [15_500, 12_500, 9_500, 8_000],
  }
}

test "one foot decides whether a route is flyable" {
  start = Crossing { floor: 10_000 }
  expect plan([start, Crossing { ceiling: 7_000, max_drop: 3_000 }])?.altitudes == [10_000, 7_000]
  expect plan([start, Crossing { ceiling: 7_000, max_drop: 2_999 }]) is none
}

test "a route that would need a climb is impossible" {
  expect plan([Crossing { ceiling: 5_000 }, Crossing { floor: 5_001, max_drop: 9_000 }]) is none
}

test "a route with no ceiling is flown no higher than it has to be" {
  free = Crossing { max_drop: 500 }
  expect plan([free, Crossing { floor: 6_000, max_drop: 500 }])?.altitudes == [6_000, 6_000]
  expect plan([free, free])?.altitudes == [0, 0]
}

test "the windows have just the altitudes that some flight uses" (samples: List<model.Sample>) {
  course = model.small_course(samples)
  flights = model.flights(course)
  found = plan(course) else {
    expect flights.is_empty()
    return
  }

  expect flights.has(found.altitudes)
  for i in 0..course.size {
    for altitude in 0..=4 {
      is_used = flights.any(flight => flight[i] == altitude)
      expect is_used == (found.lowest[i] <= altitude <= found.highest[i])
    }
  }
}

test "given altitudes are allowed only if there's one for each point, and no leg climbs" {
  course = [Crossing {}, Crossing { max_drop: 100 }]
  expect allows(course, [500, 500]) and allows(course, [500, 400])
  expect not allows(course, [500, 501]) and not allows(course, [500, 399])
  expect not allows(course, [500]) and not allows(course, [500, 500, 500])
}
