import ./model

fn limits(course: [Crossing]) -> List<(Int, Int)> {
  course.map(crossing => (Int(crossing.floor), Int(crossing.ceiling)))
}

test "one ceiling that clashes with two floors is raised once" {
  course = [
    Crossing { floor: 10_000, ceiling: 12_000 },
    Crossing { floor: 9_000, ceiling: 12_000, max_drop: 1_000 },
    Crossing { floor: 0, ceiling: 6_000, max_drop: 2_500 },
  ]

  found = smallest(course)
  expect found.total_feet == 500 and found.altitudes == [10_000, 9_000, 6_500]
  expect limits(found.course) == [(10_000, 12_000), (9_000, 12_000), (0, 6_500)]
}

test "one floor that clashes with two ceilings is lowered once" {
  course = [
    Crossing { floor: 10_000, ceiling: 12_000 },
    Crossing { floor: 0, ceiling: 8_500, max_drop: 1_000 },
    Crossing { floor: 0, ceiling: 7_500, max_drop: 1_000 },
  ]

  found = smallest(course)
  expect found.total_feet == 500
  expect limits(found.course) == [(9_500, 12_000), (0, 8_500), (0, 7_500)]
}

test "clashes that share no restriction add up" {
  course = [
    Crossing { floor: 20_000 },
    Crossing { ceiling: 18_700, max_drop: 1_000 },
    Crossing { ceiling: 5_000, max_drop: 20_000 },
    Crossing { floor: 5_040, max_drop: 1_000 },
  ]

  expect smallest(course).total_feet == 340
}

test "no descent misses the restrictions by less" (samples: List<model.Sample>) {
  course = model.small_course(samples)
  found = smallest(course)
  expect model.descents(course).map(each => model.miss(course, each)).min() == found.total_feet
  expect model.miss(course, found.altitudes) == found.total_feet
  expect model.flights(found.course).has(found.altitudes)
  if found.total_feet == 0 { expect found.course == course }
}
