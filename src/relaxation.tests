import ./model

fn limits(course: [Crossing]) -> List<(Int, Int)> {
  course.map(crossing => (Int(crossing.floor), Int(crossing.ceiling)))
}

fn without_hard_limits(course: [Crossing]) -> Relaxation {
  loosest = course.map(crossing => Crossing { max_drop: crossing.max_drop })
  smallest(course, loosest) else panic("level flight keeps within the range of altitudes")
}

test "one ceiling that clashes with two floors is raised once" {
  course = [
    Crossing { floor: 10_000, ceiling: 12_000 },
    Crossing { floor: 9_000, ceiling: 12_000, max_drop: 1_000 },
    Crossing { floor: 0, ceiling: 6_000, max_drop: 2_500 },
  ]

  found = without_hard_limits(course)
  expect found.total_feet == 500 and found.altitudes == [10_000, 9_000, 6_500]
  expect limits(found.course) == [(10_000, 12_000), (9_000, 12_000), (0, 6_500)]
}

test "one floor that clashes with two ceilings is lowered once" {
  course = [
    Crossing { floor: 10_000, ceiling: 12_000 },
    Crossing { floor: 0, ceiling: 8_500, max_drop: 1_000 },
    Crossing { floor: 0, ceiling: 7_500, max_drop: 1_000 },
  ]

  found = without_hard_limits(course)
  expect found.total_feet == 500
  expect limits(found.course) == [(9_500, 12_000), (0, 8_500), (0, 7_500)]
}

test "clashes that share no restriction add up" {
  course = [
    Crossing { floor: 20_000 },
    Crossing { ceiling: 18_700, max_drop: 1_000 },
    Crossing { ceiling: 5_000, max_drop: 20_000 },
    Crossing { floor: 5_040, max_drop: 1_000 },
  ]

  expect without_hard_limits(course).total_feet == 340
}

test "no descent misses the restrictions by less" (samples: List<model.Sample>) {
  course = model.small_course(samples)
  found = without_hard_limits(course)
  expect model.descents(course).map(each => model.miss(course, each)).min() == found.total_feet
  expect model.miss(course, found.altitudes) == found.total_feet
  expect model.flights(found.course).has(found.altitudes)
  if found.total_feet == 0 { expect found.course == course }
}

test "a hard limit moves the change to the other restrictions, though that takes more feet" {
  course = [
    Crossing { floor: 10_000, ceiling: 12_000 },
    Crossing { floor: 9_000, ceiling: 12_000, max_drop: 1_000 },
    Crossing { floor: 0, ceiling: 6_000, max_drop: 2_500 },
  ]

  loosest = [
    Crossing {},
    Crossing { max_drop: 1_000 },
    Crossing { ceiling: 6_100, max_drop: 2_500 },
  ]

  found = smallest(course, loosest) else panic("the floors can move")
  expect found.total_feet == 900
  expect limits(found.course) == [(9_600, 12_000), (8_600, 12_000), (0, 6_100)]
}

// Each point comes with how far its floor and its ceiling may move.
test "no descent within the hard limits misses the restrictions by less" (
  points: List<(model.Sample, model.Level, model.Level)>,
) {
  course = model.small_course(points.map(point => point.0))
  loosest = List.filled_by(course.size, i => Crossing {
    floor: course[i].floor - points[i].1,
    ceiling: course[i].ceiling + points[i].2,
    max_drop: course[i].max_drop,
  })

  least = model.flights(loosest).map(each => model.miss(course, each)).min()
  expect smallest(course, loosest)?.total_feet == least
  found = smallest(course, loosest) else return
  expect model.miss(course, found.altitudes) == found.total_feet
  expect model.flights(found.course).has(found.altitudes)
  for i, relaxed in found.course {
    expect loosest[i].floor <= relaxed.floor and relaxed.ceiling <= loosest[i].ceiling
  }
}
