import ./model

test "distant restrictions clash though every neighboring pair is fine" {
  course = [
    Crossing { floor: 17_000 },
    Crossing { floor: 12_000, ceiling: 16_000, max_drop: 3_000 },
    Crossing { max_drop: 3_000 },
    Crossing { ceiling: 7_500, max_drop: 3_000 },
  ]

  expect find(course) == [Clash { floor_at: 0, ceiling_at: 3, shortfall: 500 }]
}

test "a ceiling clashes with a later floor above it, and the worst clash comes first" {
  course = [
    Crossing { ceiling: 5_000 },
    Crossing { floor: 5_200, max_drop: 9_000 },
    Crossing { floor: 6_000, max_drop: 9_000 },
  ]

  expect find(course) == [
    Clash { floor_at: 2, ceiling_at: 0, shortfall: 1_000 },
    Clash { floor_at: 1, ceiling_at: 0, shortfall: 200 },
  ]
}

test "two restrictions clash just when no descent meets both" (samples: List<model.Sample>) {
  course = model.small_course(samples)
  (found, descents) = (find(course), model.descents(course))
  expect found.is_empty() == not model.flights(course).is_empty()

  for floor_at in 0..course.size {
    for ceiling_at in 0..course.size {
      misses = descents.map(altitudes => {
        max(course[floor_at].floor - altitudes[floor_at], 0)
          + max(altitudes[ceiling_at] - course[ceiling_at].ceiling, 0)
      })

      least = misses.min() else panic("level flight is a descent")
      listed = found.filter(clash => clash.floor_at == floor_at and clash.ceiling_at == ceiling_at)
      expected: List<Int> = if least > 0 { [least] } else { [] }
      expect listed.map(clash => clash.shortfall) == expected
    }
  }
}
