import ./samples

fn course_in(text: Str, route: List<Name>, class: Name) -> List<Crossing> {
  json.decode<Draft>(text).course(route, class)
}

test "a course has its own points' restrictions, and its own class's limits" {
  expect course_in(samples.harbor, ["WEST", "MERGE", "RW09"], "jet") == [
    Crossing { floor: 9_000, ceiling: 12_000 },
    Crossing { max_drop: 3_750 },
    Crossing { floor: 3_000, ceiling: 4_000, max_drop: 4_500 },
  ]

  turboprop = course_in(samples.harbor, ["WEST", "MERGE", "RW09"], "turboprop")
  expect turboprop.map(crossing => Int(crossing.max_drop)) == [0, 5_000, 6_000]
}

test "a leg's own limit replaces that class's, and a part of a foot is dropped" {
  text = samples.harbor.replace("12.5", `12.57, "max_descent_ft_per_nm": {"jet": 318}`)
  expect course_in(text, ["WEST", "MERGE"], "jet")[1].max_drop == 3_997  // 3,997.26
  expect course_in(text, ["WEST", "MERGE"], "turboprop")[1].max_drop == 5_028
}

test "a restriction on another branch changes nothing" {
  tighter = samples.harbor.replace("15000", "45000")
  route: List<Name> = ["WEST", "MERGE", "RW27"]
  expect course_in(tighter, route, "jet") == course_in(samples.harbor, route, "jet")
}

test "a value that makes no sense is refused where it comes in" {
  (good, bad) = each(
    ("9000", "12001"),
    ("9000", "9000.5"),
    ("9000", "-2001"),
    ("15000", "100001"),
    ("12.5", "0"),
    ("12.5", "12.505"),
    ("12.5", "10000.01"),
    ("400}", "-1}"),
    ("400}", "10001}"),
    ("WEST", ""),
    ("WEST", "WEST/2"),
    ("WEST", "NORTH"),
  )

  expect json.decode<Draft>(samples.harbor.replace(good, bad)) fails json.Error { .. }
}
