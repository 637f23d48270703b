import json
import ./samples { harbor }

// Route 3 of Harbor is WEST, MERGE and RW09. A jet loses all that it can on the second leg.
const west: Approval = Approval { route: 3, class: "jet", altitudes_ft: [12_000, 8_500, 4_000] }

fn outcome_for(later: Str, approved: [Pair] = []) -> Outcome {
  saved = json.decode<Draft>(later)
  decide(json.decode<Draft>(harbor), [west], saved, routes.of_saved(saved), Set.of(approved))
}

fn copied_to(route: Int) -> Outcome {
  Outcome { copies: [Approval { ..west, route }], already_approved: 0, not_copied: [] }
}

fn left_out() -> Outcome {
  Outcome { copies: [], already_approved: 0, not_copied: [Pair { route: 3, class: "jet" }] }
}

test "a copy goes to the route with the same points, whatever its number" {
  expect outcome_for(harbor) == copied_to(3)
  expect outcome_for(harbor.replace("NORTH", "ZULU")) == copied_to(1)
  expect outcome_for(harbor.replace("RW27", "RW04")) == copied_to(4)
}

test "an approval isn't copied if its route or its class is gone" {
  (before, after) = each(
    ("WEST", "West"),
    ("jet", "Jet"),
    // Its points are now only the end of a route, or only the start of one.
    (`"NORTH":`, `"OUTER": {"legs_to": {"WEST": {"distance_nm": 1}}}, "NORTH":`),
    (`"RW09": {"low`, `"END": {}, "RW09": {"legs_to": {"END": {"distance_nm": 1}}, "low`),
  )

  expect outcome_for(harbor.replace(before, after)) == left_out()
}

test "an approval is copied if its altitudes just meet a new limit, and not if they just miss it" {
  (before, met, missed) = each(
    (`"MERGE": {"legs`, `"MERGE": {"lowest_ft": 8500, "legs`, `"MERGE": {"lowest_ft": 8501, "legs`),
    (`9000, "highest_ft": 12000`, `12000, "highest_ft": 12000`, `9000, "highest_ft": 11999`),
    (`"highest_ft": 4000`, `"highest_ft": 4000`, `"highest_ft": 3999`),
    ("12.5", "11.67", "11.66"),
    (
      "12.5",
      `10, "max_descent_ft_per_nm": {"jet": 350}`,
      `10, "max_descent_ft_per_nm": {"jet": 349}`,
    ),
    ("300}", "300}", "299}"),
  )

  expect outcome_for(harbor.replace(before, met)) == copied_to(3)
  expect outcome_for(harbor.replace(before, missed)) == left_out()
}

test "hard limits change nothing that's copied" {
  expect outcome_for(samples.harbor_within(15_000, 4_000)) == copied_to(3)
}

test "an approval that's there already stands, even where the original's altitudes wouldn't fly" {
  later = harbor.replace("NORTH", "ZULU").replace("12000", each("12000", "11000"))
  expect outcome_for(later, [Pair { route: 1, class: "jet" }])
    == Outcome { copies: [], already_approved: 1, not_copied: [] }
}

test "an approval of another class, or under the route's old number, doesn't stand for it" {
  others = [Pair { route: 1, class: "turboprop" }, Pair { route: 3, class: "jet" }]
  expect outcome_for(harbor.replace("NORTH", "ZULU"), others) == copied_to(1)
}
