// The report on one route for one class.
import ../main { with_server }
import ../samples { harbor, harbor_within }
import ./helpers { add_arrival, approve, first, listed, revise, second, set_up }

with main

test "a reviewer sees a route's windows, or its clash and the change that mends it" {
  with_server(() => {
    (_, ray, _) = set_up()
    flyable = ray.get("{first}/routes/2/classes/jet")
    expect flyable.text_at("verdict") == "flyable"
    expect flyable.json_at("altitudes_ft") == "[15000,11500,4000]"
    expect flyable.json_at("windows.1") == `{"point":"MERGE","lowest_ft":9000,"highest_ft":11500}`

    impossible = ray.get("{first}/routes/1/classes/jet")
    expect impossible.text_at("verdict") == "impossible"
    expect impossible.json_at("clashes")
      == `[{"kind":"too_steep","lowest":{"point":"NORTH","ft":15000},`
        + `"highest":{"point":"RW09","ft":4000},"shortfall_ft":500}]`
    expect impossible.json_at("relaxation.changes")
      == `[{"point":"RW09","limit":"highest_ft","from":4000,"to":4500}]`
  })
}

// A jet can lose 3,000 feet on the one leg, from A to B. `a` and `b` are their restrictions.
fn short_draft(a: Str, b: Str) -> Text {
  `{"classes": {"jet": {"max_descent_ft_per_nm": 300}}, "points": {"A": {`
    + a
    + `, "legs_to": {"B": {"distance_nm": 10}}}, "B": {`
    + b
    + `}}}`
}

test "a climb to a floor is a clash, and the floor moves if the ceiling is fixed" {
  with_server(() => {
    (_, ray, _) =
      set_up(short_draft(`"highest_ft": 5000, "hard_highest_ft": 5000`, `"lowest_ft": 5450`))
    shown = ray.get("{first}/routes/1/classes/jet")
    expect shown.json_at("clashes")
      == `[{"kind":"needs_climb","lowest":{"point":"B","ft":5450},`
        + `"highest":{"point":"A","ft":5000},"shortfall_ft":450}]`
    expect shown.json_at("relaxation")
      == `{"total_ft":450,"changes":[{"point":"B","limit":"lowest_ft","from":5450,"to":5000}],`
        + `"altitudes_ft":[5000,5000]}`
    expect ray.get("{first}/repair").json_at("changes")
      == `[{"point":"B","limit":"lowest_ft","from":5450,"to":4950}]`
  })
}

test "a ceiling at the top of the range doesn't lift the altitudes, and one a foot lower does" {
  with_server(() => {
    (dee, ray, _) = set_up(short_draft(`"lowest_ft": -500, "highest_ft": 100000`, ""))
    shown = ray.get("{first}/routes/1/classes/jet")
    expect shown.json_at("altitudes_ft") == "[0,0]"
    expect shown.json_at("windows")
      == `[{"point":"A","lowest_ft":-500,"highest_ft":100000},`
        + `{"point":"B","lowest_ft":-2000,"highest_ft":100000}]`

    lower = short_draft(`"lowest_ft": -500, "highest_ft": 99999`, "")
    expect add_arrival(dee, lower).status() == 201
    expect ray.get("/arrivals/2/revisions/1/routes/1/classes/jet").json_at("altitudes_ft")
      == "[99999,99999]"
  })
}

test "a report has its blocked clashes in place of a relaxation that the hard limits rule out" {
  with_server(() => {
    (_, ray, _) = set_up(harbor_within(14_750, 4_000))
    shown = ray.get("{first}/routes/1/classes/jet")
    expect shown.text_at("verdict") == "impossible" and not shown.contains("relaxation")
    expect shown.int_at("clashes.size") == 1
      and shown.json_at("blocked") == shown.json_at("clashes")
  })
}

test "hard limits change no verdict, window, clash or approval" {
  with_server(() => {
    (dee, ray, _) = set_up()
    expect revise(dee, 1, harbor_within(each(none, 15_000), 4_000)).status() == 201
    for path in ["routes", "routes/1/classes/turboprop", "routes/2/classes/jet"] {
      expect ray.get("{second}/{path}").body == ray.get("{first}/{path}").body
    }

    expect ray.get("{second}/routes/1/classes/jet").json_at("clashes")
      == ray.get("{first}/routes/1/classes/jet").json_at("clashes")
    expect approve(ray, 1, "jet", revision: 2).status() == 409
    expect approve(ray, 1, "turboprop", revision: 2).status() == 204
  })
}

test "restrictions on the other branches change nothing that's shown of a route" {
  with_server(() => {
    (dee, ray, _) = set_up()

    // WEST and RW09 get restrictions that no flight from NORTH to RW27 could share.
    tighter = harbor
      .replace(`9000, "highest_ft": 12000`, `0, "highest_ft": 100`)
      .replace(`"RW09": {"lowest_ft": 3000, "highest_ft": 4000}`, `"RW09": {"lowest_ft": 90000}`)
    for based_on, text in [
      tighter,
      harbor.replace("15000", "19000"),
      tighter.replace("15000", "19000"),
    ] {
      expect revise(dee, based_on + 1, text).status() == 201
    }

    for (plain, changed, verdict) in [(1, 2, "flyable"), (3, 4, "impossible")] {
      shown = ray.get("/arrivals/1/revisions/{changed}/routes/2/classes/jet")
      expect shown.text_at("verdict") == verdict
      expect shown.body == ray.get("/arrivals/1/revisions/{plain}/routes/2/classes/jet").body
    }

    // They do bind the routes that use them.
    expect listed(ray.get("{second}/routes?verdict=impossible&class=jet")) == "3 jet, 4 jet"
  })
}

test "a route or a class that the revision doesn't have isn't found" {
  with_server(() => {
    (_, ray, _) = set_up()
    for route in ["0", "5", "-9223372036854775808"] {
      expect ray.get("{first}/routes/{route}/classes/jet").status() == 404
    }

    expect ray.get("{first}/routes/1/classes/glider").status() == 404
    expect ray.get("{second}/routes").status() == 404
  })
}
