// The repair of a whole arrival.
import server/test_db
import ../main { with_server }
import ../samples { harbor_within }
import ./helpers { approve, first, revise, second, set_up }

with main

test "a repair has its changes and the draft that they make, and saves nothing" {
  with_server(() => {
    (_, ray, _) = set_up()
    rows_before = test_db.read_rows()
    shown = ray.get("{first}/repair")
    expect shown.status() == 200 and shown.text_at("verdict") == "repairable"
    expect shown.int_at("total_ft") == 500
    expect shown.json_at("changes")
      == `[{"point":"RW09","limit":"highest_ft","from":4000,"to":4500}]`
    expect shown.json_at("draft") == ray.get(first)
      .json_at("draft")
      .replace(
        `"RW09":{"lowest_ft":3000,"highest_ft":4000`,
        `"RW09":{"lowest_ft":3000,"highest_ft":4500`,
      )

    coarse = ray.get("{first}/repair?step_ft=300")
    expect coarse.int_at("total_ft") == 600 and coarse.int_at("changes.0.to") == 4_600
    expect ray.get("{first}/repair?step_ft=1000").int_at("total_ft") == 1_000
    expect test_db.read_rows() == rows_before
  })
}

test "a repair is for the chosen classes, and a repeated one counts once" {
  with_server(() => {
    (_, ray, _) = set_up()
    for classes in ["turboprop", "turboprop,turboprop"] {
      expect ray.get("{first}/repair?classes={classes}").body
        == `{"verdict":"flyable","total_ft":0,"changes":[],"draft":`
          + "{ray.get(first).json_at("draft")}}"
    }

    for query in [
      "", "classes=jet", "classes=turboprop,jet,jet", "classes=turboprop%2Cjet&step_ft=100",
    ] {
      expect ray.get("{first}/repair?{query}").body == ray.get("{first}/repair").body
    }
  })
}

test "a repair's query is refused unless it's all understood" {
  with_server(() => {
    (_, ray, _) = set_up()
    for (query, field) in [
      ("classes=glider", "classes"),
      ("classes=jet,glider", "classes"),
      ("classes=JET", "classes"),
      ("classes=", "classes"),
      ("classes", "classes"),
      ("classes=jet,", "classes"),
      ("classes=jet&classes=turboprop", "classes"),
      ("step_ft=0", "step_ft"),
      ("step_ft=1001", "step_ft"),
      ("step_ft=-100", "step_ft"),
      ("step_ft=1.5", "step_ft"),
      ("step_ft=", "step_ft"),
      ("step_ft=50&step_ft=100", "step_ft"),
      ("class=jet", "class"),
      ("classes=jet&limit", "limit"),
    ] {
      refused = ray.get("{first}/repair?{query}")
      expect refused.status() == 400 and refused.text_at("field") == field
    }

    expect ray.get("{second}/repair").status() == 404
    expect ray.get("/arrivals/2/revisions/1/repair").status() == 404
  })
}

test "once a repair's draft is saved, every route is flyable, and the hard limit is still there" {
  with_server(() => {
    (dee, ray, _) = set_up(harbor_within(none, 4_000))
    repair = dee.get("{first}/repair")
    lowered: Str = `[{"point":"NORTH","limit":"lowest_ft","from":15000,"to":14500}]`
    expect repair.json_at("changes") == lowered
    expect ray.get("{first}/routes/1/classes/jet").json_at("relaxation.changes") == lowered
    expect approve(ray, 1, "jet").status() == 409

    expect revise(dee, 1, repair.json_at("draft")).status() == 201
    expect ray.get(second).int_at("draft.points.RW09.hard_highest_ft") == 4_000
    expect ray.get("{second}/routes?verdict=flyable").int_at("items.size") == 8
    expect ray.get("{second}/repair").text_at("verdict") == "flyable"
    expect ray.get("{first}/repair").body == repair.body
  })
}

test "whether a repair is blocked depends on its step and its classes" {
  with_server(() => {
    (dee, _, _) = set_up(harbor_within(14_750, 4_250))
    expect dee.get("{first}/repair?step_ft=50").json_at("changes")
      == dee.get("{first}/routes/1/classes/jet").json_at("relaxation.changes")
    blocked = dee.get("{first}/repair")
    expect blocked.status() == 200
      and blocked.body
        == `{"verdict":"blocked","blocked":[{"kind":"too_steep","lowest":{"point":"NORTH","ft":15000},`
          + `"highest":{"point":"RW09","ft":4000},"shortfall_ft":500,"route":1,"class":"jet"}]}`

    expect revise(dee, 1, harbor_within(14_750, 4_000)).status() == 201
    expect dee.get("{second}/repair?step_ft=1").body == blocked.body
    expect dee.get("{second}/repair?classes=turboprop").text_at("verdict") == "flyable"
  })
}
