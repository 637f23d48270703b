// Saving drafts and their revisions.
import json
import tasks
import server/scenarios { anonymous, kill, start }
import ../draft
import ../main { with_server }
import ../samples { harbor, harbor_within, with_field }
import ./helpers {
  add_account, add_arrival, add_staff, admin, dee_id, first, ids_on, revise, second, set_up,
}

with main

// ## New arrivals

test "a designer's draft is saved for everyone to read, and outlasts a restart" {
  with_server(() => {
    (dee, ray, _) = add_staff()
    saved = add_arrival(dee, harbor, "Harbor One")
    expect saved.status() == 201 and saved.body == `{"arrival":1,"revision":1,"route_count":4}`

    kill()
    start([])
    expect ray.get("/arrivals").json_at("items")
      == `[{"id":1,"name":"Harbor One","latest_revision":1}]`
    shown = ray.get(first)
    expect shown.int_at("designer_id") == dee_id
    expect json.decode<draft.Draft>(shown.json_at("draft")) == json.decode<draft.Draft>(harbor)
    expect ray.get(each("/arrivals/1/revisions/2", "/arrivals/2/revisions/1")).status() == 404
  })
}

test "the arrivals are listed in pages" {
  with_server(() => {
    dee = add_account("dee", :designer)
    for _ in 1..=4 { expect add_arrival(dee, harbor).status() == 201 }
    page = dee.get("/arrivals?limit=2")
    last = dee.get("/arrivals?limit=2&after={page.text_at("next")}")
    expect ids_on(page) == [1, 2] and ids_on(last) == [3, 4] and not last.contains(`"next"`)
  })
}

test "only a designer saves a draft" {
  with_server(() => {
    expect add_arrival(anonymous(), harbor).status() == 401
    expect add_arrival(add_account("ray", :reviewer), harbor).status() == 403
    expect add_arrival(admin(), harbor).status() == 403
  })
}

test "a flawed draft is refused with the place to look, and nothing is saved" {
  with_server(() => {
    dee = add_account("dee", :designer)
    for (good, bad, field) in [
      (`"RW27": {"dist`, `"RW72": {"dist`, "draft.points.MERGE.legs_to.RW72"),
      (`"RW27": {"dist`, `"MERGE": {"dist`, "draft.points.MERGE"),
      (`"NORTH":`, `"LONE": {}, "NORTH":`, "draft.points.LONE"),
      ("9000", "12001", "draft.points.WEST"),
      ("highest_ft", "highest", "draft.points.WEST.highest"),
      ("12.5", "0", "draft.points.WEST.legs_to.MERGE.distance_nm"),
      (
        "12.5",
        `12.5, "max_descent_ft_per_nm": {"JET": 1}`,
        "draft.points.WEST.legs_to.MERGE.max_descent_ft_per_nm.JET",
      ),
    ] {
      refused = add_arrival(dee, harbor.replace(good, bad))
      expect refused.status() == 400 and refused.text_at("field") == field
    }

    expect dee.get("/arrivals").int_at("items.size") == 0
  })
}

test "each flaw in a draft's points and legs has its own code" {
  with_server(() => {
    dee = add_account("dee", :designer)
    for (good, bad, code) in [
      (`"RW27": {"dist`, `"RW72": {"dist`, "unknown_point"),
      ("12.5", `12.5, "max_descent_ft_per_nm": {"glider": 100}`, "unknown_class"),
      (`"NORTH":`, `"LONE": {}, "NORTH":`, "unconnected"),
      (`"RW09": {"low`, `"RW09": {"legs_to": {"MERGE": {"distance_nm": 15}}, "low`, "loop"),
    ] {
      refused = add_arrival(dee, harbor.replace(good, bad))
      expect refused.status() == 400 and refused.text_at("code") == code
    }
  })
}

test "hard limits are saved and shown with the draft, and a point without them shows none" {
  with_server(() => {
    (dee, _, _) = set_up(harbor_within(15_000, 4_250))
    shown = dee.get(first)
    expect shown.int_at("draft.points.NORTH.hard_lowest_ft") == 15_000
    expect shown.int_at("draft.points.RW09.hard_highest_ft") == 4_250
    expect shown.json_at("draft.points.RW27") == `{"lowest_ft":3000,"highest_ft":4000,"legs_to":{}}`
  })
}

test "a hard limit that lacks its restriction, is tighter or is out of range is refused" {
  with_server(() => {
    dee = add_account("dee", :designer)
    for (point, limit, feet, field) in [
      ("MERGE", "hard_lowest_ft", 0, "MERGE"),
      ("MERGE", "hard_lowest_ft", -2_000, "MERGE"),
      ("NORTH", "hard_highest_ft", 100_000, "NORTH"),
      ("NORTH", "hard_lowest_ft", 15_001, "NORTH"),
      ("RW09", "hard_highest_ft", 3_999, "RW09"),
      ("RW09", "hard_highest_ft", 100_001, "RW09.hard_highest_ft"),
      ("RW09", "hard_lowest_ft", -2_001, "RW09.hard_lowest_ft"),
    ] {
      refused = add_arrival(dee, with_field(harbor, point, limit, feet))
      expect refused.status() == 400 and refused.text_at("field") == "draft.points.{field}"
    }

    expect dee.get("/arrivals").int_at("items.size") == 0
  })
}

test "an arrival's name has 1 to 100 characters, however many bytes they take" {
  with_server(() => {
    dee = add_account("dee", :designer)
    expect add_arrival(dee, harbor, "é".repeat(100)).status() == 201
    expect dee.get("/arrivals").text_at("items.0.name") == "é".repeat(100)
    for count in [0, 101] {
      refused = add_arrival(dee, harbor, "é".repeat(count))
      expect refused.status() == 400 and refused.text_at("field") == "name"
    }
  })
}

test "a name with a character that the database can't hold is the caller's mistake" {
  with_server(() => {
    body = "\{\"name\": \"a\\u0000b\", \"draft\": {harbor}}"
    expect add_account("dee", :designer).post("/arrivals", body).status() == 400
  })
}

// This runs many times, and loses a different reply inside `simulate` each time.
test "a retry doesn't save a draft twice, even if a reply is lost" {
  with_server(() => {
    dee = add_account("dee", :designer).with_header("idempotency-key", "k")
    _ = simulate(only: [:lost_reply], () => add_arrival(dee, harbor))
    expect add_arrival(dee, harbor).status() == 201
    expect dee.get("/arrivals").int_at("items.size") == 1
  })
}

// ## Revisions

test "an edit makes a new revision, and leaves the last as it was" {
  with_server(() => {
    dee = add_account("dee", :designer)
    expect revise(dee, 1, harbor).status() == 404
    _ = add_arrival(dee, harbor)
    expect revise(add_account("ray", :reviewer), 1, harbor).status() == 403
    expect revise(dee, 1, harbor.replace(`"RW27": {"dist`, `"RW72": {"dist`)).status() == 400
    expect revise(dee, 1, harbor.replace("15000", "14500")).int_at("revision") == 2
    expect revise(dee, each(1, 3), harbor).text_at("code") == "stale_revision"

    expect dee.get("/arrivals").int_at("items.0.latest_revision") == 2
    expect dee.get(first).int_at("draft.points.NORTH.lowest_ft") == 15_000
    expect dee.get(second).int_at("draft.points.NORTH.lowest_ft") == 14_500
  })
}

test "when two designers edit one revision at once, one is told of the other" {
  with_server(() => {
    designers = [add_account("dee", :designer), add_account("don", :designer)]
    _ = add_arrival(designers[0], harbor)
    statuses = tasks.map_index(2, i => revise(designers[i], 1, harbor).status())
    expect statuses.has(201) and statuses.has(409)
    expect designers[0].get("/arrivals").int_at("items.0.latest_revision") == 2
  })
}
