// A request is refused if it has a body or a query name that its route doesn't take.
import server/scenarios { BodyType, TestClient, anonymous, fill_in_path, served_routes }
import server/test_db
import ../main { with_server }
import ../samples { harbor }
import ./helpers {
  admin, approval_url, approvals_in, copy_from, counted, first, listed, revise, second, set_up,
}
import ./sample_writes { Sample, sample_sender, writes }

with main

// ## Bodies

test "an approval or a withdrawal with a body is refused, unless that's an empty object" {
  with_server(() => {
    (_, ray, _) = set_up()
    url = approval_url(4, "jet")
    for body in [`{"altitudes_ft": [9000, 6000, 3000]}`, "junk"] {
      expect ray.put(url, body).status() == 400 and listed(approvals_in(1)) == ""
    }

    expect ray.put(url, `{}`).status() == 204
    expect approvals_in(1).json_at("items.0.altitudes_ft") == "[12000,11500,4000]"
    expect ray.call("DELETE", url, `{"x": 1}`).status() == 400
      and listed(approvals_in(1)) == "4 jet"
    expect ray.delete(url).status() == 204 and listed(approvals_in(1)) == ""
  })
}

test "no write is carried out with any part of its body ignored" {
  write = each(writes)
  with_server(() => {
    eve = sample_sender(write.role)
    rows_before = test_db.read_rows()
    members = write.body.trim_prefix("\{").trim_suffix("}")
    comma: Str = if members.is_empty() { "" } else { "," }
    for body in [
      "\{{members}{comma} \"note\": 1}",
      "\{\"note\": null{comma} {members}}",
      "{write.body} {write.body}",
      "[{write.body}]",
      "[]",
      "null",
      "0",
      `""`,
      " ",
      "junk",
    ] {
      for body_type in [BodyType.json, BodyType.form, BodyType.text] {
        expect eve.call(write.method, write.path, body, body_type).status() == 400
      }
    }

    expect test_db.read_rows() == rows_before
    expect Sample { ..write, body: "\{ {members} }\n" }.send_as(eve).status() < 300
  })
}

// ## Query names

test "a read refuses a query name that it doesn't take, but only once its caller is signed in" {
  with_server(() => {
    (_, ray, _) = set_up(approved: [(4, "jet")])
    for (path, field) in [
      ("{first}/routes?verdit=flyable", "verdit"),
      ("{first}/approvals?class=turboprop", "class"),
      ("{first}/routes/1/classes/jet?step_ft=100", "step_ft"),
      ("/arrivals?name=x", "name"),
    ] {
      refused = ray.get(path)
      expect refused.status() == 400 and refused.text_at("field") == field
      expect anonymous().get(path).status() == 401
    }

    expect listed(ray.get("{first}/routes?verdict=impossible&class=jet&limit=5")) == "1 jet"
    expect anonymous().get("/healthz?x=1").status() == 200
  })
}

test "a copy that asks for one class is refused, and copies nothing" {
  with_server(() => {
    (dee, ray, _) = set_up(approved: [(4, "jet"), (1, "turboprop")])
    expect revise(dee, 1, harbor).status() == 201
    refused = ray.post("{second}/approvals/copy?class=jet", `{"from": 1}`)
    expect refused.status() == 400 and refused.text_at("field") == "class"
    expect listed(approvals_in(2)) == ""
    expect copy_from(ray, 1).body == counted(2, 0)
  })
}

// The query names that a read takes, by README.md.
fn names_taken(pattern: Str) -> List<Str> {
  match pattern.cut_last('/').1 else "" {
    "accounts" | "arrivals" | "approvals" => ["after", "limit"]
    "routes" => ["after", "limit", "class", "verdict"]
    "repair" => ["classes", "step_ft"]
    else => []
  }
}

// Each is a query, and the name in it. The first six would do for a route that takes that name.
const queries: List<(Str, Str)> = [
  ("after=", "after"),
  ("limit=5", "limit"),
  ("class=jet", "class"),
  ("verdict=flyable", "verdict"),
  ("classes=jet", "classes"),
  ("&step%5Fft=100&", "step_ft"),
  ("from=1", "from"),
  ("arrival=1", "arrival"),
  ("Limit=5", "Limit"),
  ("limit[]=5", "limit[]"),
  ("limit+=5", "limit "),
  ("?limit=5", "?limit"),
  ("dry_run", "dry_run"),
]

fn Sample.expect_to_take_only(self, names: [Str], client: TestClient) {
  for (query, name) in queries {
    // A search's first page is after 0, and the other lists' is after nothing.
    zero: Str = if name == "after" and @path.ends_with("/routes") { "0" } else { "" }
    reply = client.call(@method, "{@path}?{query}{zero}", @body)
    if names.has(name) {
      expect reply.status() == 200
    } else {
      expect reply.status() == 400 and reply.text_at("field") == name
    }
  }

  expect anonymous().call(@method, "{@path}?dry_run", @body).status() == 401
}

test "every read but the health check refuses just the query names that it doesn't take" {
  with_server(() => {
    eve = sample_sender(:admin)
    for (method, pattern) in served_routes() {
      if method != "GET" or pattern == "/healthz" { continue }
      path = fill_in_path(pattern.replace(":class", "jet"), ["1"])[0]
      Sample { role: :admin, method, path, body: "" }.expect_to_take_only(names_taken(pattern), eve)
    }
  })
}

test "every write refuses every query name, and changes nothing" {
  write = each(writes)
  with_server(() => {
    eve = sample_sender(write.role)
    rows_before = test_db.read_rows()
    write.expect_to_take_only([], eve)
    expect test_db.read_rows() == rows_before
  })
}

test "a list refuses a limit that's out of range" {
  with_server(() => {
    for path in ["/accounts", "/arrivals"] {
      for limit in [0, 101] {
        refused = admin().get("{path}?limit={limit}")
        expect refused.status() == 400 and refused.text_at("field") == "limit"
      }
    }
  })
}

// ## The order of refusals

test "an unwanted query name or body gets its 400 after a 403, and before a 404 or a 409" {
  with_server(() => {
    (dee, ray, _) = set_up()
    (flyable, impossible, unknown) =
      (approval_url(2, "jet"), approval_url(1, "jet"), approval_url(5, "jet"))
    expect dee.put("{flyable}?x=1", "").status() == 403 and dee.put(flyable, "junk").status() == 403
    expect ray.put("{impossible}?x=1", "").status() == 400
      and ray.put(impossible, "").status() == 409
    expect ray.put(unknown, "junk").status() == 400 and ray.put(unknown, "").status() == 404
  })
}
