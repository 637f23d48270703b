// These tests run the real server beside an empty database, on a simulated network and clock.
import json
import sql
import tasks
import server/scenarios { anonymous, kill, start, wait }
import server/test_db
import ./draft
import ./samples { harbor }
import ./scenes/approval_model {
  Model, OneOrTwo, Place, SampleClass, approve_everything, save_four_drafts,
}
import ./scenes/helpers {
  Listed, add_account, add_arrival, add_staff, admin, approvals_in, approve, copy_from, counted,
  first, is_refused, listed, ray_id, revise, save_repair, second, set_up, sue_id, withdraw,
}
import ./scenes/slow_writes { while_writes_are_slow, with_lingering }

with main

// ## Approvals

test "a route that's impossible for one class can only be approved for another" {
  with_server(() => {
    (_, ray, sue) = set_up()
    refused = approve(ray, 1, "jet")
    expect refused.status() == 409 and refused.text_at("code") == "impossible_route"
    expect approve(ray, 5, "jet").status() == 404
    expect approve(ray, 1, "glider").status() == 404

    expect approve(ray, 1, "turboprop").status() == 204
    expect approve(sue, 1, "turboprop").status() == 204
    approved = ray.get("{first}/approvals")
    expect listed(approved) == "1 turboprop" and approved.int_at("items.0.reviewer_id") == ray_id
    expect approved.json_at("items.0.points") == `["NORTH","MERGE","RW09"]`
    expect approved.json_at("items.0.altitudes_ft") == "[15000,10000,4000]"
    expect is_refused("update approval set class = 'jet'")
  })
}

test "only a reviewer approves a route or withdraws an approval" {
  with_server(() => {
    (dee, ray, _) = set_up(approved: [(2, "jet"), (2, "turboprop"), (3, "jet")])
    for (client, status) in [(anonymous(), 401), (dee, 403), (admin(), 403)] {
      expect approve(client, 4, "jet").status() == status
      expect withdraw(client, 2, "jet").status() == status
    }

    expect withdraw(ray, 2, "jet").status() == 204
    expect withdraw(ray, 2, "jet").status() == 404
    expect listed(ray.get("{first}/approvals")) == "2 turboprop, 3 jet"
  })
}

test "each revision is judged and approved by its own draft" {
  with_server(() => {
    (_, ray, _) = set_up()
    don = add_account("don", :designer)
    expect revise(don, 1, harbor.replace("15000", "14500")).status() == 201
    expect approve(ray, 1, "jet", revision: 2).status() == 204
    expect approve(ray, 1, "jet", revision: 1).status() == 409
    expect withdraw(ray, 1, "jet", revision: 1).status() == 404

    expect add_arrival(don, harbor.replace("15000", "45000")).int_at("arrival") == 2
    expect approve(ray, 2, "jet", arrival: 2).status() == 409
    expect approve(ray, 2, "jet").status() == 204

    expect listed(ray.get("{first}/approvals")) == "2 jet"
    expect listed(ray.get("{second}/approvals")) == "1 jet"
    expect listed(ray.get("/arrivals/2/revisions/1/approvals")) == ""
    expect ray.get("/arrivals/1/revisions/3/approvals").status() == 404
  })
}

test "an approval that races an edit and another approval is saved once, on its own revision" {
  with_server(() => {
    (dee, ray, sue) = set_up()
    reviewers = [ray, sue]
    replies = simulate(only: [], () => tasks.map_index(3, i => {
      if i == 2 { return revise(dee, 1, harbor.replace("15000", "45000")) }
      approve(reviewers[i], 2, "jet")
    }))

    expect replies.map(reply => reply.status()) == [204, 204, 201]
    expect listed(dee.get("{first}/approvals")) == "2 jet"
    expect listed(dee.get("{second}/approvals")) == ""
    expect approve(reviewers[0], 2, "jet", revision: 2).status() == 409
  })
}

test "a route is approved with names that mean something to SQL, and at the ends of every range" {
  with_server(() => {
    odd = `{"classes": {"0": {"max_descent_ft_per_nm": 0}}, "points": {`
      + `"NULL": {"lowest_ft": 100000, "legs_to": {"-1": {"distance_nm": 0.01}}}, `
      + `"-1": {"legs_to": {"legs_to": {"distance_nm": 10000, "max_descent_ft_per_nm": {"0": 10000}}}}, `
      + `"legs_to": {"highest_ft": -2000}}}`
    (_, ray, _) = set_up(odd)
    expect approve(ray, 1, "0").status() == 204
    approved = ray.get("{first}/approvals")
    expect approved.json_at("items.0.points") == `["NULL","-1","legs_to"]`
    expect approved.json_at("items.0.altitudes_ft") == "[100000,100000,-2000]"
  })
}

// ## Approvals on several arrivals and revisions

test "each approval has the points and altitudes of the route that its URL names" {
  with_server(() => {
    (dee, ray, _) = add_staff()
    save_four_drafts(dee)
    model = approve_everything(ray)
    expect model.approved.size == 28
    model.expect_to_be_listed(ray)
  })
}

test "a withdrawal leaves the same route and class approved on other arrivals and revisions" {
  with_server(() => {
    (dee, ray, _) = add_staff()
    save_four_drafts(dee)
    var model = approve_everything(ray)
    for (arrival, revision) in [(1, 2), (2, 1), (1, 1), (2, 2)] {
      place = Place { arrival, revision, route: 2, class: :turboprop }
      expect place.withdraw_as(ray).status() == 204
      expect place.withdraw_as(ray).status() == 404
      _ = model.withdraw(place)
      model.expect_to_be_listed(ray)
    }
  })
}

test "pages of approvals leave nothing out, repeat nothing, and keep to their revision" {
  with_server(() => {
    (dee, ray, _) = add_staff()
    save_four_drafts(dee)
    path: Str = "/arrivals/2/revisions/1/approvals?limit=2"
    _ = approve_everything(ray)

    // Two of these pages end between the classes of one route.
    var page = ray.get(path)
    expect listed(page) == "1 jet, 1 turboprop"
    for expected in ["2 turboprop, 3 jet", "3 turboprop, 4 jet", "4 turboprop"] {
      page = ray.get("{path}&after={page.text_at("next")}")
      expect listed(page) == expected
    }

    expect not page.contains(`"next"`)
  })
}

test "withdrawing the approvals on one page moves nothing off the next" {
  with_server(() => {
    (_, ray, _) =
      set_up(approved: [(1, "turboprop"), (2, "turboprop"), (3, "turboprop"), (4, "turboprop")])
    path = "{first}/approvals?limit=2"
    next = ray.get(path).text_at("next")
    for route in 1..=2 { expect withdraw(ray, route, "turboprop").status() == 204 }

    expect listed(ray.get("{path}&after={next}")) == "3 turboprop, 4 turboprop"
  })
}

test "a copy neither reads nor adds to another arrival's approvals" {
  with_server(() => {
    (dee, ray, sue) = add_staff()
    save_four_drafts(dee)
    var model = approve_everything(ray)
    for (arrival, revision, route) in [(1, 1, 1), (1, 2, 3), (1, 2, 4), (2, 1, 3), (2, 2, 3)] {
      place = Place { arrival, revision, route, class: :turboprop }
      expect place.withdraw_as(ray).status() == 204
      _ = model.withdraw(place)
    }

    for arrival in 1..=2 {
      expect copy_from(sue, 1, arrival: arrival).body == model.copy_all(arrival, sue_id)
      model.expect_to_be_listed(ray)
    }

    expect model.approved.values().count(id => id == sue_id) == 2
  })
}

// A step is about the place of the last `go`, so that many steps meet at one place.
type Step = go(Place) | approve(OneOrTwo) | withdraw(OneOrTwo) | copy_all(OneOrTwo) | restart
type Steps = List<Step> where it.size <= 16

test "the approvals agree with a plain map, whoever approves, copies and withdraws" (steps: Steps) {
  set_time_limit(120s)
  with_server(() => {
    (dee, ray, sue) = add_staff()
    save_four_drafts(dee)
    (reviewers, ids) = ([ray, sue], [ray_id, sue_id])
    var model = Model {}
    var place = Place { arrival: 1, revision: 2, route: 1, class: :jet }
    for step in steps {
      match step {
        :go(next) => place = next
        :approve(who) => {
          expect place.approve_as(reviewers[who - 1]).status() == model.approve(place, ids[who - 1])
        }
        :withdraw(who) => {
          expect place.withdraw_as(reviewers[who - 1]).status() == model.withdraw(place)
        }
        :copy_all(who) => {
          expect copy_from(reviewers[who - 1], 1, arrival: place.arrival).body
            == model.copy_all(place.arrival, ids[who - 1])
        }
        :restart => {
          kill()
          start([])
        }
      }
    }

    model.expect_to_be_listed(ray)
  })
}

test "of two reviewers who withdraw one approval at once, just one does" {
  with_server(() => {
    (_, ray, sue) = set_up(approved: [(2, "jet"), (3, "jet")])
    reviewers = [ray, sue]
    statuses =
      simulate(only: [], () => tasks.map_index(2, i => withdraw(reviewers[i], 2, "jet").status()))
    expect statuses.sorted() == [204, 404]
    expect listed(reviewers[0].get("{first}/approvals")) == "3 jet"
  })
}

// ## Copying approvals

// Every route and class of the example that's flyable.
const seven: List<(Int, Str)> = [
  (1, "turboprop"),
  (2, "jet"),
  (2, "turboprop"),
  (3, "jet"),
  (3, "turboprop"),
  (4, "jet"),
  (4, "turboprop"),
]

test "a copy has the original's altitudes, and the reviewer and the time of the copying" {
  with_server(() => {
    (dee, _, sue) = set_up(approved: seven)
    save_repair(dee)
    originals = approvals_in(1)
    expect listed(approvals_in(2)) == ""

    wait(1h)
    began = Clock.now()
    reply = copy_from(sue, 1)
    expect reply.status() == 200 and reply.body == counted(7, 0)

    copied = approvals_in(2)
    expect json.decode<List<Listed>>(copied.json_at("items"))
      == json.decode<List<Listed>>(originals.json_at("items"))
        .map(original => Listed { ..original, reviewer_id: sue_id })
    for i in 0..7 {
      expect began <= json.decode<Moment>(copied.json_at("items.{i}.approved_at")) <= Clock.now()
    }

    expect listed(copied).starts_with("1 turboprop, 2 jet")
    expect copied.json_at("items.0.altitudes_ft") == "[15000,10000,4000]"
    expect sue.get("{second}/routes/1/classes/turboprop").json_at("altitudes_ft")
      == "[15000,10500,4500]"
    expect approvals_in(1).body == originals.body
  })
}

test "copying again changes nothing, and a copy is withdrawn like any other approval" {
  with_server(() => {
    (dee, ray, sue) = set_up(approved: seven)
    save_repair(dee)
    expect copy_from(sue, 1).body == counted(7, 0)
    (originals, copied) = (approvals_in(1).body, approvals_in(2).body)

    wait(1h)
    expect copy_from(ray, 1).body == counted(0, 7) and approvals_in(2).body == copied
    expect withdraw(ray, 4, "jet", revision: 2).status() == 204
    expect approvals_in(1).body == originals
    expect copy_from(ray, 1).body == counted(1, 6)
  })
}

test "an approval that was there before the copying stands" {
  with_server(() => {
    (dee, ray, sue) = set_up(approved: seven)
    save_repair(dee)
    expect approve(ray, 1, "turboprop", revision: 2).status() == 204
    expect copy_from(sue, 1).body == counted(6, 1)
    expect approvals_in(2).int_at("items.0.reviewer_id") == ray_id
    expect approvals_in(2).json_at("items.0.altitudes_ft") == "[15000,10500,4500]"
  })
}

test "a copy has its route's number in the new revision" {
  with_server(() => {
    (dee, _, sue) = set_up(approved: [(3, "jet")])
    east: Str = `"EAST": {"legs_to": {"MERGE": {"distance_nm": 10}}}, "NORTH":`
    expect revise(dee, 1, harbor.replace(`"NORTH":`, east)).status() == 201
    expect copy_from(sue, 1).body == counted(1, 0)

    copied = approvals_in(2)
    expect listed(copied) == "5 jet"
    expect copied.json_at("items.0.points") == `["WEST","MERGE","RW09"]`
    expect copied.json_at("items.0.altitudes_ft") == "[12000,8500,4000]"
  })
}

test "approvals whose route or class is gone are listed in order, and the others are copied" {
  with_server(() => {
    (dee, _, sue) = set_up(approved: [(3, "turboprop"), (3, "jet"), (2, "jet")])
    var smaller = json.decode<draft.Draft>(harbor)
    _ = smaller.points["MERGE"].legs_to.swap_remove("RW27")
    _ = smaller.points.swap_remove("RW27")
    _ = smaller.classes.swap_remove("turboprop")
    expect revise(dee, 1, json.encode(smaller)).status() == 201

    expect copy_from(sue, 1).body
      == counted(1, 0, `[{"route":2,"class":"jet"},{"route":3,"class":"turboprop"}]`)
    expect listed(approvals_in(2)) == "2 jet"
    expect approvals_in(2).json_at("items.0.points") == `["WEST","MERGE","RW09"]`
  })
}

test "a copy never approves an impossible route, or altitudes that break a limit" {
  with_server(() => {
    (dee, ray, sue) = set_up(approved: seven)

    // From 18,000 feet, route 2 is impossible for a jet. A turboprop needs other altitudes.
    expect revise(dee, 1, harbor.replace("15000", "18000")).status() == 201
    expect approve(ray, 2, "jet", revision: 2).status() == 409
    expect approve(ray, 1, "turboprop", revision: 2).status() == 204

    expect copy_from(sue, 1).body
      == counted(4, 1, `[{"route":2,"class":"jet"},{"route":2,"class":"turboprop"}]`)
    expect listed(approvals_in(2)) == "1 turboprop, 3 jet, 3 turboprop, 4 jet, 4 turboprop"
    expect approve(ray, 2, "turboprop", revision: 2).status() == 204
  })
}

test "approvals come from just the revision that's named, and go to just the URL's" {
  with_server(() => {
    (dee, _, sue) = set_up(approved: [(2, "jet")])
    for based_on in 1..=2 { expect revise(dee, based_on, harbor).status() == 201 }
    expect copy_from(sue, 2, to: 3).body == counted(0, 0)
    expect copy_from(sue, 1, to: 3).body == counted(1, 0)
    expect listed(approvals_in(2)) == "" and listed(approvals_in(3)) == "2 jet"
  })
}

test "a copy is refused unless a reviewer names an earlier revision, and then copies nothing" {
  with_server(() => {
    (dee, ray, _) = set_up(approved: [(2, "jet")])
    for based_on in 1..=2 { expect revise(dee, based_on, harbor).status() == 201 }
    rows_before = test_db.read_rows()

    for body in [`{}`, `{"from": null}`, `{"from": "1"}`, `{"from": 1.5}`] {
      expect ray.post("{second}/approvals/copy", body).status() == 400
    }

    for from in [-1, 0, 2, 3, 4] {
      refused = copy_from(ray, from)
      expect refused.status() == 400 and refused.text_at("field") == "from"
    }

    expect copy_from(dee, 1).status() == 403 and copy_from(admin(), 1).status() == 403
    expect copy_from(anonymous(), 1).status() == 401
    expect copy_from(ray, 1, to: 1).status() == 400
    expect copy_from(ray, 1, to: 4).status() == 404 and copy_from(ray, 4, to: 4).status() == 404
    expect copy_from(ray, 1, arrival: 2).status() == 404
    expect test_db.read_rows() == rows_before and listed(approvals_in(2)) == ""
  })
}

test "of two reviewers who copy at once, one adds the approvals and the other finds them there" {
  with_server(() => {
    (dee, ray, sue) = set_up(approved: [(2, "jet"), (3, "jet")])
    save_repair(dee)
    reviewers = [ray, sue]
    replies = simulate(only: [], () => tasks.map_index(2, i => copy_from(reviewers[i], 1).body))

    expect replies.sorted() == [counted(0, 2), counted(2, 0)]
    winner = if replies[0] == counted(2, 0) { ray_id } else { sue_id }
    expect json.decode<List<Listed>>(approvals_in(2).json_at("items")).map(item => item.reviewer_id)
      == [winner, winner]
  })
}

test "a copy that races an approval and a withdrawal counts just what it added" {
  with_server(() => {
    (dee, ray, sue) = set_up(approved: [(1, "turboprop"), (2, "jet")])
    save_repair(dee)
    replies = simulate(only: [], () => tasks.map_index(3, i => match i {
      0 => copy_from(sue, 1)
      1 => approve(ray, 1, "turboprop", revision: 2)
      else => withdraw(ray, 2, "jet")
    }))

    expect replies.map(reply => reply.status()) == [200, 204, 204]
    found = json.decode<List<Listed>>(approvals_in(2).json_at("items"))
    by_sue = found.count(item => item.reviewer_id == sue_id)
    expect replies[0].body == counted(by_sue, found.size - by_sue)
    expect found[0].altitudes_ft[1] == if found[0].reviewer_id == sue_id { 10_000 } else { 10_500 }
    expect listed(approvals_in(1)) == "1 turboprop"
  })
}

test "a retry of a copy gets the first reply, even if that was lost" {
  with_server(() => {
    (dee, _, sue) = set_up(approved: [(2, "jet"), (3, "jet")])
    expect revise(dee, 1, harbor.replace("WEST", "EAST")).status() == 201
    keyed = sue.with_header("idempotency-key", "k")
    _ = simulate(only: [:lost_reply], () => copy_from(keyed, 1))
    expect copy_from(keyed, 1).body == counted(1, 0, `[{"route":3,"class":"jet"}]`)
    expect listed(approvals_in(2)) == "4 jet"
  })
}

// ## Slow writes

// Ray's copy has read both revisions and added one approval_url, approve, withdraw, and is about to
// add another.
const slow_copy: List<Sql> = [
  "create function name_of(bigint) returns text return (select name from account where id = $1)",
  """
    create trigger linger before insert on approval for each row
    when (name_of(new.reviewer_id) = 'ray' and new.revision = 2 and new.class = 'jet')
    execute function linger()
    """,
]

type Action = approve | withdraw | copy_all

test "whatever a reviewer does during a long copy, both succeed, and the copy doesn't start again" {
  set_time_limit(120s)
  (arrival, revision): (OneOrTwo, OneOrTwo) = each((1, 1), (1, 2), (2, 2))
  action = if revision == 2 { each(Action.all) } else { each(Action.approve, Action.withdraw) }

  // The routes from NORTH are 1 and 2 in the first revision, and 3 and 4 in the second.
  (route, class) =
    each((1, SampleClass.turboprop), (2, SampleClass.jet), (2, SampleClass.turboprop))
  place = Place { arrival, revision, route: route + 2 * (revision - 1), class }
  with_lingering(slow_copy, () => {
    (dee, ray, sue) = add_staff()
    save_four_drafts(dee)
    var model = Model {}
    for original in [
      Place { arrival: 1, revision: 1, route: 1, class: :turboprop },
      Place { arrival: 1, revision: 1, route: 2, class: :jet },
      Place { arrival: 1, revision: 1, route: 3, class: :jet },
      Place { arrival: 2, revision: 1, route: 1, class: :jet },
      Place { arrival: 2, revision: 2, route: 3, class: :turboprop },
    ] {
      expect original.approve_as(sue).status() == 204
      _ = model.approve(original, sue_id)
    }

    // The copy takes longer than a request's usual 30 s. Only its own revision may be held up.
    hurried = if (arrival, revision) == (1, 2) { sue } else { sue.with_timeout(1s) }
    (by_ray, by_sue) = while_writes_are_slow(
      () => tasks.all(
        () => copy_from(ray, 1),
        () => {
          wait(500ms)
          match action {
            :approve => place.approve_as(hurried)
            :withdraw => place.withdraw_as(hurried)
            :copy_all => copy_from(hurried, 1, arrival: arrival)
          }
        },
      ),
      () => wait(40s),
    )

    expect by_ray.body == model.copy_all(1, ray_id)
    expect test_db.rows("select last_value from times_lingered") == [[some("1")]]
    match action {
      :approve => expect by_sue.status() == model.approve(place, sue_id)
      :withdraw => expect by_sue.status() == model.withdraw(place)
      :copy_all => expect by_sue.body == model.copy_all(arrival, sue_id)
    }

    model.expect_to_be_listed(ray)
  })
}
