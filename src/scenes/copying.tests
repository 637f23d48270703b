// Copying an earlier revision's approvals.
import json
import sql
import tasks
import server/scenarios { anonymous, wait }
import server/test_db
import ../draft
import ../main { with_server }
import ../samples { harbor }
import ./approval_model {
  Model, OneOrTwo, Place, SampleClass, approve_everything, save_four_drafts,
}
import ./helpers {
  Listed, add_staff, admin, approvals_in, approve, copy_from, counted, listed, ray_id, revise,
  save_repair, second, set_up, sue_id, withdraw,
}
import ./slow_writes { while_writes_are_slow, with_lingering }

with main

// Every route and class of the example that's flyable.
const seven: List<(Int, Str)> = [
  (1, "turboprop"),
  (2, "jet"),
  (2, "turboprop"),
  (3, "jet"),
  (3, "turboprop"),
  (4, "jet"),
  (4, "turboprop"),
]

// ## What's copied

test "a copy has the original's altitudes, and the reviewer and the time of the copying" {
  with_server(() => {
    (dee, _, sue) = set_up(approved: seven)
    save_repair(dee)
    originals = approvals_in(1)
    expect listed(approvals_in(2)) == ""

    wait(1h)
    began = Clock.now()
    reply = copy_from(sue, 1)
    expect reply.status() == 200 and reply.body == counted(7, 0)

    copied = approvals_in(2)
    expect json.decode<List<Listed>>(copied.json_at("items"))
      == json.decode<List<Listed>>(originals.json_at("items"))
        .map(original => Listed { ..original, reviewer_id: sue_id })
    for i in 0..7 {
      expect began <= json.decode<Moment>(copied.json_at("items.{i}.approved_at")) <= Clock.now()
    }

    expect listed(copied).starts_with("1 turboprop, 2 jet")
    expect copied.json_at("items.0.altitudes_ft") == "[15000,10000,4000]"
    expect sue.get("{second}/routes/1/classes/turboprop").json_at("altitudes_ft")
      == "[15000,10500,4500]"
    expect approvals_in(1).body == originals.body
  })
}

test "copying again changes nothing, and a copy is withdrawn like any other approval" {
  with_server(() => {
    (dee, ray, sue) = set_up(approved: seven)
    save_repair(dee)
    expect copy_from(sue, 1).body == counted(7, 0)
    (originals, copied) = (approvals_in(1).body, approvals_in(2).body)

    wait(1h)
    expect copy_from(ray, 1).body == counted(0, 7) and approvals_in(2).body == copied
    expect withdraw(ray, 4, "jet", revision: 2).status() == 204
    expect approvals_in(1).body == originals
    expect copy_from(ray, 1).body == counted(1, 6)
  })
}

test "an approval that was there before the copying stands" {
  with_server(() => {
    (dee, ray, sue) = set_up(approved: seven)
    save_repair(dee)
    expect approve(ray, 1, "turboprop", revision: 2).status() == 204
    expect copy_from(sue, 1).body == counted(6, 1)
    expect approvals_in(2).int_at("items.0.reviewer_id") == ray_id
    expect approvals_in(2).json_at("items.0.altitudes_ft") == "[15000,10500,4500]"
  })
}

test "a copy has its route's number in the new revision" {
  with_server(() => {
    (dee, _, sue) = set_up(approved: [(3, "jet")])
    east: Str = `"EAST": {"legs_to": {"MERGE": {"distance_nm": 10}}}, "NORTH":`
    expect revise(dee, 1, harbor.replace(`"NORTH":`, east)).status() == 201
    expect copy_from(sue, 1).body == counted(1, 0)

    copied = approvals_in(2)
    expect listed(copied) == "5 jet"
    expect copied.json_at("items.0.points") == `["WEST","MERGE","RW09"]`
    expect copied.json_at("items.0.altitudes_ft") == "[12000,8500,4000]"
  })
}

test "approvals whose route or class is gone are listed in order, and the others are copied" {
  with_server(() => {
    (dee, _, sue) = set_up(approved: [(3, "turboprop"), (3, "jet"), (2, "jet")])
    var smaller = json.decode<draft.Draft>(harbor)
    _ = smaller.points["MERGE"].legs_to.swap_remove("RW27")
    _ = smaller.points.swap_remove("RW27")
    _ = smaller.classes.swap_remove("turboprop")
    expect revise(dee, 1, json.encode(smaller)).status() == 201

    expect copy_from(sue, 1).body
      == counted(1, 0, `[{"route":2,"class":"jet"},{"route":3,"class":"turboprop"}]`)
    expect listed(approvals_in(2)) == "2 jet"
    expect approvals_in(2).json_at("items.0.points") == `["WEST","MERGE","RW09"]`
  })
}

test "a copy never approves an impossible route, or altitudes that break a limit" {
  with_server(() => {
    (dee, ray, sue) = set_up(approved: seven)

    // From 18,000 feet, route 2 is impossible for a jet. A turboprop needs other altitudes.
    expect revise(dee, 1, harbor.replace("15000", "18000")).status() == 201
    expect approve(ray, 2, "jet", revision: 2).status() == 409
    expect approve(ray, 1, "turboprop", revision: 2).status() == 204

    expect copy_from(sue, 1).body
      == counted(4, 1, `[{"route":2,"class":"jet"},{"route":2,"class":"turboprop"}]`)
    expect listed(approvals_in(2)) == "1 turboprop, 3 jet, 3 turboprop, 4 jet, 4 turboprop"
    expect approve(ray, 2, "turboprop", revision: 2).status() == 204
  })
}

test "approvals come from just the revision that's named, and go to just the URL's" {
  with_server(() => {
    (dee, _, sue) = set_up(approved: [(2, "jet")])
    for based_on in 1..=2 { expect revise(dee, based_on, harbor).status() == 201 }
    expect copy_from(sue, 2, to: 3).body == counted(0, 0)
    expect copy_from(sue, 1, to: 3).body == counted(1, 0)
    expect listed(approvals_in(2)) == "" and listed(approvals_in(3)) == "2 jet"
  })
}

test "a copy neither reads nor adds to another arrival's approvals" {
  with_server(() => {
    (dee, ray, sue) = add_staff()
    save_four_drafts(dee)
    var model = approve_everything(ray)
    for (arrival, revision, route) in [(1, 1, 1), (1, 2, 3), (1, 2, 4), (2, 1, 3), (2, 2, 3)] {
      place = Place { arrival, revision, route, class: :turboprop }
      expect place.withdraw_as(ray).status() == 204
      _ = model.withdraw(place)
    }

    for arrival in 1..=2 {
      expect copy_from(sue, 1, arrival: arrival).body == model.copy_all(arrival, sue_id)
      model.expect_to_be_listed(ray)
    }

    expect model.approved.values().count(id => id == sue_id) == 2
  })
}

test "a copy is refused unless a reviewer names an earlier revision, and then copies nothing" {
  with_server(() => {
    (dee, ray, _) = set_up(approved: [(2, "jet")])
    for based_on in 1..=2 { expect revise(dee, based_on, harbor).status() == 201 }
    rows_before = test_db.read_rows()

    for body in [`{}`, `{"from": null}`, `{"from": "1"}`, `{"from": 1.5}`] {
      expect ray.post("{second}/approvals/copy", body).status() == 400
    }

    for from in [-1, 0, 2, 3, 4] {
      refused = copy_from(ray, from)
      expect refused.status() == 400 and refused.text_at("field") == "from"
    }

    expect copy_from(dee, 1).status() == 403 and copy_from(admin(), 1).status() == 403
    expect copy_from(anonymous(), 1).status() == 401
    expect copy_from(ray, 1, to: 1).status() == 400
    expect copy_from(ray, 1, to: 4).status() == 404 and copy_from(ray, 4, to: 4).status() == 404
    expect copy_from(ray, 1, arrival: 2).status() == 404
    expect test_db.read_rows() == rows_before and listed(approvals_in(2)) == ""
  })
}

// ## Retries and other reviewers

test "a retry of a copy gets the first reply, even if that was lost" {
  with_server(() => {
    (dee, _, sue) = set_up(approved: [(2, "jet"), (3, "jet")])
    expect revise(dee, 1, harbor.replace("WEST", "EAST")).status() == 201
    keyed = sue.with_header("idempotency-key", "k")
    _ = simulate(only: [:lost_reply], () => copy_from(keyed, 1))
    expect copy_from(keyed, 1).body == counted(1, 0, `[{"route":3,"class":"jet"}]`)
    expect listed(approvals_in(2)) == "4 jet"
  })
}

test "of two reviewers who copy at once, one adds the approvals and the other finds them there" {
  with_server(() => {
    (dee, ray, sue) = set_up(approved: [(2, "jet"), (3, "jet")])
    save_repair(dee)
    reviewers = [ray, sue]
    replies = simulate(only: [], () => tasks.map_index(2, i => copy_from(reviewers[i], 1).body))

    expect replies.sorted() == [counted(0, 2), counted(2, 0)]
    winner = if replies[0] == counted(2, 0) { ray_id } else { sue_id }
    expect json.decode<List<Listed>>(approvals_in(2).json_at("items")).map(item => item.reviewer_id)
      == [winner, winner]
  })
}

test "a copy that races an approval and a withdrawal counts just what it added" {
  with_server(() => {
    (dee, ray, sue) = set_up(approved: [(1, "turboprop"), (2, "jet")])
    save_repair(dee)
    replies = simulate(only: [], () => tasks.map_index(3, i => match i {
      0 => copy_from(sue, 1)
      1 => approve(ray, 1, "turboprop", revision: 2)
      else => withdraw(ray, 2, "jet")
    }))

    expect replies.map(reply => reply.status()) == [200, 204, 204]
    found = json.decode<List<Listed>>(approvals_in(2).json_at("items"))
    by_sue = found.count(item => item.reviewer_id == sue_id)
    expect replies[0].body == counted(by_sue, found.size - by_sue)
    expect found[0].altitudes_ft[1] == if found[0].reviewer_id == sue_id { 10_000 } else { 10_500 }
    expect listed(approvals_in(1)) == "1 turboprop"
  })
}

// Ray's copy has read both revisions and added one approval_url, approve, withdraw, and is about to
// add another.
const slow_copy: List<Sql> = [
  "create function name_of(bigint) returns text return (select name from account where id = $1)",
  """
    create trigger linger before insert on approval for each row
    when (name_of(new.reviewer_id) = 'ray' and new.revision = 2 and new.class = 'jet')
    execute function linger()
    """,
]

type Action = approve | withdraw | copy_all

test "whatever a reviewer does during a long copy, both succeed, and the copy doesn't start again" {
  set_time_limit(120s)
  (arrival, revision): (OneOrTwo, OneOrTwo) = each((1, 1), (1, 2), (2, 2))
  action = if revision == 2 { each(Action.all) } else { each(Action.approve, Action.withdraw) }

  // The routes from NORTH are 1 and 2 in the first revision, and 3 and 4 in the second.
  (route, class) =
    each((1, SampleClass.turboprop), (2, SampleClass.jet), (2, SampleClass.turboprop))
  place = Place { arrival, revision, route: route + 2 * (revision - 1), class }
  with_lingering(slow_copy, () => {
    (dee, ray, sue) = add_staff()
    save_four_drafts(dee)
    var model = Model {}
    for original in [
      Place { arrival: 1, revision: 1, route: 1, class: :turboprop },
      Place { arrival: 1, revision: 1, route: 2, class: :jet },
      Place { arrival: 1, revision: 1, route: 3, class: :jet },
      Place { arrival: 2, revision: 1, route: 1, class: :jet },
      Place { arrival: 2, revision: 2, route: 3, class: :turboprop },
    ] {
      expect original.approve_as(sue).status() == 204
      _ = model.approve(original, sue_id)
    }

    // The copy takes longer than a request's usual 30 s. Only its own revision may be held up.
    hurried = if (arrival, revision) == (1, 2) { sue } else { sue.with_timeout(1s) }
    (by_ray, by_sue) = while_writes_are_slow(
      () => tasks.all(
        () => copy_from(ray, 1),
        () => {
          wait(500ms)
          match action {
            :approve => place.approve_as(hurried)
            :withdraw => place.withdraw_as(hurried)
            :copy_all => copy_from(hurried, 1, arrival: arrival)
          }
        },
      ),
      () => wait(40s),
    )

    expect by_ray.body == model.copy_all(1, ray_id)
    expect test_db.rows("select last_value from times_lingered") == [[some("1")]]
    match action {
      :approve => expect by_sue.status() == model.approve(place, sue_id)
      :withdraw => expect by_sue.status() == model.withdraw(place)
      :copy_all => expect by_sue.body == model.copy_all(arrival, sue_id)
    }

    model.expect_to_be_listed(ray)
  })
}
