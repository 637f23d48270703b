// Approving routes, withdrawing approvals and listing them.
import tasks
import server/scenarios { anonymous, kill, start }
import ../main { with_server }
import ../samples { harbor }
import ./approval_model { Model, OneOrTwo, Place, approve_everything, save_four_drafts }
import ./helpers {
  add_account, add_arrival, add_staff, admin, approve, copy_from, first, is_refused, listed, ray_id,
  revise, second, set_up, sue_id, withdraw,
}

with main

// ## Approving and withdrawing

test "a route that's impossible for one class can only be approved for another" {
  with_server(() => {
    (_, ray, sue) = set_up()
    refused = approve(ray, 1, "jet")
    expect refused.status() == 409 and refused.text_at("code") == "impossible_route"
    expect approve(ray, 5, "jet").status() == 404
    expect approve(ray, 1, "glider").status() == 404

    expect approve(ray, 1, "turboprop").status() == 204
    expect approve(sue, 1, "turboprop").status() == 204
    approved = ray.get("{first}/approvals")
    expect listed(approved) == "1 turboprop" and approved.int_at("items.0.reviewer_id") == ray_id
    expect approved.json_at("items.0.points") == `["NORTH","MERGE","RW09"]`
    expect approved.json_at("items.0.altitudes_ft") == "[15000,10000,4000]"
    expect is_refused("update approval set class = 'jet'")
  })
}

test "only a reviewer approves a route or withdraws an approval" {
  with_server(() => {
    (dee, ray, _) = set_up(approved: [(2, "jet"), (2, "turboprop"), (3, "jet")])
    for (client, status) in [(anonymous(), 401), (dee, 403), (admin(), 403)] {
      expect approve(client, 4, "jet").status() == status
      expect withdraw(client, 2, "jet").status() == status
    }

    expect withdraw(ray, 2, "jet").status() == 204
    expect withdraw(ray, 2, "jet").status() == 404
    expect listed(ray.get("{first}/approvals")) == "2 turboprop, 3 jet"
  })
}

test "each revision is judged and approved by its own draft" {
  with_server(() => {
    (_, ray, _) = set_up()
    don = add_account("don", :designer)
    expect revise(don, 1, harbor.replace("15000", "14500")).status() == 201
    expect approve(ray, 1, "jet", revision: 2).status() == 204
    expect approve(ray, 1, "jet", revision: 1).status() == 409
    expect withdraw(ray, 1, "jet", revision: 1).status() == 404

    expect add_arrival(don, harbor.replace("15000", "45000")).int_at("arrival") == 2
    expect approve(ray, 2, "jet", arrival: 2).status() == 409
    expect approve(ray, 2, "jet").status() == 204

    expect listed(ray.get("{first}/approvals")) == "2 jet"
    expect listed(ray.get("{second}/approvals")) == "1 jet"
    expect listed(ray.get("/arrivals/2/revisions/1/approvals")) == ""
    expect ray.get("/arrivals/1/revisions/3/approvals").status() == 404
  })
}

test "a route is approved with names that mean something to SQL, and at the ends of every range" {
  with_server(() => {
    odd = `{"classes": {"0": {"max_descent_ft_per_nm": 0}}, "points": {`
      + `"NULL": {"lowest_ft": 100000, "legs_to": {"-1": {"distance_nm": 0.01}}}, `
      + `"-1": {"legs_to": {"legs_to": {"distance_nm": 10000, "max_descent_ft_per_nm": {"0": 10000}}}}, `
      + `"legs_to": {"highest_ft": -2000}}}`
    (_, ray, _) = set_up(odd)
    expect approve(ray, 1, "0").status() == 204
    approved = ray.get("{first}/approvals")
    expect approved.json_at("items.0.points") == `["NULL","-1","legs_to"]`
    expect approved.json_at("items.0.altitudes_ft") == "[100000,100000,-2000]"
  })
}

test "each approval has the points and altitudes of the route that its URL names" {
  with_server(() => {
    (dee, ray, _) = add_staff()
    save_four_drafts(dee)
    model = approve_everything(ray)
    expect model.approved.size == 28
    model.expect_to_be_listed(ray)
  })
}

test "a withdrawal leaves the same route and class approved on other arrivals and revisions" {
  with_server(() => {
    (dee, ray, _) = add_staff()
    save_four_drafts(dee)
    var model = approve_everything(ray)
    for (arrival, revision) in [(1, 2), (2, 1), (1, 1), (2, 2)] {
      place = Place { arrival, revision, route: 2, class: :turboprop }
      expect place.withdraw_as(ray).status() == 204
      expect place.withdraw_as(ray).status() == 404
      _ = model.withdraw(place)
      model.expect_to_be_listed(ray)
    }
  })
}

// A step is about the place of the last `go`, so that many steps meet at one place.
type Step = go(Place) | approve(OneOrTwo) | withdraw(OneOrTwo) | copy_all(OneOrTwo) | restart
type Steps = List<Step> where it.size <= 16

test "the approvals agree with a plain map, whoever approves, copies and withdraws" (steps: Steps) {
  set_time_limit(120s)
  with_server(() => {
    (dee, ray, sue) = add_staff()
    save_four_drafts(dee)
    (reviewers, ids) = ([ray, sue], [ray_id, sue_id])
    var model = Model {}
    var place = Place { arrival: 1, revision: 2, route: 1, class: :jet }
    for step in steps {
      match step {
        :go(next) => place = next
        :approve(who) => {
          expect place.approve_as(reviewers[who - 1]).status() == model.approve(place, ids[who - 1])
        }
        :withdraw(who) => {
          expect place.withdraw_as(reviewers[who - 1]).status() == model.withdraw(place)
        }
        :copy_all(who) => {
          expect copy_from(reviewers[who - 1], 1, arrival: place.arrival).body
            == model.copy_all(place.arrival, ids[who - 1])
        }
        :restart => {
          kill()
          start([])
        }
      }
    }

    model.expect_to_be_listed(ray)
  })
}

// ## Pages

test "pages of approvals leave nothing out, repeat nothing, and keep to their revision" {
  with_server(() => {
    (dee, ray, _) = add_staff()
    save_four_drafts(dee)
    path: Str = "/arrivals/2/revisions/1/approvals?limit=2"
    _ = approve_everything(ray)

    // Two of these pages end between the classes of one route.
    var page = ray.get(path)
    expect listed(page) == "1 jet, 1 turboprop"
    for expected in ["2 turboprop, 3 jet", "3 turboprop, 4 jet", "4 turboprop"] {
      page = ray.get("{path}&after={page.text_at("next")}")
      expect listed(page) == expected
    }

    expect not page.contains(`"next"`)
  })
}

test "withdrawing the approvals on one page moves nothing off the next" {
  with_server(() => {
    (_, ray, _) =
      set_up(approved: [(1, "turboprop"), (2, "turboprop"), (3, "turboprop"), (4, "turboprop")])
    path = "{first}/approvals?limit=2"
    next = ray.get(path).text_at("next")
    for route in 1..=2 { expect withdraw(ray, route, "turboprop").status() == 204 }

    expect listed(ray.get("{path}&after={next}")) == "3 turboprop, 4 turboprop"
  })
}

// ## Several people at once

test "an approval that races an edit and another approval is saved once, on its own revision" {
  with_server(() => {
    (dee, ray, sue) = set_up()
    reviewers = [ray, sue]
    replies = simulate(only: [], () => tasks.map_index(3, i => {
      if i == 2 { return revise(dee, 1, harbor.replace("15000", "45000")) }
      approve(reviewers[i], 2, "jet")
    }))

    expect replies.map(reply => reply.status()) == [204, 204, 201]
    expect listed(dee.get("{first}/approvals")) == "2 jet"
    expect listed(dee.get("{second}/approvals")) == ""
    expect approve(reviewers[0], 2, "jet", revision: 2).status() == 409
  })
}

test "of two reviewers who withdraw one approval at once, just one does" {
  with_server(() => {
    (_, ray, sue) = set_up(approved: [(2, "jet"), (3, "jet")])
    reviewers = [ray, sue]
    statuses =
      simulate(only: [], () => tasks.map_index(2, i => withdraw(reviewers[i], 2, "jet").status()))
    expect statuses.sorted() == [204, 404]
    expect listed(reviewers[0].get("{first}/approvals")) == "3 jet"
  })
}
