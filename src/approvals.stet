// Reviewers approve a route of one revision for one aircraft class, or copy earlier approvals.
import error
import json { Json }
import sql { Row }
import server/db { Page, Tx }
import server/http { SignedIn }
import server/owned
import server/row_ids
import server/verbs { Verbs }
import ./access { Reviewer, User }
import ./arrivals
import ./copies { Flight, Pair }
import ./descent { Altitude }
import ./draft { Draft, Name, can_fly }
import ./inputs { NoBody, NoQuery, Only }
import ./locks
import ./routes { Route }

pub fn add_routes(edit router: http.Router<User>) {
  router.read("GET /arrivals/:arrival/revisions/:revision/approvals", list_approvals)

  // A copy may have an approval of every route for every class. On the largest draft that takes
  // some 10 s, nearly all in the database, and other writes to that revision's approvals wait.
  router.with(http.Options { time_limit: 2m }, group => {
    group.change(
      "PUT /arrivals/:arrival/revisions/:revision/routes/:route/classes/:class/approval",
      approve,
    )
    group.change(
      "DELETE /arrivals/:arrival/revisions/:revision/routes/:route/classes/:class/approval",
      withdraw,
    )
    group.with(http.Options { cpu: 5s }, inner => {
      inner.change("POST /arrivals/:arrival/revisions/:revision/approvals/copy", copy_approvals)
    })
  })
}

data Listed is Json, Row {
  route: Int,
  points: List<Text>,
  class: Text,
  altitudes_ft: List<Int>,
  reviewer_id: Int,
  approved_at: Moment,
}

fn list_approvals(
  _: SignedIn<User>,
  arrival: Int,
  revision: Int,
  paging: Only<owned.Wanted<100>>,
) -> Page<Listed> {
  _ = arrivals.find_revision(arrival, revision)
  db.page<Listed>(approvals_of(arrival, revision), "route, class", paging.value.page())
}

fn approvals_of(arrival: Int, revision: Int) -> sql.Rows<access.Approvals> {
  access.approvals().where("arrival_id = {arrival} and revision = {revision}")
}

// The revision whose routes are being approved, with its draft.
data Subject { arrival: Int, revision: Int, draft: Draft }

// A route, with its points, and the altitudes at which it's being approved for a class.
data Judged { route: Int, points: [Name], class: Name, altitudes: [Altitude] }

fn approve(
  reviewer: Reviewer,
  edit tx: Tx,
  arrival: Int,
  revision: Int,
  route: Int,
  class: Name,
  _query: NoQuery,
  _body: NoBody,
) {
  // What's saved is what the URL names.
  claim before save(by, _, subject, judged) {
    by.id == reviewer.id
      and subject.arrival == arrival
      and subject.revision == revision
      and judged.size == 1
      and judged[0].route == route
      and judged[0].class == class
  }

  claim if succeeds { save returned _ }

  // A route that can be flown isn't refused.
  claim after arrivals.find_revision_in(_, _, _) returned found {
    if routes.find(found.draft.value, route, class) is some(points)
        and any altitudes: List<Altitude> { can_fly(found.draft.value, points, class, altitudes) } {
      save called
    }
  }

  saved = arrivals.find_revision_in(edit tx, arrival, revision).draft.value
  points = error.found(routes.find(saved, route, class))
  plan = descent.plan(saved.course(points, class))
    else fail error.conflict("this class can't fly this route", code: "impossible_route")

  judged = Judged { route, points, class, altitudes: plan.altitudes }
  locks.approvals(edit tx, arrival, revision, :with_others)
  save(reviewer, edit tx, Subject { arrival, revision, draft: saved }, [judged])
}

data Source is Json { from: Int }
data Copied is Json { copied: Int, already_approved: Int, not_copied: List<Pair> }

// A retry may be shown these classes' names, since the revision that has them is never deleted.
Copied is row_ids.Searchable { skip not_copied }

fn copy_approvals(
  reviewer: Reviewer,
  edit tx: Tx,
  arrival: Int,
  revision: Int,
  _query: NoQuery,
  source: Source,
) -> Copied {
  // All that it can do to approvals is add some, for the caller, to the revision that the URL
  // names.
  claim never uses access.approvals_to_edit except [save]
  claim before save(by, _, subject, _) {
    by.id == reviewer.id
      and subject.arrival == arrival
      and subject.revision == revision
      and 1 <= source.from < revision
  }

  // It has the revision's approvals to itself before it reads any.
  claim before approvals_of(_, _) {
    any locks.approvals(_, in_arrival, number, mode) returned _ {
      in_arrival == arrival and number == revision and mode is :alone
    }
  }

  // The plan is made from this arrival's two drafts, and is what's saved and what's replied.
  claim before copies.plan(from, _, to, _) {
    (any arrivals.find_revision_in(_, in_arrival, number) returned found {
      in_arrival == arrival and number == source.from and identical(found.draft.value, from)
    })
      and any arrivals.find_revision_in(_, in_arrival, number) returned found {
        in_arrival == arrival and number == revision and identical(found.draft.value, to)
      }
  }

  claim before save(_, _, _, saving) {
    any copies.plan(_, _, _, _) returned planned {
      saving.size == planned.copies.size and every i, made in planned.copies {
        saving[i].route == made.route
          and saving[i].class == made.class
          and saving[i].altitudes == made.altitudes_ft
      }
    }
  }

  claim if succeeds { save returned _ }
  claim if succeeds {
    any copies.plan(_, _, _, _) returned planned {
      result.copied == planned.copies.size
        and result.already_approved == planned.already_approved
        and result.not_copied == planned.not_copied
    }
  }

  later = arrivals.find_revision_in(edit tx, arrival, revision).draft.value
  if not (1 <= source.from < revision) {
    fail error.with_field(error.bad_request("must be an earlier revision"), "from")
  }

  earlier = arrivals.find_revision_in(edit tx, arrival, source.from).draft.value

  // The originals need no lock, since one statement reads them all as they were at one moment.
  locks.approvals(edit tx, arrival, revision, :alone)
  originals = tx.all<Flight>("""
    select route, class, altitudes_ft from {approvals_of(arrival, source.from)}
    order by route, class
    """)
  approved = tx.all<Pair>("select route, class from {approvals_of(arrival, revision)}")

  plan = copies.plan(earlier, originals, later, Set.of(approved))
  all = routes.of_saved(later)
  judged = plan.copies.map(flight => Judged {
    route: flight.route,
    points: all[flight.route - 1],
    class: flight.class,
    altitudes: flight.altitudes_ft,
  })

  save(reviewer, edit tx, Subject { arrival, revision, draft: later }, judged)
  Copied {
    copied: plan.copies.size,
    already_approved: plan.already_approved,
    not_copied: plan.not_copied,
  }
}

data NewApproval is Row {
  arrival_id: Int,
  revision: Int,
  route: Int,
  class: Name,
  points: Route,
  altitudes_ft: List<Altitude>,
  reviewer_id: Int,
}

// If a route is already approved, the first approval stands.
fn save(reviewer: Reviewer, edit tx: Tx, subject: Subject, judged: [Judged]) {
  proved require every one in judged {
    routes.find(subject.draft, one.route, one.class) is some(points) and points == one.points
  }

  // An impossible route has no such altitudes, so it can't get here.
  proved require every one in judged {
    can_fly(subject.draft, one.points, one.class, one.altitudes)
  }

  claim if succeeds {
    after access.approvals_to_edit(_) returned _ { access.hold_token returned _ }
  }

  // Each row has its own copy of the points, so 20,000 at once wouldn't fit in a request's memory.
  for batch in judged.chunks(1_000) {
    rows = batch.map(one => NewApproval {
      arrival_id: subject.arrival,
      revision: subject.revision,
      route: one.route,
      class: one.class,
      points: one.points,
      altitudes_ft: one.altitudes,
      reviewer_id: reviewer.id,
    })

    _ = tx.insert_all(
      access.approvals_to_edit(reviewer),
      rows,
      on_conflict: "(arrival_id, revision, route, class) do nothing",
    )
  }

  access.hold_token(reviewer.by, edit tx)
}

// Any reviewer may withdraw an approval. It's 404 if there's none.
fn withdraw(
  reviewer: Reviewer,
  edit tx: Tx,
  arrival: Int,
  revision: Int,
  route: Int,
  class: Name,
  _query: NoQuery,
  _body: NoBody,
) {
  claim before access.approvals_to_edit(_) {
    any locks.approvals(_, in_arrival, number, _) returned _ {
      in_arrival == arrival and number == revision
    }
  }

  claim if succeeds {
    after access.approvals_to_edit(_) returned _ { access.hold_token returned _ }
  }

  locks.approvals(edit tx, arrival, revision, :with_others)
  tx.must_change("""
    delete from {access.approvals_to_edit(reviewer)}
    where arrival_id = {arrival} and revision = {revision} and route = {route} and class = {class}
    """)

  access.hold_token(reviewer.by, edit tx)
}
