// Reviewers approve a route of one revision for one aircraft class, or copy earlier approvals.
import error
import json { Json }
import sql { Row }
import server/db { Page, Tx }
import server/http { SignedIn }
import server/owned
import server/row_ids
import server/verbs { Verbs }
import ./access { Reviewer, User }
import ./arrivals
import ./copies { Flight, Pair }
import ./descent { Altitude }
import ./draft { Draft, Name, can_fly }
import ./routes { Route }

pub fn add_routes(edit router: http.Router<User>) {
  router.read("GET /arrivals/:arrival/revisions/:revision/approvals", list_approvals)
  router.change(
    "PUT /arrivals/:arrival/revisions/:revision/routes/:route/classes/:class/approval",
    approve,
  )
  router.change(
    "DELETE /arrivals/:arrival/revisions/:revision/routes/:route/classes/:class/approval",
    withdraw,
  )
  router.change("POST /arrivals/:arrival/revisions/:revision/approvals/copy", copy_approvals)
}

data Approval is Json, Row {
  route: Int,
  points: List<Text>,
  class: Text,
  altitudes_ft: List<Int>,
  reviewer_id: Int,
  approved_at: Moment,
}

fn list_approvals(
  _: SignedIn<User>,
  arrival: Int,
  revision: Int,
  paging: owned.Wanted<100>,
) -> Page<Approval> {
  _ = arrivals.find_revision(arrival, revision)
  db.page<Approval>(approvals_of(arrival, revision), "route, class", paging.page())
}

fn approvals_of(arrival: Int, revision: Int) -> sql.Rows<access.Approvals> {
  access.approvals().where("arrival_id = {arrival} and revision = {revision}")
}

// What's being approved. `draft` is the revision's, and `points` are the route's.
data Subject { arrival: Int, revision: Int, draft: Draft, route: Int, points: Route, class: Name }

fn approve(reviewer: Reviewer, edit tx: Tx, arrival: Int, revision: Int, route: Int, class: Name) {
  // What's saved is what the URL names.
  claim before save(by, _, subject, _) {
    by.id == reviewer.id
      and subject.arrival == arrival
      and subject.revision == revision
      and subject.route == route
      and subject.class == class
  }

  claim if succeeds { save returned _ }

  // A route that can be flown isn't refused.
  claim after arrivals.find_revision_in(_, _, _) returned found {
    if routes.find(found.draft.value, route, class) is some(points)
        and any altitudes: List<Altitude> { can_fly(found.draft.value, points, class, altitudes) } {
      save called
    }
  }

  saved = arrivals.find_revision_in(edit tx, arrival, revision).draft.value
  points = error.found(routes.find(saved, route, class))
  plan = descent.plan(saved.course(points, class))
    else fail error.conflict("this class can't fly this route", code: "impossible_route")

  subject = Subject { arrival, revision, draft: saved, route, points, class }
  save(reviewer, edit tx, subject, plan.altitudes)
}

data Source is Json { from: Int }
data Copied is Json { copied: Int, already_approved: Int, not_copied: List<Pair> }

// A retry may be shown these classes' names, since the revision that has them is never deleted.
Copied is row_ids.Searchable { skip not_copied }

fn copy_approvals(
  reviewer: Reviewer,
  edit tx: Tx,
  arrival: Int,
  revision: Int,
  source: Source,
) -> Copied {
  later = arrivals.find_revision_in(edit tx, arrival, revision).draft.value
  if not (1 <= source.from < revision) {
    fail error.with_field(error.bad_request("must be an earlier revision"), "from")
  }

  earlier = arrivals.find_revision_in(edit tx, arrival, source.from).draft.value
  originals = tx.all<Flight>("""
    select route, class, altitudes_ft from {approvals_of(arrival, source.from)}
    order by route, class
    """)
  approved = tx.all<Pair>("select route, class from {approvals_of(arrival, revision)}")

  plan = copies.plan(earlier, originals, later, Set.of(approved))
  all = routes.of_saved(later)
  for flight in plan.copies {
    (route, class) = (flight.route, flight.class)
    subject = Subject { arrival, revision, draft: later, route, points: all[route - 1], class }
    save(reviewer, edit tx, subject, flight.altitudes_ft)
  }

  Copied {
    copied: plan.copies.size,
    already_approved: plan.already_approved,
    not_copied: plan.not_copied,
  }
}

// If the route is already approved, the first approval stands.
fn save(reviewer: Reviewer, edit tx: Tx, subject: Subject, altitudes: List<Altitude>) {
  proved require routes.find(subject.draft, subject.route, subject.class) == subject.points

  // An impossible route has no such altitudes, so it can't get here.
  proved require can_fly(subject.draft, subject.points, subject.class, altitudes)

  tx.execute("""
    insert into {access.approvals_to_edit(reviewer)}
      (arrival_id, revision, route, class, points, altitudes_ft, reviewer_id)
    values (
      {subject.arrival}, {subject.revision}, {subject.route}, {subject.class},
      {subject.points}::text[], {altitudes}::bigint[], {reviewer.id})
    on conflict (arrival_id, revision, route, class) do nothing
    """)
}

// Any reviewer may withdraw an approval. It's 404 if there's none.
fn withdraw(reviewer: Reviewer, edit tx: Tx, arrival: Int, revision: Int, route: Int, class: Name) {
  tx.must_change("""
    delete from {access.approvals_to_edit(reviewer)}
    where arrival_id = {arrival} and revision = {revision} and route = {route} and class = {class}
    """)
}
