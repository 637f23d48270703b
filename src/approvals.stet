// Reviewers approve a route of one revision for one aircraft class, or copy earlier approvals.
import error
import json { Json }
import sql { Row }
import server/db { Page, Tx }
import server/http { SignedIn }
import server/owned
import server/row_ids
import server/verbs { Verbs }
import ./access { Reviewer, User }
import ./arrivals
import ./copies { Pair }
import ./descent { Altitude }
import ./draft { Draft, Name, can_fly, is_flyable }
import ./inputs { NoBody, NoQuery, Only }
import ./locks
import ./routes { Route }

pub fn add_routes(edit router: http.Router<User>) {
  router.read("GET /arrivals/:arrival/revisions/:revision/approvals", list_approvals)

  // A copy may have an approval of every route for every class. On the largest draft that takes
  // some 10 s, nearly all in the database, and other writes to that revision's approvals wait.
  router.with(http.Options { time_limit: 2m }, group => {
    group.change(
      "PUT /arrivals/:arrival/revisions/:revision/routes/:route/classes/:class/approval",
      approve,
    )
    group.change(
      "DELETE /arrivals/:arrival/revisions/:revision/routes/:route/classes/:class/approval",
      withdraw,
    )
    group.with(http.Options { cpu: 5s }, inner => {
      inner.change("POST /arrivals/:arrival/revisions/:revision/approvals/copy", copy_approvals)
    })
  })
}

// A route, by its number in one revision, is approved for a class at these altitudes. Its points
// are left out, since a copy's 20,000 approvals wouldn't fit in a request's memory with them.
pub data Approval { route: Int, class: Name, altitudes_ft: List<Altitude> }
pub Approval is Row

fn of_revision(arrival: Int, revision: Int) -> sql.Where<access.Approvals> {
  "arrival_id = {arrival} and revision = {revision}"
}

fn approvals_of(arrival: Int, revision: Int) -> sql.Rows<access.Approvals> {
  access.approvals().where(of_revision(arrival, revision))
}

// ## Listing

// The reply's members, in their order.
data Listed is Json, Row {
  route: Int,
  points: List<Text>,
  class: Text,
  altitudes_ft: List<Int>,
  reviewer_id: Int,
  approved_at: Moment,
}

fn list_approvals(
  _: SignedIn<User>,
  arrival: Int,
  revision: Int,
  paging: Only<owned.Wanted<100>>,
) -> Page<Listed> {
  _ = arrivals.find_revision(arrival, revision)
  db.page<Listed>(approvals_of(arrival, revision), "route, class", paging.value.page())
}

// ## Approving

// The revision whose routes are being approved. `routes` are its draft's, which are listed just
// once.
type Subject {
  pub readonly arrival: Int,
  pub readonly revision: Int,
  pub readonly draft: Draft,
  routes: List<Route>,
}
  claim @routes == routes.of_saved(@draft) and routes.lists_the_routes(@draft, @routes)

fn Subject.new(arrival: Int, revision: Int, take draft: Draft) -> Subject {
  all = routes.of_saved(draft)
  Subject { arrival, revision, draft, routes: all }
}

fn approve(
  reviewer: Reviewer,
  edit tx: Tx,
  arrival: Int,
  revision: Int,
  route: Int,
  class: Name,
  _query: NoQuery,
  _body: NoBody,
) {
  // What's saved is what the URL names.
  claim before save(by, _, subject, saving) {
    by.id == reviewer.id
      and subject.arrival == arrival
      and subject.revision == revision
      and saving.size == 1
      and saving[0].route == route
      and saving[0].class == class
  }

  claim if succeeds { save returned _ }

  // A route that can be flown isn't refused.
  claim after arrivals.find_revision_in(_, _, _) returned found {
    if routes.find(found.draft.value, route, class) is some(points)
        and is_flyable(found.draft.value, points, class) {
      save called
    }
  }

  saved = arrivals.find_revision_in(edit tx, arrival, revision).draft.value
  if route < 1 or not saved.classes.has(class) { fail error.not_found() }

  subject = Subject(arrival, revision, saved)
  points = error.found(subject.routes.get(route - 1))
  plan = descent.plan(subject.draft.course(points, class))
    else fail error.conflict("this class can't fly this route", code: "impossible_route")

  locks.approvals(edit tx, arrival, revision, :with_others)
  save(reviewer, edit tx, subject, [Approval { route, class, altitudes_ft: plan.altitudes }])
}

// ## Copying

data Source is Json { from: Int }
data Copied is Json { copied: Int, already_approved: Int, not_copied: List<Pair> }

// A retry may be shown these classes' names, since the revision that has them is never deleted.
Copied is row_ids.Searchable { skip not_copied }

spec fn Copied.counts_the_outcome(self) -> Bool {
  any copies.decide returned outcome {
    @copied == outcome.copies.size
      and @already_approved == outcome.already_approved
      and @not_copied == outcome.not_copied
  }
}

fn copy_approvals(
  reviewer: Reviewer,
  edit tx: Tx,
  arrival: Int,
  revision: Int,
  _query: NoQuery,
  source: Source,
) -> Copied {
  // All that it does to approvals is add the copies that were decided on, for the caller, to the
  // URL's revision.
  claim never uses access.approvals_to_edit except [save]
  claim before save(by, _, subject, saving) {
    by.id == reviewer.id
      and (subject.arrival, subject.revision) == (arrival, revision)
      and 1 <= source.from < revision
      and any copies.decide returned outcome { saving == outcome.copies }
  }

  // That's decided from this arrival's two drafts, once no one else can change the counts.
  claim before approvals_of(_, _) { locks.has_approvals_alone(arrival, revision) }
  claim before copies.decide(from, _, to, _, _) {
    arrivals.was_read_in(arrival, source.from, from) and arrivals.was_read_in(arrival, revision, to)
  }

  claim if succeeds { save returned _ and result.counts_the_outcome() }

  later = arrivals.find_revision_in(edit tx, arrival, revision).draft.value
  if not (1 <= source.from < revision) {
    fail error.with_field(error.bad_request("must be an earlier revision"), "from")
  }

  earlier = arrivals.find_revision_in(edit tx, arrival, source.from).draft.value

  // The originals need no lock, since one statement reads them all as they were at one moment.
  locks.approvals(edit tx, arrival, revision, :alone)
  originals = tx.all<Approval>("""
    select route, class, altitudes_ft from {approvals_of(arrival, source.from)}
    order by route, class
    """)
  approved = tx.all<Pair>("select route, class from {approvals_of(arrival, revision)}")

  subject = Subject(arrival, revision, later)
  outcome = copies.decide(earlier, originals, subject.draft, subject.routes, Set.of(approved))
  save(reviewer, edit tx, subject, outcome.copies)
  Copied {
    copied: outcome.copies.size,
    already_approved: outcome.already_approved,
    not_copied: outcome.not_copied,
  }
}

// ## Saving and withdrawing

data NewRow is Row {
  arrival_id: Int,
  revision: Int,
  approval: Approval,
  points: Route,
  reviewer_id: Int,
}

fn Subject.row_for(self, approval: Approval, reviewer_id: Int) -> NewRow {
  claim if routes.find(@draft, approval.route, approval.class) is some(points) {
    result.points == points
  }

  points = @routes[approval.route - 1]
  NewRow { arrival_id: @arrival, revision: @revision, approval, points, reviewer_id }
}

// If a route is already approved, the first approval stands.
fn save(reviewer: Reviewer, edit tx: Tx, subject: Subject, approvals: [Approval]) {
  // An impossible route has no such altitudes, so it can't get here.
  proved require every one in approvals {
    routes.find(subject.draft, one.route, one.class) is some(points)
      and can_fly(subject.draft, points, one.class, one.altitudes_ft)
  }

  // Each row has its own copy of the points, so 20,000 at once wouldn't fit in a request's memory.
  for batch in approvals.chunks(1_000) {
    _ = tx.insert_all(
      access.approvals_to_edit(reviewer),
      batch.map(approval => subject.row_for(approval, reviewer.id)),
      on_conflict: "(arrival_id, revision, route, class) do nothing",
    )
  }

  access.check_token_at_end(reviewer.by, edit tx)
}

// Any reviewer may withdraw an approval. It's 404 if there's none.
fn withdraw(
  reviewer: Reviewer,
  edit tx: Tx,
  arrival: Int,
  revision: Int,
  route: Int,
  class: Name,
  _query: NoQuery,
  _body: NoBody,
) {
  claim before access.approvals_to_edit(_) { locks.has_approvals(arrival, revision) }

  locks.approvals(edit tx, arrival, revision, :with_others)
  tx.must_change("""
    delete from {access.approvals_to_edit(reviewer).where(of_revision(arrival, revision))}
    where route = {route} and class = {class}
    """)

  access.check_token_at_end(reviewer.by, edit tx)
}
