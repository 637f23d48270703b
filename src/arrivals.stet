// Designers save arrivals. Each draft is kept as a numbered revision, which never changes.
import error
import json { Json }
import sql { Row }
import server/db { Page, Tx }
import server/http { Created, SignedIn }
import server/owned
import server/row
import server/verbs { Verbs }
import ./access { Designer, User }
import ./draft { Draft }
import ./inputs { NoQuery, Only }
import ./routes { Flaw }

pub fn add_routes(edit router: http.Router<User>) {
  router.read("GET /arrivals", list_arrivals)
  router.change("POST /arrivals", add_arrival)
  router.change("POST /arrivals/:arrival/revisions", revise)
  router.read("GET /arrivals/:arrival/revisions/:revision", show_revision)
}

data Arrival is Json, Row { id: Int, name: Text, latest_revision: Int }

fn list_arrivals(_: SignedIn<User>, paging: Only<owned.Wanted<100>>) -> Page<Arrival> {
  db.page<Arrival>(access.arrivals(), "id", paging.value.page())
}

type Title = Text where 1 <= it.char_count() <= 100
data NewArrival is Json { name: Title, draft: Draft }
data Saved is Json { arrival: Int, revision: Int, route_count: Int }

fn add_arrival(
  designer: Designer,
  edit tx: Tx,
  _query: NoQuery,
  new: NewArrival,
) -> Created<Saved> {
  arrival = row.required(tx.execute_one<Int>("""
    insert into {access.arrivals_to_edit(designer)} (name, latest_revision) values ({new.name}, 1)
    returning id
    """))

  Created(save_revision(designer, edit tx, arrival, 1, new.draft))
}

data NewRevision is Json { based_on: Int, draft: Draft }

// The designer says which revision they started from, so they can't undo a colleague's work unseen.
fn revise(
  designer: Designer,
  edit tx: Tx,
  arrival: Int,
  _query: NoQuery,
  new: NewRevision,
) -> Created<Saved> {
  arrivals = access.arrivals_to_edit(designer)
  current = error.found(tx.find_for_update<Arrival>(arrivals, arrival))
  if new.based_on != current.latest_revision {
    fail error.conflict("based_on isn't the latest revision", code: "stale_revision")
  }

  number = current.latest_revision + 1
  tx.must_change("update {arrivals} set latest_revision = {number} where id = {arrival}")
  Created(save_revision(designer, edit tx, arrival, number, new.draft))
}

// A draft with impossible routes is saved, so that it can be reviewed. One with a flaw isn't.
fn save_revision(
  designer: Designer,
  edit tx: Tx,
  arrival: Int,
  number: Int,
  draft: Draft,
) -> Saved {
  claim before access.revisions_to_add(_) { routes.all(draft) returned _ }

  found = routes.all(draft) catch flaw { fail refusal(flaw) }
  tx.execute("""
    insert into {access.revisions_to_add(designer)} (arrival_id, number, draft, designer_id)
    values ({arrival}, {number}, {json.AsText(draft)}, {designer.id})
    """)

  access.check_token_at_end(designer.by, edit tx)
  Saved { arrival, revision: number, route_count: found.size }
}

fn refusal(flaw: Flaw) -> error.Error {
  match flaw {
    :unknown_point(from, to) => error.with_field(
      error.bad_request("isn't one of the draft's points", code: "unknown_point"),
      "draft.points.{from}.legs_to.{to}",
    )
    :unknown_class(from, to, class) => error.with_field(
      error.bad_request("isn't one of the draft's classes", code: "unknown_class"),
      "draft.points.{from}.legs_to.{to}.max_descent_ft_per_nm.{class}",
    )
    :unconnected(point) => error.with_field(
      error.bad_request("isn't on any leg", code: "unconnected"),
      "draft.points.{point}",
    )
    :loops(point) => error.with_field(
      error.bad_request("is on a loop, or can only be reached from one", code: "loop"),
      "draft.points.{point}",
    )
    :too_many_routes => error.with_field(
      error.bad_request("make more than 1,000 routes", code: "too_many_routes"),
      "draft.points",
    )
  }
}

pub data Revision { designer_id: Int, saved_at: Moment, draft: json.AsText<Draft> }
pub Revision is Json
pub Revision is Row

fn show_revision(_: SignedIn<User>, arrival: Int, revision: Int, _query: NoQuery) -> Revision {
  find_revision(arrival, revision)
}

// These two fail with 404 if there's no such revision.
pub fn find_revision(arrival: Int, revision: Int) -> Revision {
  error.found(db.one<Revision>(select_revision(arrival, revision)))
}

pub fn find_revision_in(edit tx: Tx, arrival: Int, revision: Int) -> Revision {
  error.found(tx.one<Revision>(select_revision(arrival, revision)))
}

// For claims: this is the draft that `find_revision_in` returned for that arrival and revision.
pub spec fn was_read_in(arrival: Int, revision: Int, draft: Draft) -> Bool {
  any find_revision_in(_, in_arrival, number) returned found {
    in_arrival == arrival and number == revision and identical(found.draft.value, draft)
  }
}

fn select_revision(arrival: Int, revision: Int) -> sql.Statement<Revision> {
  "select * from {access.revisions()} where arrival_id = {arrival} and number = {revision}"
}
