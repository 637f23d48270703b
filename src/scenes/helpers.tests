// What the scenes share: the people who call the server, their requests, and how to read the
// replies.
import json
import sql
import server/db
import server/scenarios { Reply, TestClient, as_user }
import server/test_db
import ../access { Role }
import ../main { admin_token }
import ../samples { harbor }

// ## People

pub fn with_token(name: Str, token: Str) -> TestClient {
  as_user(name).with_header("authorization", "Bearer {token}")
}

pub fn admin() -> TestClient { with_token("admin", admin_token) }

pub fn add_account(name: Str, role: Role) -> TestClient {
  body = json.object().put("name", name).put("role", role.name).finish()
  with_token(name, admin().post("/accounts", body).text_at("token"))
}

// A scene adds these accounts first and in this order, so they have these ids. Eve comes after the
// staff, with whichever role the scene needs.
pub const dee_id = 2
pub const ray_id = 3
pub const sue_id = 4
pub const eve_id = 5

// Returns Dee, who's a designer, and Ray and Sue, who are reviewers.
pub fn add_staff() -> (TestClient, TestClient, TestClient) {
  (add_account("dee", :designer), add_account("ray", :reviewer), add_account("sue", :reviewer))
}

// ## Requests

pub fn replace_token(id: Int, by: TestClient = admin()) -> Reply {
  by.post("/accounts/{id}/token", "")
}

// The first arrival's first two revisions.
pub const first: Str = "/arrivals/1/revisions/1"
pub const second: Str = "/arrivals/1/revisions/2"

pub fn add_arrival(client: TestClient, draft: Str, name: Str = "Sample") -> Reply {
  client.post("/arrivals", "\{\"name\": {json.quote(name)}, \"draft\": {draft}}")
}

pub fn revise(client: TestClient, based_on: Int, draft: Str, arrival: Int = 1) -> Reply {
  client.post("/arrivals/{arrival}/revisions", "\{\"based_on\": {based_on}, \"draft\": {draft}}")
}

pub fn save_repair(designer: TestClient) {
  expect revise(designer, 1, designer.get("{first}/repair").json_at("draft")).status() == 201
}

pub fn approval_url(route: Int, class: Str, revision: Int = 1, arrival: Int = 1) -> Text {
  "/arrivals/{arrival}/revisions/{revision}/routes/{route}/classes/{class}/approval"
}

pub fn approve(
  client: TestClient,
  route: Int,
  class: Str,
  revision: Int = 1,
  arrival: Int = 1,
) -> Reply {
  client.put(approval_url(route, class, revision, arrival), "")
}

pub fn withdraw(
  client: TestClient,
  route: Int,
  class: Str,
  revision: Int = 1,
  arrival: Int = 1,
) -> Reply {
  client.delete(approval_url(route, class, revision, arrival))
}

pub fn copy_from(client: TestClient, from: Int, to: Int = 2, arrival: Int = 1) -> Reply {
  client.post("/arrivals/{arrival}/revisions/{to}/approvals/copy", "\{\"from\": {from}}")
}

pub fn approvals_in(revision: Int) -> Reply {
  admin().get("/arrivals/1/revisions/{revision}/approvals")
}

// Returns the staff, once Dee has saved the draft as arrival 1, and Ray has approved these of its
// routes and classes.
pub fn set_up(
  draft: Str = harbor,
  approved: [(Int, Str)] = [],
) -> (TestClient, TestClient, TestClient) {
  (dee, ray, sue) = add_staff()
  expect add_arrival(dee, draft).status() == 201
  for (route, class) in approved { expect approve(ray, route, class).status() == 204 }
  (dee, ray, sue)
}

// ## Replies

// The route and the class of each item on a page.
pub fn listed(page: Reply) -> Text {
  List
    .filled_by(page.int_at("items.size"), i => {
      "{page.int_at("items.{i}.route")} {page.text_at("items.{i}.class")}"
    })
    .join(", ")
}

// The id of each item on a page.
pub fn ids_on(page: Reply) -> List<Int> {
  List.filled_by(page.int_at("items.size"), i => page.int_at("items.{i}.id"))
}

pub data Listed is json.Json {
  route: Int,
  points: List<Text>,
  class: Text,
  altitudes_ft: List<Int>,
  reviewer_id: Int,
}

// The body of a copy's reply.
pub fn counted(copied: Int, already_approved: Int, not_copied: Str = "[]") -> Text {
  "\{\"copied\":{copied},\"already_approved\":{already_approved},\"not_copied\":{not_copied}}"
}

// ## The database

// Sends a statement straight to the database, as a faulty route or another program might.
pub fn is_refused(statement: sql.Statement) -> Bool {
  with db.Pool = db.new_pool(), db.Db = test_db.of_scene() {
    _ = db.execute(statement) catch _ { return true }
  }

  false
}
