// One of each kind of write, for the rules that hold for all of them.
import server/scenarios { Reply, TestClient, fill_in_path, served_routes }
import ../access { Role }
import ../main { with_server }
import ../samples { harbor }
import ./helpers { add_account, admin, eve_id, ray_id, revise, set_up }

with main

// A request, and a role that may send it.
pub data Sample { role: Role, method: Text, path: Text, body: Text }

pub fn Sample.send_as(self, client: TestClient) -> Reply { client.call(@method, @path, @body) }

// Returns Eve, once Harbor One has two revisions and an approval.
pub fn sample_sender(role: Role) -> TestClient {
  (dee, _, _) = set_up(approved: [(2, "jet")])
  expect revise(dee, 1, harbor).status() == 201
  add_account("eve", role)
}

// Each of these succeeds if it's sent by the `sample_sender` of its role.
pub const writes: List<Sample> = [
  (Role.admin, "POST", "/accounts", `{"name": "eve", "role": "admin"}`),
  (Role.admin, "POST", "/accounts/{ray_id}/token", `{}`),
  (Role.admin, "POST", "/accounts/{eve_id}/token", `{}`),
  (Role.designer, "POST", "/arrivals", `{"name": "Harbor Two", "draft": DRAFT}`),
  (Role.designer, "POST", "/arrivals/1/revisions", `{"based_on": 2, "draft": DRAFT}`),
  (Role.reviewer, "PUT", "/arrivals/1/revisions/1/routes/3/classes/jet/approval", `{}`),
  (Role.reviewer, "DELETE", "/arrivals/1/revisions/1/routes/2/classes/jet/approval", `{}`),
  (Role.reviewer, "POST", "/arrivals/1/revisions/2/approvals/copy", `{"from": 1}`),
].map(((role, method, path, body)) => Sample {
  role,
  method,
  path,
  body: body.replace("DRAFT", harbor),
})

// So the tests of each sample also cover a route that's added later.
test "every route that writes is among the sample writes" {
  with_server(() => {
    expect admin().get("/healthz").status() == 200
    routes = served_routes().filter(((method, _)) => method != "GET")
    expect not routes.is_empty()
    for (method, pattern) in routes {
      paths = fill_in_path(pattern, ["1", "2", "3", "jet"])
      expect writes.any(write => write.method == method and paths.has(write.path))
    }
  })
}
