// A plain model of the approvals on two arrivals, each with two revisions.
import json
import server/scenarios { Reply, TestClient }
import ../samples { harbor }
import ./helpers { Listed, add_arrival, approve, counted, ray_id, revise, withdraw }

pub type OneOrTwo = Int where 1 <= it <= 2
pub type RouteNumber = Int where 1 <= it <= 4
pub type SampleClass = jet | turboprop
pub data Place { arrival: OneOrTwo, revision: OneOrTwo, route: RouteNumber, class: SampleClass }

pub fn Place.approve_as(self, client: TestClient) -> Reply {
  approve(client, @route, @class.name, @revision, @arrival)
}

pub fn Place.withdraw_as(self, client: TestClient) -> Reply {
  withdraw(client, @route, @class.name, @revision, @arrival)
}

// Each second revision calls WEST "EAST", and the second arrival calls RW27 "RW04". So one number
// means another route in each of the four drafts, and each has its impossible route somewhere else.
pub fn save_four_drafts(designer: TestClient) {
  for arrival, text in [copy harbor, harbor.replace("RW27", "RW04")] {
    expect add_arrival(designer, text).status() == 201
    expect revise(designer, 1, text.replace("WEST", "EAST"), arrival: arrival + 1).status() == 201
  }
}

fn Place.points(self) -> List<Str> {
  entries: [Str; 2] = if @revision == 1 { ["NORTH", "WEST"] } else { ["EAST", "NORTH"] }
  runways: [Str; 2] = if @arrival == 1 { ["RW09", "RW27"] } else { ["RW04", "RW09"] }
  [entries[(@route - 1) / 2], "MERGE", runways[(@route - 1) % 2]]
}

// These were worked out by hand. It's none if the route is impossible.
fn Place.altitudes(self) -> List<Int>? {
  match (@points()[0] == "NORTH", @points()[2] == "RW09", @class) {
    (true, true, :jet) => none
    (true, true, :turboprop) => [15_000, 10_000, 4_000]
    (true, false, :jet) => [15_000, 11_500, 4_000]
    (true, false, :turboprop) => [15_000, 12_750, 4_000]
    (false, true, :jet) => [12_000, 8_500, 4_000]
    (false, true, :turboprop) => [12_000, 10_000, 4_000]
    (false, false, :jet) => [12_000, 11_500, 4_000]
    (false, false, :turboprop) => [12_000, 12_000, 4_000]
  }
}

// In the order that they're listed.
fn all_places() -> List<Place> {
  List.filled_by(32, i => Place {
    arrival: i / 16 + 1,
    revision: i / 8 % 2 + 1,
    route: i / 2 % 4 + 1,
    class: SampleClass.all[i % 2],
  })
}

// The approvals that there should be, each with its reviewer's id.
pub data Model { approved: Map<Place, Int> = Map() }

// These two return the right status.
pub fn Model.approve(edit self, place: Place, reviewer_id: Int) -> Int {
  if place.altitudes() is none { return 409 }
  _ = @approved.get_or_insert(place, reviewer_id)
  204
}

pub fn Model.withdraw(edit self, place: Place) -> Int {
  if @approved.swap_remove(place) is none { 404 } else { 204 }
}

// Copies an arrival's approvals from revision 1 to 2, and returns the right reply. Both revisions
// have the routes from NORTH, with the same limits, and only the first has those from WEST.
pub fn Model.copy_all(edit self, arrival: OneOrTwo, reviewer_id: Int) -> Text {
  var copied = 0, already_approved = 0, not_copied = List<Text>()
  for place in all_places() {
    if place.arrival != arrival or place.revision != 1 or not @approved.has(place) { continue }
    same = all_places().filter(other => {
      (other.arrival, other.revision, other.class) == (arrival, 2, place.class)
        and other.points() == place.points()
    })

    match same.first() {
      none => not_copied.push("\{\"route\":{place.route},\"class\":\"{place.class.name}\"}")
      some(target) if @approved.has(target) => already_approved += 1
      some(target) => {
        @approved[target] = reviewer_id
        copied += 1
      }
    }
  }

  counted(copied, already_approved, "[{not_copied.join(",")}]")
}

// The server lists these approvals for the four revisions, and no others.
pub fn Model.expect_to_be_listed(self, client: TestClient) {
  for (arrival, revision) in [(1, 1), (1, 2), (2, 1), (2, 2)] {
    var expected = List<Listed>()
    for place in all_places() {
      if place.arrival != arrival or place.revision != revision { continue }
      reviewer_id = @approved.get(place) else continue
      expected.push(Listed {
        route: place.route,
        points: place.points().map(name => copy name),
        class: place.class.name,
        altitudes_ft: place.altitudes() else panic("an impossible route was approved"),
        reviewer_id,
      })
    }

    page = client.get("/arrivals/{arrival}/revisions/{revision}/approvals")
    expect json.decode<List<Listed>>(page.json_at("items")) == expected
  }
}

// Has Ray ask for every approval there could be, and returns those that should have been saved.
pub fn approve_everything(ray: TestClient) -> Model {
  var model = Model {}
  for place in all_places() {
    expect place.approve_as(ray).status() == model.approve(place, ray_id)
  }

  model
}
