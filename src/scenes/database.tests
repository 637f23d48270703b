// What the database refuses by itself, when a statement is sent straight to it.
import ../access { first_admin_id }
import ../main { with_server }
import ../samples { harbor }
import ./helpers { approvals_in, dee_id, is_refused, listed, ray_id, revise, set_up }

with main

test "the database refuses to change or delete a revision" {
  with_server(() => {
    _ = set_up()
    expect is_refused("update revision set draft = '\{}'")
    expect is_refused("delete from revision")
    expect not is_refused("update arrival set name = 'Harbor Two'")
  })
}

// An approval of the first arrival. Its arrays are as Postgres writes them, so they can be
// malformed.
data Inserted {
  points: Text = `{WEST,MERGE,RW09}`,
  altitudes: Text,
  class: Text = "jet",
  revision: Int = 1,
  reviewer_id: Int = ray_id,
}

// Adds the rows straight to the database, by one statement, and returns false if that's refused.
fn can_insert(rows: [Inserted]) -> Bool {
  not is_refused("""
    insert into approval (arrival_id, revision, route, class, points, altitudes_ft, reviewer_id)
    select 1, revision, (select count(*) from approval) + place, class, points::text[],
      altitudes::bigint[], reviewer_id
    from unnest(
      {rows.map(row => row.revision)}::bigint[], {rows.map(row => row.class)}::text[],
      {rows.map(row => row.points)}::text[], {rows.map(row => row.altitudes)}::text[],
      {rows.map(row => row.reviewer_id)}::bigint[]
    ) with ordinality as added (revision, class, points, altitudes, reviewer_id, place)
    """)
}

test "the database refuses an approval whose altitudes don't fly a whole route of its revision" {
  with_server(() => {
    (dee, _, _) = set_up()
    slower = harbor.replace("12.5", `12.57, "max_descent_ft_per_nm": {"jet": 218}`)
    expect revise(dee, 1, slower).status() == 201

    for (revision, class, altitudes, is_allowed) in [
      // Each limit from WEST to RW09 can be met to the foot, and no further.
      (1, "jet", `{12000,8250,3750}`, true),
      (1, "jet", `{12000,8249,3750}`, false),
      (1, "jet", `{12000,8250,3749}`, false),
      (1, "turboprop", `{12000,8249,3749}`, true),
      (1, "turboprop", `{9000,9000,3000}`, true),
      (1, "turboprop", `{9000,9001,4000}`, false),
      (1, "turboprop", `{8999,8000,3000}`, false),
      (1, "turboprop", `{12001,9000,4000}`, false),
      (1, "turboprop", `{9000,8000,2999}`, false),
      (1, "turboprop", `{9000,8000,4001}`, false),
      (1, "glider", `{9000,8000,4000}`, false),
      // In the second revision, a jet can lose only 2,740.26 feet on the first leg.
      (2, "jet", `{11000,8260,4000}`, true),
      (2, "jet", `{11000,8259,4000}`, false),
      (1, "jet", `{11000,8259,4000}`, true),
      (2, "turboprop", `{11000,8259,4000}`, true),
    ] {
      expect can_insert([Inserted { altitudes, class, revision }]) == is_allowed
    }

    for (points, altitudes) in [
      // An impossible route can't be let in by parts.
      (`{NORTH,MERGE,RW09}`, `{15000,9000,4000}`),
      (`{NORTH,MERGE,RW09}`, `{15000,9000}`),
      (`{NORTH,MERGE}`, `{15000,9000}`),
      (`{MERGE,RW09}`, `{8000,4000}`),
      (`{NORTH,RW09}`, `{15000,4000}`),
      (`{}`, `{}`),
      // These have an altitude too many, and a point that isn't the draft's.
      (`{WEST,MERGE,RW09}`, `{9000,8000,4000,4000}`),
      (`{EAST,MERGE,RW09}`, `{9000,8000,4000}`),
    ] {
      expect not can_insert([Inserted { points, altitudes }])
    }
  })
}

test "the database refuses one bad approval among good ones" {
  with_server(() => {
    (dee, _, _) = set_up()
    expect revise(dee, 1, harbor.replace("12000", "11000")).status() == 201

    others = [1, 2].map(revision => Inserted { altitudes: `{10000,7000,3500}`, revision })
    good = Inserted { altitudes: `{12000,8500,4000}` }
    expect can_insert(others + [good])
    expect not can_insert(others + [Inserted { ..good, revision: 2 }])
    expect not can_insert(others + [Inserted { ..good, class: "glider" }])
    expect not can_insert(others + [Inserted { ..good, reviewer_id: dee_id }])

    west: Str = `{WEST,MERGE,RW09}`
    for (points, altitudes) in [
      (west, `{12001,8500,4000}`),
      (west, `{8999,7000,4000}`),
      (west, `{12000,8249,4000}`),
      (west, `{9000,4000,4000}`),
      (`{WEST,MERGE,RW27}`, `{9000,9001,4000}`),
      (`{MERGE,RW09}`, `{7000,3500}`),
      (`{WEST,MERGE}`, `{10000,7000}`),
      (`{WEST,MERGE,RW09,NULL}`, `{10000,7000,3500,3500}`),
      (west, `{10000,NULL,3500}`),
      (west, `{10000,7000}`),
      (west, `[2:4]={10000,7000,3500}`),
      (west, `{{10000,7000,3500}}`),
    ] {
      expect not can_insert(others + [Inserted { points, altitudes }])
    }

    expect listed(approvals_in(1)) == "1 jet, 3 jet" and listed(approvals_in(2)) == "2 jet"
  })
}

test "the database refuses an approval in the name of an admin or a designer" {
  with_server(() => {
    _ = set_up()
    for reviewer_id in [first_admin_id, dee_id, ray_id] {
      expect can_insert([Inserted { altitudes: `{9000,8000,4000}`, reviewer_id }])
        == (reviewer_id == ray_id)
    }
  })
}
