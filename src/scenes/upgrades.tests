// Starting on an earlier build's database, and keeping earlier builds off this one's.
import format
import json
import sql
import server/db { Schema }
import server/scenarios { kill, start }
import server/test_db
import ../database { Migrations }
import ../draft
import ../main { with_server }
import ./helpers {
  add_account, admin, approvals_in, approve, copy_from, counted, first, is_refused, listed,
  save_repair, second, with_token,
}

with main

// Each earlier build had this many of today's migrations, and is named for what came next.
const before_approval_checks = 8   // The first release, which knew no hard limits.
const before_first_admin_rule = 9  // It could store a token for the first admin.
const before_copying = 10
const before_locks = 11

// ## Opening earlier data

// These are the rows that the first release saved for Harbor One, with route 1 approved for a
// turboprop.
const rows_from_before_hard_limits: List<Sql> = [
  "insert into account (name, role) values ('dee', 'designer'), ('ray', 'reviewer')",
  "insert into arrival (name, latest_revision) values ('Harbor One', 1)",
  """
    insert into revision (arrival_id, number, designer_id, draft) values (1, 1, 2, '\{
      "classes":\{"jet":\{"max_descent_ft_per_nm":300},"turboprop":\{"max_descent_ft_per_nm":400}},
      "points":\{
        "NORTH":\{"lowest_ft":15000,"legs_to":\{
          "MERGE":\{"distance_nm":20.00,"max_descent_ft_per_nm":\{}}}},
        "WEST":\{"lowest_ft":9000,"highest_ft":12000,"legs_to":\{
          "MERGE":\{"distance_nm":12.50,"max_descent_ft_per_nm":\{}}}},
        "MERGE":\{"legs_to":\{
          "RW09":\{"distance_nm":15.00,"max_descent_ft_per_nm":\{}},
          "RW27":\{"distance_nm":25.00,"max_descent_ft_per_nm":\{"turboprop":350}}}},
        "RW09":\{"lowest_ft":3000,"highest_ft":4000,"legs_to":\{}},
        "RW27":\{"lowest_ft":3000,"highest_ft":4000,"legs_to":\{}}}}')
    """,
  """
    insert into approval (arrival_id, revision, route, class, points, altitudes_ft, reviewer_id)
    values (1, 1, 1, 'turboprop', array['NORTH', 'MERGE', 'RW09'], array[15000, 10000, 4000], 3)
    """,
]

test "a revision from before hard limits keeps its approval and its reports, and can be repaired" {
  with_server(inserts: rows_from_before_hard_limits, () => {
    sue = add_account("sue", :reviewer)
    expect listed(sue.get("{first}/approvals")) == "1 turboprop"
    expect sue.get("{first}/routes/1/classes/jet").body
      == `{"verdict":"impossible","route":1,"points":["NORTH","MERGE","RW09"],"class":"jet",`
        + `"clashes":[{"kind":"too_steep","lowest":{"point":"NORTH","ft":15000},`
        + `"highest":{"point":"RW09","ft":4000},"shortfall_ft":500}],"relaxation":{"total_ft":500,`
        + `"changes":[{"point":"RW09","limit":"highest_ft","from":4000,"to":4500}],`
        + `"altitudes_ft":[15000,9000,4500]}}`
    expect sue.get("{first}/repair").json_at("changes")
      == `[{"point":"RW09","limit":"highest_ft","from":4000,"to":4500}]`
    expect approve(sue, 2, "jet").status() == 204
    expect listed(sue.get("{first}/approvals")) == "1 turboprop, 2 jet"
  })
}

test "an approval from before there was copying can be copied after an upgrade" {
  with_server(Migrations.steps[..before_copying], inserts: rows_from_before_hard_limits, () => {
    save_repair(add_account("don", :designer))
    expect copy_from(add_account("sue", :reviewer), 1).body == counted(1, 0)
    expect approvals_in(2).json_at("items.0.altitudes_ft") == "[15000,10000,4000]"
  })
}

test "an upgrade ends a token that was stored for the first admin, and no other" {
  inserts: List<Sql> = [
    "update account set token_hash = sha256('the first admin stored token')",
    "insert into account (name, role, token_hash) values ('ada', 'admin', sha256('the stored token of ada'))",
  ]

  with_server(Migrations.steps[..before_first_admin_rule], inserts: inserts, () => {
    expect with_token("stored", "the first admin stored token").get("/accounts").status() == 401
    expect with_token("ada", "the stored token of ada").get("/accounts").status() == 200
    expect is_refused("update account set token_hash = 'any' where id = 1")
  })
}

// ## Going back

// The migrations of an earlier build, which had the first `count` of today's.
type EarlierBuild<count> {}
EarlierBuild<count> is Schema { steps = Migrations.steps[..count] }

fn can_start<S: Schema>() -> Bool {
  var connection = test_db.of_scene()
  with db.Pool = db.new_pool() {
    connection.migrate<S>() catch _ { return false }
  }

  true
}

test "once this build has started, one from before hard limits doesn't" {
  // In this draft, hard limits fix both of the restrictions that clash.
  fixed: Sql = """
    insert into revision (arrival_id, number, designer_id, draft)
    select 1, 2, 2, jsonb_set(
      jsonb_set(draft::jsonb, '\{points,NORTH,hard_lowest_ft}', '15000'),
      '\{points,RW09,hard_highest_ft}', '4000')::json
    from revision
    """
  inserts = rows_from_before_hard_limits + [fixed]
  with_server(Migrations.steps[..before_locks], inserts: inserts, () => {
    report = "{second}/routes/1/classes/jet"
    shown = admin().get(report)
    expect shown.int_at("blocked.0.shortfall_ft") == 500 and not shown.contains("relaxation")

    kill()
    expect not can_start<EarlierBuild<before_approval_checks>>()
    expect not can_start<EarlierBuild<before_copying>>()
    expect not can_start<EarlierBuild<before_locks>>()
    expect can_start<Migrations>()
    start([])
    expect admin().get(report).body == shown.body
  })
}

// The first release's drafts had these fields.
const first_fields: List<Str> = [
  "classes", "points", "max_descent_ft_per_nm", "lowest_ft", "highest_ft", "legs_to", "distance_nm",
]

// A build skips any field that it doesn't know. So each later one needs a new migration, which
// keeps earlier builds from starting.
const later_fields: Map<Text, Text> =
  Map.of_pairs([("hard_lowest_ft", "hard_limits"), ("hard_highest_ft", "hard_limits")])

const draft_fields: List<Str> = format.names_of<draft.Draft, json.Format>()
  + format.names_of<draft.Class, json.Format>()
  + format.names_of<draft.Point, json.Format>()
  + format.names_of<draft.Leg, json.Format>()

test "no build can start that would skip a field of a stored draft" {
  with_server(() => {
    blocking = test_db.rows("select name from st_step where blocks_rollback")
    for field in draft_fields {
      if first_fields.has(field) { continue }
      expect later_fields.get(field) is some(migration) and blocking.has([some(copy migration)])
    }
  })
}
