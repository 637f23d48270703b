// The tables, and the rules that the database keeps about them.
import server/db
import server/db_rules
import server/idempotency_sql

pub type Migrations {}

// At startup the server runs any of these that it hasn't run before. To change a table, add a step
// at the end, and never edit one that has run.
pub Migrations is db.Schema {
  steps = [
    // Another app has another id, so neither starts on the other's database.
    db.app_id("ad09949fc41d6be0"),
    idempotency_sql.create_table,
    db.step(
      "create_account",
      """
        create table account (
          id bigserial primary key,
          name text not null,
          role text not null check (role in ('designer', 'reviewer', 'admin')),
          token_hash bytea unique);
        insert into account (name, role) values ('admin', 'admin')
        """,
    ),
    db.step(
      "create_arrival",
      """
        create table arrival (
          id bigserial primary key,
          name text not null,
          latest_revision bigint not null);
        create table revision (
          arrival_id bigint not null references arrival,
          number bigint not null,
          draft json not null,
          designer_id bigint not null references account,
          saved_at timestamptz not null default now(),
          primary key (arrival_id, number))
        """,
    ),
    db_rules.on_update("revision_is_final", "revision", "false"),
    db_rules.on_delete("revision_is_kept", "revision", "false"),
    db.step(
      "create_approval",
      """
        create table approval (
          arrival_id bigint not null,
          revision bigint not null,
          route bigint not null,
          class text not null,
          points text[] not null,
          altitudes_ft bigint[] not null,
          reviewer_id bigint not null references account,
          approved_at timestamptz not null default now(),
          primary key (arrival_id, revision, route, class),
          foreign key (arrival_id, revision) references revision)
        """,
    ),
    db_rules.on_update("approval_is_final", "approval", "false"),
  ]
}
