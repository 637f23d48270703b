// The tables, and the rules that the database keeps about them.
import sql
import server/db
import server/db_rules
import server/idempotency_sql

pub type Migrations {}

// At startup the server runs any of these that it hasn't run before. To change a table, add a step
// at the end, and never edit one that has run.
pub Migrations is db.Schema {
  steps = [
    // Another app has another id, so neither starts on the other's database.
    db.app_id("ad09949fc41d6be0"),
    idempotency_sql.create_table,
    db.step(
      "create_account",
      """
        create table account (
          id bigserial primary key,
          name text not null,
          role text not null check (role in ('designer', 'reviewer', 'admin')),
          token_hash bytea unique);
        insert into account (name, role) values ('admin', 'admin')
        """,
    ),
    db.step(
      "create_arrival",
      """
        create table arrival (
          id bigserial primary key,
          name text not null,
          latest_revision bigint not null);
        create table revision (
          arrival_id bigint not null references arrival,
          number bigint not null,
          draft json not null,
          designer_id bigint not null references account,
          saved_at timestamptz not null default now(),
          primary key (arrival_id, number))
        """,
    ),
    db_rules.on_update("revision_is_final", "revision", "false"),
    db_rules.on_delete("revision_is_kept", "revision", "false"),
    db.step(
      "create_approval",
      """
        create table approval (
          arrival_id bigint not null,
          revision bigint not null,
          route bigint not null,
          class text not null,
          points text[] not null,
          altitudes_ft bigint[] not null,
          reviewer_id bigint not null references account,
          approved_at timestamptz not null default now(),
          primary key (arrival_id, revision, route, class),
          foreign key (arrival_id, revision) references revision)
        """,
    ),
    db_rules.on_update("approval_is_final", "approval", "false"),
    db.step("check_new_approvals", retired_row_trigger),
    // A stored token would be a second way into this account, which a new ADMIN_TOKEN didn't close.
    db.step(
      "first_admin_has_no_stored_token",
      """
        update account set token_hash = null where id = 1;
        alter table account add constraint first_admin_has_no_stored_token
          check (id <> 1 or token_hash is null)
        """,
    ),
    // It's ignorable because it checks the same rules as the trigger that it replaces, so a build
    // that lacks it works as before.
    db.step("check_new_approvals_together", approval_trigger).ignorable(),
    // A row that refers to an account locks that account's keys until it's committed, and new ones
    // may lock them ahead of an update that's waiting. A partial index doesn't make its column a
    // key, so replacing a token waits for none of them. It's ignorable because hashes stay unique,
    // and no build names the constraint. The next step keeps earlier builds out all the same.
    db.step(
      "token_is_not_a_key",
      """
        alter table account drop constraint account_token_hash_key;
        create unique index account_by_token on account (token_hash) where token_hash is not null
        """,
    ).ignorable(),
    // This only keeps earlier builds from starting. Those from before hard limits would skip them
    // in a stored draft, and none takes the locks in locks.stet.
    db.step("hard_limits", "select 1 as hard_limits").block_rollback(),
  ]
}

// A proof can't see what a statement does, so each new approval is checked against the stored
// draft: its points run from an entry to an exit, and its altitudes fly them. With db_rules, a
// revision's approvals would have to take turns. This needs no lock, since a revision never
// changes.
//
// A copy may add 20,000 approvals, so a statement reads each draft once, and looks up each leg once
// for each class, with the extremes of all the altitudes that were given for it.
const approval_trigger: Sql = """
  create function check_approvals() returns trigger language plpgsql as $$
  declare
    target record;
    body jsonb;
    is_valid boolean;
  begin
    -- Both arrays are plain lists of one size, with no nulls.
    is_valid := not exists (
      select from added where (
        cardinality(points) >= 2
        and array_dims(points) = format('[1:%s]', cardinality(points))
        and array_dims(altitudes_ft) = array_dims(points)
        and num_nulls(variadic points) + num_nulls(variadic altitudes_ft) = 0
        and exists (select from account where id = reviewer_id and role = 'reviewer')
      ) is not true);

    for target in
      select arrival_id, revision, array_agg(entry) as entries
      from (select distinct arrival_id, revision, points[1] as entry from added) as starts
      group by arrival_id, revision
    loop
      body := (
        select draft::jsonb from revision
        where arrival_id = target.arrival_id and number = target.revision);

      is_valid := is_valid and not exists (
        select from jsonb_each(body -> 'points') as other
        where other.value -> 'legs_to' ?| target.entries);

      is_valid := is_valid and not exists (
        with flown as materialized (
          select class, here, next, min(ft) as lowest, max(ft) as highest,
            min(ft - next_ft) as least_drop, max(ft - next_ft) as most_drop
          from (
            select class, unnest(points) as here, unnest(points[2:]) as next,
              unnest(altitudes_ft) as ft, unnest(altitudes_ft[2:]) as next_ft
            from added where arrival_id = target.arrival_id and revision = target.revision
          ) as crossing
          group by class, here, next)
        select from flown where (
          lowest >= coalesce((body #>> array['points', here, 'lowest_ft'])::bigint, -2000)
          and highest <= coalesce((body #>> array['points', here, 'highest_ft'])::bigint, 100000)
          and case
            when next is null then coalesce(body #> array['points', here, 'legs_to'], '\{}') = '\{}'
            else least_drop >= 0 and most_drop
              <= (body #>> array['points', here, 'legs_to', next, 'distance_nm'])::numeric
                * coalesce(
                  body #>> array['points', here, 'legs_to', next, 'max_descent_ft_per_nm', class],
                  body #>> array['classes', class, 'max_descent_ft_per_nm'])::numeric
          end
        -- It's null if the draft has no such leg or class.
        ) is not true);
    end loop;

    if not is_valid then
      raise 'an approval needs a reviewer, a whole route and altitudes that fly it';
    end if;

    return null;
  end $$;
  create trigger check_approvals after insert on approval referencing new table as added
    for each statement execute function check_approvals();
  drop trigger check_approval on approval;
  drop function check_approval()
  """

// No longer in force, since `approval_trigger` drops it. It read the whole draft again for each
// row, and is only kept because a migration that has run can't be edited.
const retired_row_trigger: Sql = """
  create function check_approval() returns trigger language plpgsql as $$
  declare
    body jsonb := (
      select draft::jsonb from revision where arrival_id = new.arrival_id and number = new.revision);
    count integer := cardinality(new.points);
    here jsonb;
    leg jsonb;
    most_drop numeric;
    is_valid boolean;
  begin
    is_valid := count >= 2 and cardinality(new.altitudes_ft) = count
      and exists (select from account where id = new.reviewer_id and role = 'reviewer')
      and not exists (
        select from jsonb_each(body -> 'points') as other
        where other.value #> array['legs_to', new.points[1]] is not null);

    for i in 1..count loop
      here := body #> array['points', new.points[i]];
      is_valid := is_valid
        and new.altitudes_ft[i] >= coalesce((here ->> 'lowest_ft')::bigint, -2000)
        and new.altitudes_ft[i] <= coalesce((here ->> 'highest_ft')::bigint, 100000);

      if i < count then
        leg := here #> array['legs_to', new.points[i + 1]];
        most_drop := (leg ->> 'distance_nm')::numeric * coalesce(
          leg #>> array['max_descent_ft_per_nm', new.class],
          body #>> array['classes', new.class, 'max_descent_ft_per_nm'])::numeric;
        is_valid := is_valid
          and new.altitudes_ft[i] - new.altitudes_ft[i + 1] between 0 and most_drop;
      else
        is_valid := is_valid and coalesce(here -> 'legs_to', '\{}') = '\{}';
      end if;
    end loop;

    -- It's null if the draft has no such leg or class.
    if is_valid is not true then
      raise 'an approval needs a reviewer, a whole route and altitudes that fly it';
    end if;

    return null;
  end $$;
  create trigger check_approval after insert on approval
    for each row execute function check_approval()
  """
