// Holds writes up inside the database, so that a scene can act while they have their locks.
import sql
import tasks
import server/db
import server/scenarios { wait }
import server/test_db
import ../main { with_server }

// A scene's statements take no time. So `triggers` call `linger` in those that are to be slow, and
// `while_writes_are_slow` keeps them there, with all the locks that they've taken.
pub fn with_lingering(triggers: List<Sql>, scene: fn()) {
  linger: List<Sql> = [
    "create sequence times_lingered",
    """
      create function linger() returns trigger language plpgsql as $$
      begin perform nextval('times_lingered'), pg_advisory_xact_lock_shared(0); return new; end $$
      """,
  ]

  with_server(inserts: linger + triggers, scene)
}

// Runs `meanwhile` a second after `slow` has begun, and lets no slow write end until it's done.
pub fn while_writes_are_slow<R: Copy + Owned>(
  slow: concurrent fn() -> R,
  meanwhile: concurrent fn(),
) -> R {
  (_, result) = tasks.all(
    () => {
      var connection = test_db.of_scene()
      connection.idle_transaction_timeout = none
      with db.Pool = db.new_pool(), db.Db = connection {
        db.transaction_no_retry(tx => {
          tx.execute("select pg_advisory_xact_lock(0)")
          wait(2s)
          meanwhile()
        })
      }
    },
    () => {
      wait(1s)
      slow()
    },
  )

  result
}
