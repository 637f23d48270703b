// Locks that keep what a write has read true until it commits, across all copies of the server.
//
// They're Postgres's advisory locks, which are granted in the order that they're asked for. A row's
// lock isn't, so a stream of writes that share one can keep out another that needs it alone.
//
// A lock lasts until its transaction ends. Take it first, and read in a later statement.
import server/db { Tx }

pub type Mode = with_others | alone

// Guards a revision's approvals. A copy to it needs them alone, so that its counts are right.
pub fn approvals(edit tx: Tx, arrival: Int, revision: Int, mode: Mode) {
  lock(edit tx, "approvals {arrival} {revision}", mode)
}

// For claims: a revision's lock has been asked for, in either mode, or to have it alone.
pub spec fn has_approvals(arrival: Int, revision: Int) -> Bool {
  any approvals(_, in_arrival, number, _) returned _ {
    in_arrival == arrival and number == revision
  }
}

pub spec fn has_approvals_alone(arrival: Int, revision: Int) -> Bool {
  any approvals(_, in_arrival, number, mode) returned _ {
    in_arrival == arrival and number == revision and mode is :alone
  }
}

// Guards an account's token. Its writes only take this as their last step, so a replacement, which
// needs it alone, never waits for more than their commits.
pub fn token(edit tx: Tx, account: Int, mode: Mode) { lock(edit tx, "token {account}", mode) }

// Another installation may have another schema in this database, and would share a plain name.
fn lock(edit tx: Tx, name: Str, mode: Mode) {
  match mode {
    :with_others => tx.execute(
      "select pg_advisory_xact_lock_shared(hashtextextended({name}, hashtext(current_schema())))"
    )
    :alone => tx.execute(
      "select pg_advisory_xact_lock(hashtextextended({name}, hashtext(current_schema())))"
    )
  }
}
