// Arrival Altitude Windows: an HTTP service that finds the arrival routes which an aircraft
// couldn't descend through in time. Any number of copies can share the database. NOTES.md lists the
// rules that must always hold, and README.md says what keeps each one.

import cores
import keys
import settings
import system
import server/config
import server/db { Db }
import server/http
import ./access { Role, User }
import ./accounts
import ./approvals
import ./arrivals
import ./database
import ./locks
import ./repair_handler
import ./report_handler
import ./search

// `save_revision` lists a draft's routes first, so no other code may add a revision.
claim never uses access.revisions_to_add except [arrivals.save_revision]

// `save` asks for proof that the route can be flown, so no other code may add an approval.
claim never uses access.approvals_to_edit except [approvals.save, approvals.withdraw]

// The draft that was judged is the one that this transaction read for that arrival and revision.
claim before approvals.save(_, _, subject, _) inside db.change {
  arrivals.was_read_in(subject.arrival, subject.revision, subject.draft)
}

// No approval is added to a revision until the same transaction has locked that revision's.
claim before approvals.save(_, _, subject, _) inside db.change {
  locks.has_approvals(subject.arrival, subject.revision)
}

// No route writes until the same transaction has seen that its caller's token is still good.
claim before access.accounts_to_edit(_) inside db.change { access.check_token_at_start returned _ }
claim before access.arrivals_to_edit(_) inside db.change { access.check_token_at_start returned _ }
claim before access.revisions_to_add(_) inside db.change { access.check_token_at_start returned _ }
claim before access.approvals_to_edit(_) inside db.change { access.check_token_at_start returned _ }

// No route commits without checking the token again. `record` is the last step of every change.
claim before db.Tx.record(_, _) inside db.change { access.check_token_at_end returned _ }

// Nothing is written after that check, apart from a new token. `wrapped` is one run of a route's
// handler, whereas a change may run it again after a deadlock.
claim before access.arrivals_to_edit(_) inside db.wrapped { access.check_token_at_end never called }
claim before access.revisions_to_add(_) inside db.wrapped { access.check_token_at_end never called }

claim before access.approvals_to_edit(_) inside db.wrapped {
  access.check_token_at_end never called
}

claim before access.accounts_to_edit(_) inside db.wrapped, accounts.replace_token {
  access.check_token_at_end never called or locks.token(mode: :alone) called
}

fn add_routes(edit router: http.Router<User>, opened: db.Database) {
  from opened

  accounts.add_routes(edit router, opened)
  arrivals.add_routes(edit router)
  search.add_routes(edit router)
  report_handler.add_routes(edit router)
  repair_handler.add_routes(edit router)
  approvals.add_routes(edit router)
  router.health("/healthz", () => true)
}

// HOSTS lists the names that the server answers to, and DATABASE_URL names the database.
fn main() {
  system.private_file_modes()  // so that this machine's other users can't read what it saves
  host = settings.host("HOST") else "127.0.0.1"
  port = settings.port("PORT") else 8080
  admin_token = Keys.get("ADMIN_TOKEN") else fail config.invalid("ADMIN_TOKEN", "it isn't set")
  if not keys.has_min_size(admin_token, 16) {
    fail config.invalid("ADMIN_TOKEN", "it's under 16 bytes, so it could be guessed")
  }

  http_config = http.Config { max_body: 2_000_000, staff_role: Int(Role.admin) }

  // Check the settings first, since a migration can't be undone.
  http_config.validate(host)

  // A serializable transaction starts again after a conflict, so a long one might never finish. At
  // this level none has to, but only a lock keeps what it has read true (locks.stet).
  var opened = db.open_from_settings(db.all_read_committed())
  opened.migrate<database.Migrations>()

  // Up to four cores serve requests. They share what's created above, and the database's
  // connections.
  cores.each(config.core_count(port), _ => {
    with Db = opened {
      http.serve(
        host,
        port,
        http_config,
        request => access.sign_in(request, admin_token),
        http.json_errors,
        router => add_routes(edit router, opened),
      )
    }
  })
}
