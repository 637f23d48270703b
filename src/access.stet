// Who is calling, and which tables they may read or write. A statement takes each table from one of
// these functions, and those that allow a write ask for a caller who may make it.

import error
import json { Json }
import keys
import sql { Row }
import server/auth
import server/db { Tx }
import server/http { SignedIn, Staff }
import server/tables
import server/verbs
import ./locks

// ## Callers

// The library knows a role by its number, and takes the last for its staff.
pub type Role = designer | reviewer | admin
pub Role is Json
pub Role is Row

// The account that a request was signed in as, and by which token. The first admin's has no hash.
pub type User { id: Int, token_hash: [u8; 32]? }

pub check Admin { staff: Staff<User>, pub readonly by: SignedIn<User> }

pub Admin is verbs.Caller<User> {
  checks = ["admin"]
  fn admit(take staff: Staff<User>, _given: (), edit tx: Tx) -> Admin {
    by = http.caller_of_staff(staff)
    _ = account_in_role(by, :admin, edit tx)
    Admin { staff, by }
  }
}

// An admin, for a route that can't wait for one of the pool's connections, as admitting an `Admin`
// would. It reaches no table until `confirm` has checked its token in the route's own transaction.
pub check PendingAdmin { staff: Staff<User> }

pub PendingAdmin is verbs.Caller<User> {
  checks = ["admin"]
  fn admit(take staff: Staff<User>, _given: (), edit _tx: verbs.NoDatabase) -> PendingAdmin {
    check_role(http.caller_of_staff(staff), :admin)
    PendingAdmin { staff }
  }
}

pub fn PendingAdmin.confirm(self, edit tx: Tx) -> Admin { Admin.admit(@staff, (), edit tx) }

pub check Designer { pub readonly id: Int, pub readonly by: SignedIn<User> }

pub Designer is verbs.Caller<User> {
  checks = ["designer"]
  fn admit(take by: SignedIn<User>, _given: (), edit tx: Tx) -> Designer {
    Designer { id: account_in_role(by, :designer, edit tx), by }
  }
}

pub check Reviewer { pub readonly id: Int, pub readonly by: SignedIn<User> }

pub Reviewer is verbs.Caller<User> {
  checks = ["reviewer"]
  fn admit(take by: SignedIn<User>, _given: (), edit tx: Tx) -> Reviewer {
    Reviewer { id: account_in_role(by, :reviewer, edit tx), by }
  }
}

// No role includes another, so that nobody reviews their own draft.
fn check_role(caller: SignedIn<User>, role: Role) {
  if caller.role != Int(role) { fail error.forbidden() }
}

fn account_in_role(caller: SignedIn<User>, role: Role, edit tx: Tx) -> Int {
  check_role(caller, role)
  check_token_at_start(caller, edit tx)
  caller.id.id
}

// ## Tokens
// A write checks its caller's token twice, and main.stet claims that none leaves either check out.

// A request is signed in before its body is read, and its token may have been replaced since. So
// admitting its caller looks again, in the transaction that acts on it.
fn check_token_at_start(caller: SignedIn<User>, edit tx: Tx) {
  claim if succeeds { refuse_replaced_token returned _ }

  refuse_replaced_token(caller, edit tx)
}

// A write may be slow, or wait for another. So its last step looks at its token once more, and
// keeps that from being replaced until the commit.
pub fn check_token_at_end(caller: SignedIn<User>, edit tx: Tx) {
  claim before refuse_replaced_token(_, _) { locks.token(account: caller.id.id) called }
  claim if succeeds { refuse_replaced_token returned _ }

  locks.token(edit tx, caller.id.id, :with_others)
  refuse_replaced_token(caller, edit tx)
}

fn refuse_replaced_token(caller: SignedIn<User>, edit tx: Tx) {
  hash = caller.id.token_hash else return
  own = Accounts.readable(caller.owner())
  if tx.one<Int>("select id from {own} where token_hash = {hash}") is none {
    fail error.new(401, code: "token_replaced")
  }
}

// ## Signing in

// The first migration adds this account, whose token is the setting ADMIN_TOKEN.
pub const first_admin_id = 1

data TokenOwner is Row { id: Int, role: Role }

// The first admin's token is a setting. Every other is stored, as its hash.
pub fn sign_in(request: http.SignInRequest, admin_token: keys.Key) -> auth.SignIn<User> {
  proof = auth.verify_key("ADMIN_TOKEN", request.bearer(), admin_token) catch e {
    return auth.key_unavailable(e)
  }

  if proof is not none {
    first_admin = User { id: first_admin_id, token_hash: none }
    return auth.by_proof_lookup_with_id(proof, _ => :found(first_admin, Int(Role.admin)), id_of)
  }

  auth.by_hash_with_id(request.bearer(), find_user, id_of)
}

fn find_user(take hash: [u8; 32]) -> auth.LookupResult<User> {
  owner = Accounts.whole().find_by_token<TokenOwner>("token_hash", hash) else return :unknown
  :found(User { id: owner.id, token_hash: hash }, Int(owner.role))
}

fn id_of(user: User) -> Text { "{user.id}" }

// ## Tables

pub type Accounts {}

Accounts is tables.OfMember {
  name = "account"
  member_column = "id"
}

pub fn accounts(admin: Admin) -> sql.Rows<Accounts> {
  Accounts.whole().for_staff(admin.staff).read_only()
}

pub fn accounts_to_edit(admin: Admin) -> sql.Writable<Accounts, sql.Everyone> {
  Accounts.whole().for_staff(admin.staff)
}

// The whole facility shares its arrivals, so anyone who's signed in may read these.

pub type Arrivals {}
Arrivals is tables.Shared { name = "arrival" }

pub fn arrivals() -> sql.Rows<Arrivals> { Arrivals.rows().read_only() }
pub fn arrivals_to_edit(_: Designer) -> sql.Writable<Arrivals, sql.Everyone> { Arrivals.rows() }

pub type Revisions {}
Revisions is tables.Shared { name = "revision" }

pub fn revisions() -> sql.Rows<Revisions> { Revisions.rows().read_only() }
pub fn revisions_to_add(_: Designer) -> sql.Writable<Revisions, sql.Everyone> { Revisions.rows() }

pub type Approvals {}
Approvals is tables.Shared { name = "approval" }

pub fn approvals() -> sql.Rows<Approvals> { Approvals.rows().read_only() }
pub fn approvals_to_edit(_: Reviewer) -> sql.Writable<Approvals, sql.Everyone> { Approvals.rows() }
