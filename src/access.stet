// Who is calling, and which tables they may read or write. A statement takes each table from one of
// these functions, and those that allow a write ask for a caller who may make it.

import error
import json { Json }
import keys
import sql { Row }
import server/auth
import server/http { SignedIn, Staff }
import server/tables
import server/verbs

// ## Callers

// The library knows a role by its number, and takes the last for its staff.
pub type Role = designer | reviewer | admin
pub Role is Json
pub Role is Row

pub type Admin = Staff<Text>

pub check Designer { pub readonly id: Int }

pub Designer is verbs.Caller<Text> {
  checks = ["designer"]
  fn admit(take by: SignedIn<Text>, _given: (), edit _tx: verbs.NoDatabase) -> Designer {
    Designer { id: account_in_role(by, :designer) }
  }
}

pub check Reviewer { pub readonly id: Int }

pub Reviewer is verbs.Caller<Text> {
  checks = ["reviewer"]
  fn admit(take by: SignedIn<Text>, _given: (), edit _tx: verbs.NoDatabase) -> Reviewer {
    Reviewer { id: account_in_role(by, :reviewer) }
  }
}

// No role includes another, so that nobody reviews their own draft.
fn account_in_role(caller: SignedIn<Text>, role: Role) -> Int {
  if caller.role != Int(role) { fail error.forbidden() }
  caller.id.to_int() else panic("sign_in names each caller by their account's id")
}

// The first migration adds this account, whose token is the setting ADMIN_TOKEN.
pub const first_admin_id = 1

data TokenOwner is Row { id: Int, role: Role }

// The first admin's token is a setting. Every other is stored, as its hash.
pub fn sign_in(request: http.SignInRequest, admin_token: keys.Key) -> auth.SignIn<Text> {
  proof = auth.verify_key("ADMIN_TOKEN", request.bearer(), admin_token) catch e {
    return auth.key_unavailable(e)
  }

  if proof is not none {
    return auth.by_proof_lookup(proof, _ => :found("{first_admin_id}", Int(Role.admin)))
  }

  auth.by_hash(request.bearer(), hash => {
    owner = Accounts.whole().find_by_token<TokenOwner>("token_hash", hash) else return :unknown
    :found("{owner.id}", Int(owner.role))
  })
}

// ## Tables

pub type Accounts {}

Accounts is tables.OfMember {
  name = "account"
  member_column = "id"
}

pub fn accounts(admin: Admin) -> sql.Writable<Accounts, sql.Everyone> {
  Accounts.whole().for_staff(admin)
}

// The whole facility shares its arrivals, so anyone who's signed in may read these.

pub type Arrivals {}
Arrivals is tables.Shared { name = "arrival" }

pub fn arrivals() -> sql.Rows<Arrivals> { Arrivals.rows().read_only() }
pub fn arrivals_to_edit(_: Designer) -> sql.Writable<Arrivals, sql.Everyone> { Arrivals.rows() }

pub type Revisions {}
Revisions is tables.Shared { name = "revision" }

pub fn revisions() -> sql.Rows<Revisions> { Revisions.rows().read_only() }
pub fn revisions_to_add(_: Designer) -> sql.Writable<Revisions, sql.Everyone> { Revisions.rows() }

pub type Approvals {}
Approvals is tables.Shared { name = "approval" }

pub fn approvals() -> sql.Rows<Approvals> { Approvals.rows().read_only() }
pub fn approvals_to_edit(_: Reviewer) -> sql.Writable<Approvals, sql.Everyone> { Approvals.rows() }
