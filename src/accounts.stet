// An admin adds accounts, and hands out their tokens.
import error
import json { Json }
import sql { Row }
import server/auth
import server/db { Page, Tx }
import server/http
import server/owned
import server/row
import server/slots
import server/verbs { Verbs }
import ./access { Admin, PendingAdmin, Role, User }
import ./inputs { NoBody, NoQuery, Only }
import ./locks

pub fn add_routes(edit router: http.Router<User>, database: db.Database) {
  from database

  router.read("GET /accounts", list_accounts)
  router.change("POST /accounts", add_account)

  // A token is never stored, so a retry can't be sent the same one. It gets a new one.
  router.write(
    "POST /accounts/:id/token",
    (admin: PendingAdmin, id: Int, _query: NoQuery, _body: NoBody) => {
      replace_token_on_own_connection(database, admin, id)
    },
  )
}

data Account is Json, Row { id: Int, name: Text, role: Role }

fn list_accounts(admin: Admin, paging: Only<owned.Wanted<100>>) -> Page<Account> {
  db.page<Account>(access.accounts(admin), "id", paging.value.page())
}

type Name = Text where 1 <= it.char_count() <= 100
data NewAccount is Json { name: Name, role: Role }

// Only the token's hash is stored, so this reply is the one time that it's shown.
fn add_account(admin: Admin, edit tx: Tx, _query: NoQuery, new: NewAccount) -> http.Response {
  token = auth.new_token()
  id = row.required(tx.execute_one<Int>("""
    insert into {access.accounts_to_edit(admin)} (name, role, token_hash)
    values ({new.name}, {new.role}, {token.hash}) returning id
    """))

  access.check_token_at_end(admin.by, edit tx)
  http.json(201, json.object().put("id", id).finish()).with_token("token", token)
}

// A busy account's writes can take every connection in the pool, so this opens one of its own. Just
// one is open at a time, and admins take turns at it.
fn replace_token_on_own_connection(
  database: db.Database,
  admin: PendingAdmin,
  id: Int,
) -> http.Response {
  slots.run_when_free("replace_token", () => 1, 30s, () => {
    with db.Pool = db.new_pool(), db.Db = database {
      // It's a `change` so that the rules in main.stet cover it. One that writes only commits if it
      // has recorded a note, and this server's notes are all empty.
      db.change(tx => {
        reply = replace_token(admin.confirm(edit tx), edit tx, id)
        tx.record(())
        reply
      })
    }
  }) else fail error.unavailable()
}

// The account's last token stops working, so this is also how to shut out someone who has left.
fn replace_token(admin: Admin, edit tx: Tx, id: Int) -> http.Response {
  claim before access.accounts_to_edit(_) {
    access.check_token_at_end returned _
      and any locks.token(_, account, mode) returned _ { account == id and mode is :alone }
  }

  if id == access.first_admin_id {
    fail error.conflict("to replace this token, change ADMIN_TOKEN", code: "token_is_a_setting")
  }

  // The admin's own token is checked before the update, since it may be the one that's replaced.
  locks.token(edit tx, id, :alone)
  access.check_token_at_end(admin.by, edit tx)

  token = auth.new_token()
  tx.must_change(
    "update {access.accounts_to_edit(admin)} set token_hash = {token.hash} where id = {id}"
  )
  http.json_with_token(201, "token", token)
}
