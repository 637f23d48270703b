// Replacing a token, which shuts out whoever had the last one, whatever they're doing.
import json
import sql
import tasks
import server/scenarios { TestClient, kill, start, wait }
import server/test_db
import ../access { Role, first_admin_id }
import ../main { with_server }
import ./helpers {
  add_account, add_staff, admin, approvals_in, approve, dee_id, eve_id, listed, replace_token,
  sue_id, with_token,
}
import ./sample_writes { sample_sender, writes }
import ./slow_writes { while_writes_are_slow, with_lingering }

with main

// ## Replacing a token

test "an admin finds an account and replaces its token, which ends the last one" {
  with_server(() => {
    dee = add_account("dee", :designer)
    expect dee.get("/accounts").status() == 403
    expect replace_token(dee_id, by: dee).status() == 403
    expect admin().get("/accounts").json_at("items.1")
      == json.object().put("id", dee_id).put("name", "dee").put("role", "designer").finish()
    expect replace_token(dee_id + 1).status() == 404

    renewed = with_token("dee", replace_token(dee_id).text_at("token"))
    expect dee.get("/arrivals").status() == 401 and renewed.get("/arrivals").status() == 200
  })
}

test "the first admin's token is a setting, so a request to replace it is refused" {
  with_server(() => {
    refused = replace_token(first_admin_id)
    expect refused.status() == 409 and refused.text_at("code") == "token_is_a_setting"
    expect admin().get("/accounts").status() == 200
  })
}

test "an admin who tries to choose a token is refused, and the last one still works" {
  with_server(() => {
    (_, _, sue) = add_staff()
    expect admin().post("/accounts/{sue_id}/token", `{"token": "mine"}`).status() == 400
    expect sue.get("/arrivals").status() == 200
    expect replace_token(sue_id).status() == 201
    expect sue.get("/arrivals").status() == 401
  })
}

test "a retry of a replacement gets another token, and only that one works" {
  with_server(() => {
    (_, _, sue) = add_staff()
    keyed = admin().with_header("idempotency-key", "k")
    (reply, retry) = (replace_token(sue_id, by: keyed), replace_token(sue_id, by: keyed))
    expect reply.status() == 201 and retry.status() == 201
    expect reply.text_at("token") != retry.text_at("token")
    expect with_token("sue", retry.text_at("token")).get("/arrivals").status() == 200
    expect with_token("sue", reply.text_at("token")).get("/arrivals").status() == 401
    expect sue.get("/arrivals").status() == 401
  })
}

type TokenStep = replace(Int) | change_setting

// Account 1 is the first admin's, and the others have one role each.
const token_steps: List<TokenStep> = [
  :replace(1),
  :replace(2),
  :replace(3),
  :replace(4),
  :change_setting,
]

test "each account is only ever reached by its newest token" {
  set_time_limit(120s)
  steps = [each(token_steps), each(token_steps)]
  with_server(() => {
    var newest: List<TestClient> = [admin()]
    for role in Role.all { newest.push(add_account(role.name, role)) }

    var ended = List<TestClient>()
    for i, step in steps {
      match step {
        :replace(id) => {
          reply = replace_token(id, by: newest[0])
          if id == first_admin_id and reply.status() == 409 { continue }
          ended.push(replace(edit newest[id - 1], with_token("new", reply.text_at("token"))))
        }
        :change_setting => {
          token = "the admin's token from step {i}"
          kill()
          Keys.put("ADMIN_TOKEN", token.bytes)
          start([])
          ended.push(replace(edit newest[0], with_token("admin", token)))
        }
      }

      for client in newest { expect client.get("/arrivals").status() == 200 }
      for client in ended { expect client.get("/arrivals").status() == 401 }
    }
  })
}

// ## Writes that have already begun

test "an admin who's been shut out can't get back in by a request that they had begun" {
  with_server(() => {
    _ = add_staff()

    // The request is signed in at once, but its body arrives after the token was replaced.
    eve = add_account("eve", :admin).with_slow_body(1s)
    (reply, _) = tasks.all(
      () => eve.post("/accounts", `{"name": "back door", "role": "admin"}`),
      () => {
        wait(200ms)
        expect replace_token(eve_id).status() == 201
      },
    )

    expect reply.status() == 401
    expect admin().get("/accounts").int_at("items.size") == eve_id  // Hers is still the last.
  })
}

test "an admin who replaces their own token while being shut out stays out" {
  with_server(() => {
    _ = add_staff()
    admins = [admin(), add_account("eve", :admin)]
    replies =
      simulate(only: [], () => tasks.map_index(2, i => replace_token(eve_id, by: admins[i])))
    expect with_token("new", replies[0].text_at("token")).get("/accounts").status() == 200
    expect replies[1].status() == 401
      or with_token("eve", replies[1].text_at("token")).get("/accounts").status() == 401
  })
}

test "no write saves anything once its token has been replaced" {
  write = each(writes)
  with_server(() => {
    slow = sample_sender(write.role).with_slow_body(1s)
    (reply, rows_before) = tasks.all(
      () => write.send_as(slow),
      () => {
        wait(200ms)
        expect replace_token(eve_id).status() == 201
        test_db.read_rows()
      },
    )

    expect reply.status() == 401 and test_db.read_rows() == rows_before
  })
}

// These don't hold up the replacement of a token.
const slow_statements: List<Sql> = [
  "create trigger linger after insert on account execute function linger()",
  "create trigger linger after insert on revision execute function linger()",
  "create trigger linger after insert or delete on approval execute function linger()",
]

// Everything but Eve's account.
const other_rows: Sql = """
  select account::text from account where id <> {eve_id} union all select arrival::text from arrival
  union all select revision::text from revision union all select approval::text from approval order by 1
  """

test "a token is replaced at once, and its writes save nothing, however many and slow they are" {
  set_time_limit(120s)
  write = each(writes.filter(write => not write.path.ends_with("/token")))

  // Twenty are more than the server has connections.
  count = each(1, 20)
  with_lingering(slow_statements, () => {
    eve = sample_sender(write.role)
    others_before = test_db.rows(other_rows)
    replies = while_writes_are_slow(
      () => tasks.map_index(count, _ => write.send_as(eve)),
      () => {
        replaced = replace_token(eve_id, by: admin().with_timeout(5s))
        expect replaced.end is :status(201)
        expect write.send_as(eve).status() == 401
        expect with_token("eve", replaced.text_at("token")).get("/arrivals").status() == 200
      },
    )

    expect replies.all(reply => reply.status() == 401) and test_db.rows(other_rows) == others_before
  })
}

const slow_commit: List<Sql> = [
  """
    create constraint trigger linger after insert on approval initially deferred
    for each row execute function linger()
    """,
]

test "a replacement waits for a write that's committing, and a later write can't pass it" {
  with_lingering(slow_commit, () => {
    eve = sample_sender(:reviewer)
    statuses = while_writes_are_slow(
      () => tasks.map_index(3, i => {
        wait(200ms * i)
        if i != 1 { return approve(eve, 3 + i / 2, "jet").status() }
        replaced = replace_token(eve_id)
        expect listed(approvals_in(1)) == "2 jet, 3 jet"
        replaced.status()
      }),
      () => {},
    )

    expect statuses == [204, 201, 401] and listed(approvals_in(1)) == "2 jet, 3 jet"
  })
}
