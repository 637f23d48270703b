// Who may add accounts, and what every account may read.
import server/scenarios { anonymous }
import ../access { first_admin_id }
import ../main { with_server }
import ./helpers { add_account, admin, dee_id, first, ids_on, ray_id, set_up, with_token }

with main

test "only an admin adds accounts" {
  with_server(() => {
    body = `{"name": "eve", "role": "reviewer"}`
    expect anonymous().post("/accounts", body).status() == 401
    expect with_token("eve", "a guess at somebody's token").post("/accounts", body).status() == 401
    expect add_account("dee", :designer).post("/accounts", body).status() == 403
    expect add_account("ray", :reviewer).post("/accounts", body).status() == 403
    expect add_account("ada", :admin).post("/accounts", body).status() == 201
    expect admin().post("/accounts", `{"name": "eve", "role": "pilot"}`).status() == 400
  })
}

test "the accounts are listed in pages" {
  with_server(() => {
    _ = (add_account("dee", :designer), add_account("ray", :reviewer))
    page = admin().get("/accounts?limit=2")
    last = admin().get("/accounts?limit=2&after={page.text_at("next")}")
    expect ids_on(page) == [first_admin_id, dee_id] and ids_on(last) == [ray_id]
    expect not last.contains(`"next"`)
  })
}

test "every role reads the facility's arrivals, and a stranger reads nothing" {
  with_server(() => {
    (_, ray, _) = set_up()
    members = [ray, add_account("don", :designer), admin()]
    paths: List<Text> = [
      "/arrivals",
      first,
      "{first}/routes",
      "{first}/routes/1/classes/jet",
      "{first}/repair",
      "{first}/approvals",
    ]
    for path in paths {
      expect anonymous().get(path).status() == 401
      for member in members { expect member.get(path).status() == 200 }
    }
  })
}
