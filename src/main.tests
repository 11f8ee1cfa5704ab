// Who may call what. Each module's own scenes are beside it.
import tasks
import server/scenarios { TestClient, anonymous }
import ./scene {
  add_account, add_fire, add_item, add_pump, admin, enter, gear_return, issue, new_token_for, pump,
  test_keys, with_server,
}

with scenarios
with Keys, KeyChecks = test_keys()

test "only an admin hands out tokens, and a new token ends the last one" {
  with_server(() => {
    olga = add_account("olga", "supply_officer")
    expect anonymous().post("/accounts/2/token", "").status() == 401
    expect olga.post("/accounts/2/token", "").status() == 403
    expect admin().post("/accounts/2/token", "").status() == 201
    expect olga.post("/accounts/2/token", "").status() == 401
  })
}

test "the first admin's token is a setting, so no route says that it has replaced it" {
  with_server(() => {
    refused = admin().post("/accounts/1/token", "")
    expect refused.status() == 409 and refused.text_at("code") == "token_is_a_setting"
  })
}

test "only an admin lists the accounts, and sees nothing of their tokens" {
  with_server(() => {
    stores = add_account("Stores", "warehouse")
    expect admin().get("/accounts").json_at("items")
      == `[{"id":1,"name":"admin","role":"admin"},{"id":2,"name":"Stores","role":"warehouse"}]`
    expect stores.get("/accounts").status() == 403 and anonymous().get("/accounts").status() == 401
    expect add_account("olga", "supply_officer").get("/accounts").status() == 403
    expect add_account("ada", "admin").get("/accounts").int_at("items.size") == 4
  })
}

test "accounts are listed by id, 100 at a time" {
  with_server(() => {
    for _ in 2..=101 {
      _ = admin().post("/accounts", `{"name":"Walt","role":"warehouse"}`)
    }

    _ = new_token_for("walt", 2)  // This moves its row to the end of the table.
    first = admin().get("/accounts")
    expect first.int_at("items.size") == 100
    for at in 0..100 { expect first.int_at("items.{at}.id") == at + 1 }
    expect admin().get("/accounts?after={first.text_at("next")}").json_at("items")
      == `[{"id":101,"name":"Walt","role":"warehouse"}]`
  })
}

// Replaces the account's token while `slow_call` is still sending its body, and returns its status.
fn status_if_replaced(account_id: Int, slow_call: fn() -> Int) -> Int {
  statuses = tasks.map_index(2, at => {
    if at == 0 { return slow_call() }
    scenarios.wait(500ms)
    admin().post("/accounts/{account_id}/token", "").status()
  })

  expect statuses[1] == 201
  statuses[0]
}

test "an admin who's shut out can't get back in by a request that they had already begun" {
  with_server(() => {
    ada = add_account("ada", "admin").with_slow_body(2s)
    expect status_if_replaced(2, () => ada.post("/accounts/2/token", `{}`).status()) == 401
  })
}

const officer_routes: List<Str> = [
  "POST /fires",
  "PUT /fires/1/status",
  "PUT /fires/1/needs/1",
  "DELETE /fires/1/needs/1",
  "POST /issues",
  "POST /handovers",
  "POST /returns",
  "POST /amendments",
  "DELETE /movements/1",
  "POST /pumps/1/readings",
]

const warehouse_routes: List<Str> = [
  "POST /items",
  "POST /pumps",
  "POST /pumps/1/services",
  "PUT /pumps/1/meter",
  "POST /piles/1/grade",
  "DELETE /piles/1/grade",
]

const reads: List<Str> = [
  "/fires", "/fires/1/gear", "/fires/1/needs", "/fires/1/charges", "/fires/1/statement", "/items",
  "/pumps", "/pumps/1", "/pumps/1/whereabouts", "/movements", "/movements/1", "/piles", "/piles/1",
  "/piles/1/grade", "/totals", "/proposals", "/fires/1/adjustments",
]

fn status_of(client: TestClient, route: Str) -> Int {
  [method, path] = route.words().list() else panic("a route is a method and a path")
  client.call(method, path, `{}`).status()
}

const admin_routes: List<Str> = ["POST /accounts", "POST /accounts/2/token"]

test "each role can make only its own changes" {
  with_server(() => {
    (olga, walt) = (add_account("olga", "supply_officer"), add_account("walt", "warehouse"))
    for route in officer_routes + warehouse_routes + admin_routes {
      expect status_of(anonymous(), route) == 401
      expect (status_of(olga, route) == 403) == not officer_routes.has(route)
      expect (status_of(walt, route) == 403) == not warehouse_routes.has(route)
    }
  })
}

test "no change is made with a token that was replaced while the request was on its way" {
  with_server(() => {
    changes = officer_routes.map(route => ("supply_officer", route))
      + warehouse_routes.map(route => ("warehouse", route))
      + admin_routes.map(route => ("admin", route))
    var let_in = List<Str>()
    for at, (role, route) in changes {
      client = add_account("user {at}", role).with_slow_body(2s)
      if status_if_replaced(at + 2, () => status_of(client, route)) != 401 { let_in.push(route) }
    }

    expect let_in == []
  })
}

test "a retry is still safe after the token has been replaced" {
  with_server(() => {
    (body, key) = (`{"code":"A","name":"Alder"}`, "idempotency-key")
    first = add_account("olga", "supply_officer").with_header(key, "k").post("/fires", body)
    again = new_token_for("olga", 2).with_header(key, "k").post("/fires", body)
    expect again.status() == 201 and again.body == first.body
  })
}

test "both roles can read everything, and a stranger nothing" {
  with_server(() => {
    (olga, walt) = (add_account("olga", "supply_officer"), add_account("walt", "warehouse"))
    gear = pump(add_pump(add_item("Mark 3", "pump"), "P-1"), 0)
    enter([issue(add_fire("Alder"), "2027-02-01", gear), gear_return(1, "2027-02-02", gear)])
    expect walt.post("/piles/1/grade", `{}`).int_at("graded_by") == 3
    for path in reads {
      expect anonymous().get(path).status() == 401
      expect olga.get(path).status() == 200 and walt.get(path).status() == 200
    }
  })
}
