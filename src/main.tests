// Who may call what. Each module's own scenes are beside it.
import tasks
import server/scenarios { TestClient, anonymous }
import ./scene { add_account, admin, test_keys, with_server }

with scenarios
with Keys, KeyChecks = test_keys()

test "only an admin hands out tokens, and a new token ends the last one" {
  with_server(() => {
    olga = add_account("olga", "supply_officer")
    expect anonymous().post("/accounts/2/token", "").status() == 401
    expect olga.post("/accounts/2/token", "").status() == 403
    expect admin().post("/accounts/2/token", "").status() == 201
    expect olga.post("/accounts/2/token", "").status() == 401
  })
}

test "the first admin's token is a setting, so no route says that it has replaced it" {
  with_server(() => {
    refused = admin().post("/accounts/1/token", "")
    expect refused.status() == 409 and refused.text_at("code") == "token_is_a_setting"
  })
}

// Replaces the account's token while `slow_call` is still sending its body, and returns its status.
fn status_if_replaced(account_id: Int, slow_call: fn() -> Int) -> Int {
  statuses = tasks.map_index(2, at => {
    if at == 0 { return slow_call() }
    scenarios.wait(500ms)
    admin().post("/accounts/{account_id}/token", "").status()
  })

  expect statuses[1] == 201
  statuses[0]
}

test "an admin who's shut out can't get back in by a request that they had already begun" {
  with_server(() => {
    ada = add_account("ada", "admin").with_slow_body(2s)
    expect status_if_replaced(2, () => ada.post("/accounts/2/token", `{}`).status()) == 401
  })
}

const officer_routes: List<Str> = [
  "POST /fires",
  "PUT /fires/1/status",
  "PUT /fires/1/needs/1",
  "DELETE /fires/1/needs/1",
  "POST /issues",
  "POST /handovers",
  "POST /returns",
  "DELETE /movements/1",
  "POST /pumps/1/readings",
]

const warehouse_routes: List<Str> = [
  "POST /items",
  "POST /pumps",
  "POST /pumps/1/services",
  "PUT /pumps/1/meter",
  "POST /piles/1/grade",
  "DELETE /piles/1/grade",
]

const reads: List<Str> = [
  "/fires", "/fires/1/gear", "/fires/1/needs", "/fires/1/charges", "/fires/1/statement", "/items",
  "/pumps", "/pumps/1", "/pumps/1/whereabouts", "/movements", "/movements/1", "/piles", "/piles/1",
  "/piles/1/grade", "/totals", "/proposals",
]

fn status_of(client: TestClient, route: Str) -> Int {
  [method, path] = route.words().list() else panic("a route is a method and a path")
  match method {
    "POST" => client.post(path, `{}`).status()
    "PUT" => client.put(path, `{}`).status()
    else => client.delete(path).status()
  }
}

test "each role can make only its own changes" {
  with_server(() => {
    (olga, walt) = (add_account("olga", "supply_officer"), add_account("walt", "warehouse"))
    for route in officer_routes + warehouse_routes + ["POST /accounts"] {
      expect status_of(anonymous(), route) == 401
      expect (status_of(olga, route) == 403) == not officer_routes.has(route)
      expect (status_of(walt, route) == 403) == not warehouse_routes.has(route)
    }
  })
}

test "both roles can read everything, and a stranger nothing" {
  with_server(() => {
    (olga, walt) = (add_account("olga", "supply_officer"), add_account("walt", "warehouse"))
    gear = scene.pump(scene.add_pump(scene.add_item("Mark 3", "pump"), "P-1"), 0)
    _ = (scene.issue(scene.add_fire("Alder"), 1, gear), scene.send_back(2, [(1, copy gear)]))
    expect walt.post("/piles/1/grade", `{}`).int_at("graded_by") == 3
    for path in reads {
      expect anonymous().get(path).status() == 401
      expect olga.get(path).status() == 200 and walt.get(path).status() == 200
    }
  })
}
