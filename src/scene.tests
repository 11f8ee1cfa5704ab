// Helpers for the tests that run the real server, on an empty database and a simulated clock that
// starts on 2027-03-01.
import json
import keys { FakeKeys }
import time
import server/db { Schema }
import server/scenarios { Reply, TestClient, as_user }
import server/test_db
import ./database
import ./main
import ./sharing { Chain }

const admin_token: Str = "the admin's token for tests"

// The test database accepts any client, so its password is empty.
pub fn test_keys() -> FakeKeys {
  FakeKeys.with_keys([("DATABASE_URL", "".bytes), ("ADMIN_TOKEN", admin_token.bytes)])
}

pub fn with_server(scene: fn()) { test_db.run(main.main, database.Migrations.steps, scene) }

pub fn set_clock(to: Str) {
  moment = time.parse(to) else panic("that isn't a moment")
  scenarios.move_clock(moment - Clock.now())
}

fn with_token(name: Str, token: Str) -> TestClient {
  as_user(name).with_header("authorization", "Bearer {token}")
}

pub fn admin() -> TestClient { with_token("admin", admin_token) }

pub fn new_token_for(name: Str, account_id: Int) -> TestClient {
  with_token(name, admin().post("/accounts/{account_id}/token", "").text_at("token"))
}

pub fn add_account(name: Str, role: Str) -> TestClient {
  body = json.object().put("name", name).put("role", role).finish()
  new_token_for(name, admin().post("/accounts", body).int_at("id"))
}

// Returns a refusal's status and code, as in "409 code_taken".
pub fn refusal(reply: Reply) -> Text { "{reply.status()} {reply.text_at("code")}" }

pub fn add_fire(name: Str) -> Int {
  admin().post("/fires", json.object().put("code", name).put("name", name).finish()).int_at("id")
}

pub fn add_item(name: Str, kind: Str) -> Int {
  admin().post("/items", json.object().put("name", name).put("kind", kind).finish()).int_at("id")
}

// A new pump, which needs a service after every 500 hours. Its meter is read on March 1.
pub fn add_pump(item_id: Int, serial: Str) -> Int {
  body = json.object().put("item_id", item_id).put("serial", serial).put("service_interval", 500)
  admin().post("/pumps", body.put("meter_hours", 0).put("on", "2027-03-01").finish()).int_at("id")
}

pub fn read_meter(pump_id: Int, hours: Int, on: Str) -> Reply {
  body = json.object().put("meter_hours", hours).put("on", on).finish()
  admin().post("/pumps/{pump_id}/readings", body)
}

pub fn service(pump_id: Int, hours: Int, on: Str) -> Reply {
  body = json.object().put("meter_hours", hours).put("on", on).finish()
  admin().post("/pumps/{pump_id}/services", body)
}

pub fn correct_meter(pump_id: Int, hours: Int, on: Str, serviced_at: Int) -> Reply {
  body = json.object().put("meter_hours", hours).put("on", on).put("serviced_at", serviced_at)
  admin().put("/pumps/{pump_id}/meter", body.finish())
}

// These two return a member of a movement's JSON.
pub fn hose(item_id: Int, quantity: Int) -> Text {
  `"hose":[` + json.object().put("item_id", item_id).put("quantity", quantity).finish() + "]"
}

pub fn pump(pump_id: Int, hours: Int) -> Text {
  `"pumps":[` + json.object().put("pump_id", pump_id).put("meter_hours", hours).finish() + "]"
}

// The days of movements count from February 1, so a scene starts on day 29.
pub fn date_of(day: Int) -> Text {
  if day == 29 { "2027-03-01" } else { "2027-02-{day.zero_pad(2)}" }
}

pub fn issue(to: Int, day: Int, gear: Str) -> Reply {
  admin().post(
    "/issues",
    """
      \{"to_fire_id":{to},"on":"{date_of(day)}",{gear}}
      """,
  )
}

pub fn hand_over(from: Int, to: Int, day: Int, gear: Str) -> Reply {
  admin().post(
    "/handovers",
    """
      \{"from_fire_id":{from},"to_fire_id":{to},"on":"{date_of(day)}",{gear}}
      """,
  )
}

pub fn send_back(day: Int, loads: [(Int, Text)]) -> Reply {
  listed = loads.map(((fire_id, gear)) => `{"from_fire_id":` + "{fire_id},{gear}}").join(",")
  admin().post(
    "/returns",
    """
      \{"on":"{date_of(day)}","loads":[{listed}]}
      """,
  )
}

pub fn gear_at(fire_id: Int) -> Text { admin().get("/fires/{fire_id}/gear").body }

// Grades the first pile of a return.
pub fn grade(returned: Reply, findings: Str) -> Reply {
  admin().post("/piles/{returned.int_at("lines.0.pile_id")}/grade", findings)
}

pub fn set_status(fire_id: Int, status: Str) -> Reply {
  admin().put("/fires/{fire_id}/status", json.object().put("status", status).finish())
}

pub fn ask_for(fire_id: Int, item_id: Int, need: Str) -> Reply {
  admin().put("/fires/{fire_id}/needs/{item_id}", need)
}

// The first page of a fire's adjustments, each as in "loss: 3.00 to 0.00".
pub fn adjusted(fire_id: Int) -> List<Text> {
  page = admin().get("/fires/{fire_id}/adjustments")
  List.filled_by(page.int_at("items.size"), at => {
    (before, after) = (page.json_at("items.{at}.before"), page.json_at("items.{at}.after"))
    "{page.text_at("items.{at}.kind")}: {before} to {after}"
  })
}

// Shows each chain as its quantity, and then each fire's id and days.
pub fn traced(pile_id: Int) -> List<Text> {
  json.decode<List<Chain>>(admin().get("/piles/{pile_id}").json_at("chains")).map(chain => {
    "{chain.quantity}: " + chain.stays.map(stay => "{stay.fire_id} for {stay.days}").join(", ")
  })
}
