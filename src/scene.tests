// Helpers for the scenes, which are the tests that run the real server. Each starts on an empty
// database, with a simulated clock that shows 09:00 UTC on 2027-03-01. A date is always written
// out, as in "2026-07-01".
import json
import keys { FakeKeys }
import sql
import time
import server/db { Schema }
import server/scenarios { Reply, TestClient, as_user }
import server/test_db
import ./database
import ./main
import ./sharing { Chain }

// ## The server

const admin_token: Str = "the admin's token for tests"

// The test database accepts any client, so its password is empty.
pub fn test_keys() -> FakeKeys {
  FakeKeys.with_keys([("DATABASE_URL", "".bytes), ("ADMIN_TOKEN", admin_token.bytes)])
}

pub fn with_server(scene: fn()) { test_db.run(main.main, database.Migrations.steps, scene) }

pub const alder = 1
pub const birch = 2
pub const cedar = 3

// Nothing has moved yet, but the three fires are there, item 1 is hose, and item 2 is a model of
// pump. Pump 1 has a 100-hour interval, and is registered on 2026-06-01 at 0 hours.
pub fn with_empty_books(play: fn()) {
  with_server(() => {
    for name in ["Alder", "Birch", "Cedar"] { _ = add_fire(name) }
    _ = (add_item("Hose", "hose"), add_item("Mark 3", "pump"))
    _ = add_pump(2, "P-1", interval: 100, on: "2026-06-01")
    play()
  })
}

// Older builds, each with how many of the database's steps it had, and the last of those.
pub table OldBuild       | step_count: Int {
  before_distinct_labels | 23  // first_admin_has_no_stored_token
  before_amendments      | 29  // add_pump_read_at
  before_kept_readings   | 52  // named_fire_pays_alone
}

// The server starts on that build's tables, with these rows in them, and runs the steps since.
pub fn with_old_books(build: OldBuild, inserts: [Sql], scene: fn()) {
  test_db.run(main.main, database.Migrations.steps[..build.step_count], inserts: inserts, scene)
}

pub fn set_clock(to: Str) {
  moment = time.parse(to) else panic("that isn't a moment")
  scenarios.move_clock(moment - Clock.now())
}

// ## Callers

fn with_token(name: Str, token: Str) -> TestClient {
  as_user(name).with_header("authorization", "Bearer {token}")
}

pub fn admin() -> TestClient { with_token("admin", admin_token) }

pub fn new_token_for(name: Str, account_id: Int) -> TestClient {
  with_token(name, admin().post("/accounts/{account_id}/token", "").text_at("token"))
}

pub fn add_account(name: Str, role: Str) -> TestClient {
  body = json.object().put("name", name).put("role", role).finish()
  new_token_for(name, admin().post("/accounts", body).int_at("id"))
}

// Returns a refusal's status and code, as in "409 code_taken".
pub fn refusal(reply: Reply) -> Text { "{reply.status()} {reply.text_at("code")}" }

// ## Fires and items

pub fn add_fire(name: Str) -> Int {
  admin().post("/fires", json.object().put("code", name).put("name", name).finish()).int_at("id")
}

pub fn add_item(name: Str, kind: Str) -> Int {
  admin().post("/items", json.object().put("name", name).put("kind", kind).finish()).int_at("id")
}

pub fn set_status(fire_id: Int, status: Str) -> Reply {
  admin().put("/fires/{fire_id}/status", json.object().put("status", status).finish())
}

pub fn ask_for(fire_id: Int, item_id: Int, need: Str) -> Reply {
  admin().put("/fires/{fire_id}/needs/{item_id}", need)
}

// On a new server, this has Alder wind down, and Birch need a pump of model 1 for that long.
pub fn add_job(hours: Int) {
  (_, _, model) = (add_fire("Alder"), add_fire("Birch"), add_item("Mark 3", "pump"))
  _ = set_status(alder, "winding_down")
  _ = ask_for(birch, model, json.object().put("quantity", 1).put("pump_hours", hours).finish())
}

// ## Pumps

pub fn add_pump(
  item_id: Int,
  serial: Str,
  interval: Int = 500,
  hours: Int = 0,
  on: Str = "2027-03-01",
  serviced_at: Int? = none,
) -> Int {
  var body = json.object().put("item_id", item_id).put("serial", serial).put("on", on)
  if serviced_at is some(last) { body = body.put("serviced_at", last) }
  body = body.put("service_interval", interval).put("meter_hours", hours)
  admin().post("/pumps", body.finish()).int_at("id")
}

pub fn read_meter(pump_id: Int, hours: Int, on: Str, at: Moment? = none) -> Reply {
  var body = json.object().put("meter_hours", hours).put("on", on)
  if at is some(moment) { body = body.put("at", moment) }
  admin().post("/pumps/{pump_id}/readings", body.finish())
}

pub fn service(pump_id: Int, hours: Int, on: Str) -> Reply {
  body = json.object().put("meter_hours", hours).put("on", on).finish()
  admin().post("/pumps/{pump_id}/services", body)
}

pub fn correct_meter(pump_id: Int, hours: Int, on: Str, serviced_at: Int) -> Reply {
  body = json.object().put("meter_hours", hours).put("on", on).put("serviced_at", serviced_at)
  admin().put("/pumps/{pump_id}/meter", body.finish())
}

// ## Movements

// A movement that hasn't been sent yet. `send` returns the reply to one, `enter` expects several to
// be taken, and `amend` lists them in an amendment. `fields` are the members of its JSON.
pub data Paper { kind: Text, fields: Text }

// These give a paper's `gear`. To list both hose and a pump, join them with a comma.
pub fn hose(item_id: Int, quantity: Int) -> Text {
  `"hose":[` + json.object().put("item_id", item_id).put("quantity", quantity).finish() + "]"
}

pub fn pump(pump_id: Int, hours: Int) -> Text {
  `"pumps":[` + json.object().put("pump_id", pump_id).put("meter_hours", hours).finish() + "]"
}

// The hose and the pump of `with_empty_books`.
pub fn lengths(quantity: Int) -> Text { hose(1, quantity) }
pub fn pump_at(hours: Int) -> Text { pump(1, hours) }

pub fn issue(to: Int, on: Str, gear: Str) -> Paper {
  Paper { kind: "issue", fields: `"to_fire_id":` + "{to}," + `"on":` + "{json.quote(on)},{gear}" }
}

pub fn handover(from: Int, to: Int, on: Str, gear: Str) -> Paper {
  Paper { kind: "handover", fields: `"from_fire_id":` + "{from},{issue(to, on, gear).fields}" }
}

pub fn mixed_return(on: Str, loads: [(Int, Text)]) -> Paper {
  listed = loads.map(((from, gear)) => `{"from_fire_id":` + "{from},{gear}}").join(",")
  Paper { kind: "return", fields: `"on":` + json.quote(on) + `,"loads":[` + listed + "]" }
}

pub fn gear_return(from: Int, on: Str, gear: Str) -> Paper { mixed_return(on, [(from, copy gear)]) }

pub fn Paper.body(self) -> Text { "\{{@fields}}" }
pub fn Paper.send(self) -> Reply { admin().post("/{@kind}s", @body()) }

pub fn Paper.replacing(self, id: Int) -> Paper {
  Paper { ..self, fields: `"id":` + "{id},{@fields}" }
}

pub fn amendment(withdraw: [Int], record: [Paper]) -> Text {
  listed = record.map(paper => `{"kind":` + "{json.quote(paper.kind)},{paper.fields}}").join(",")
  `{"withdraw":` + json.encode(withdraw) + `,"record":[` + listed + "]}"
}

pub fn amend(withdraw: [Int], record: [Paper]) -> Reply {
  admin().post("/amendments", amendment(withdraw, record))
}

pub fn enter(papers: [Paper]) {
  for paper in papers { expect paper.send().status() == 201 }
}

// ## Grades

pub fn grade(pile_id: Int, findings: Str) -> Reply {
  admin().post("/piles/{pile_id}/grade", findings)
}

pub fn enter_grade(pile_id: Int, findings: Str) { expect grade(pile_id, findings).status() == 201 }

// On a new server, this leaves pile 1 with ten lengths, which Alder had for a day and Birch for
// two. Movement 3 is their return.
pub fn return_passed_hose() {
  _ = (add_fire("Alder"), add_fire("Birch"), add_item("Hose", "hose"))
  enter([
    issue(alder, "2027-02-01", lengths(10)),
    handover(alder, birch, "2027-02-02", lengths(10)),
    gear_return(birch, "2027-02-04", lengths(10)),
  ])
}

// ## Reading the books

pub fn gear_at(fire_id: Int) -> Text { admin().get("/fires/{fire_id}/gear").body }

pub fn hose_at(fire_id: Int) -> Int { admin().get("/fires/{fire_id}/gear").int_at("0.quantity") }

// What Alder, Birch and Cedar owe, which has to add up to the recorded costs.
pub fn owed() -> List<Text> {
  totals = admin().get("/totals")
  expect totals.json_at("charged") == totals.json_at("recorded")
  [alder, birch, cedar].map(id => admin().get("/fires/{id}/statement").json_at("total"))
}

pub fn has_charges(fire_id: Int) -> Bool {
  admin().get("/fires/{fire_id}/charges").int_at("items.size") > 0
}

// The first page of a fire's adjustments, each as in "loss: 3.00 to 0.00".
pub fn adjusted(fire_id: Int) -> List<Text> {
  page = admin().get("/fires/{fire_id}/adjustments")
  List.filled_by(page.int_at("items.size"), at => {
    (before, after) = (page.json_at("items.{at}.before"), page.json_at("items.{at}.after"))
    "{page.text_at("items.{at}.kind")}: {before} to {after}"
  })
}

// Shows each chain as its quantity, and then each fire's id and days.
pub fn traced(pile_id: Int) -> List<Text> {
  json.decode<List<Chain>>(admin().get("/piles/{pile_id}").json_at("chains")).map(chain => {
    "{chain.quantity}: " + chain.stays.map(stay => "{stay.fire_id} for {stay.days}").join(", ")
  })
}

pub fn proposed(part: Str) -> Text { admin().get("/proposals").json_at(part) }

// What's proposed for the only spare pump, and how many hours it's sure to have left.
pub fn outlook() -> Text {
  found = admin().get("/proposals")
  expect found.int_at("pumps.size") + found.int_at("unplaced_pumps.size") == 1
  if found.int_at("pumps.size") == 1 {
    "proposed with {found.int_at("pumps.0.sure_hours_left")}"
  } else {
    "unplaced with {found.int_at("unplaced_pumps.0.sure_hours_left")}"
  }
}

pub fn all_rows() -> List<List<List<Text?>>> {
  [
    test_db.rows("select * from movement order by id"),
    test_db.rows("select * from line order by movement_id, number"),
    test_db.rows("select * from lot order by id"),
    test_db.rows("select * from pile order by id"),
    test_db.rows("select * from pump order by id"),
    test_db.rows("select * from reading order by id"),
    test_db.rows("select * from charge order by cost_id, fire_id"),
    test_db.rows("select * from adjustment order by id"),
  ]
}
