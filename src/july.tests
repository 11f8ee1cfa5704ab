// Helpers for scenes in July 2026, whose papers can be sent in any order.
import json
import server/scenarios { Reply }
import server/test_db
import ./scene { add_fire, add_item, admin }

pub const alder = 1
pub const birch = 2
pub const cedar = 3

// Item 1 is hose. Pump 1 has a 100-hour interval, and is registered on June 1 at 0 hours.
pub fn with_empty_books(play: fn()) {
  scene.with_server(() => {
    for name in ["Alder", "Birch", "Cedar"] { _ = add_fire(name) }
    _ = (add_item("Hose", "hose"), add_item("Mark 3", "pump"))
    new = `{"item_id":2,"serial":"P-1","service_interval":100,"meter_hours":0,"on":"2026-06-01"}`
    expect admin().post("/pumps", new).status() == 201
    play()
  })
}

pub fn lengths(quantity: Int) -> Text { scene.hose(1, quantity) }
pub fn pump_at(hours: Int) -> Text { scene.pump(1, hours) }

// `fields` are the members of its JSON.
pub data Paper { kind: Text, fields: Text }

pub fn issue(to: Int, on: Str, gear: Str) -> Paper {
  Paper { kind: "issue", fields: `"to_fire_id":` + "{to}," + `"on":` + "{json.quote(on)},{gear}" }
}

pub fn handover(from: Int, to: Int, on: Str, gear: Str) -> Paper {
  Paper { kind: "handover", fields: `"from_fire_id":` + "{from},{issue(to, on, gear).fields}" }
}

pub fn mixed_return(on: Str, loads: [(Int, Text)]) -> Paper {
  listed = loads.map(((from, gear)) => `{"from_fire_id":` + "{from},{gear}}").join(",")
  Paper { kind: "return", fields: `"on":` + json.quote(on) + `,"loads":[` + listed + "]" }
}

pub fn gear_return(from: Int, on: Str, gear: Str) -> Paper { mixed_return(on, [(from, copy gear)]) }

pub fn Paper.body(self) -> Text { "\{{@fields}}" }
pub fn Paper.send(self) -> Reply { admin().post("/{@kind}s", @body()) }

pub fn Paper.replacing(self, id: Int) -> Paper {
  Paper { ..self, fields: `"id":` + "{id},{@fields}" }
}

pub fn amendment(withdraw: [Int], record: [Paper]) -> Text {
  listed = record.map(paper => `{"kind":` + "{json.quote(paper.kind)},{paper.fields}}").join(",")
  `{"withdraw":` + json.encode(withdraw) + `,"record":[` + listed + "]}"
}

pub fn amend(withdraw: [Int], record: [Paper]) -> Reply {
  admin().post("/amendments", amendment(withdraw, record))
}

pub fn enter(papers: [Paper]) {
  for paper in papers { expect paper.send().status() == 201 }
}

pub fn grade_pile(id: Int, findings: Str) {
  expect admin().post("/piles/{id}/grade", findings).status() == 201
}

// What Alder, Birch and Cedar owe, which has to add up to the recorded costs.
pub fn owed() -> List<Text> {
  totals = admin().get("/totals")
  expect totals.json_at("charged") == totals.json_at("recorded")
  [alder, birch, cedar].map(id => admin().get("/fires/{id}/statement").json_at("total"))
}

pub fn has_charges(fire_id: Int) -> Bool {
  admin().get("/fires/{fire_id}/charges").int_at("items.size") > 0
}

pub fn hose_at(fire_id: Int) -> Int { admin().get("/fires/{fire_id}/gear").int_at("0.quantity") }

pub fn all_rows() -> List<List<List<Text?>>> {
  [
    test_db.rows("select * from movement order by id"),
    test_db.rows("select * from line order by movement_id, number"),
    test_db.rows("select * from lot order by id"),
    test_db.rows("select * from pile order by id"),
    test_db.rows("select * from pump order by id"),
    test_db.rows("select * from reading order by id"),
    test_db.rows("select * from charge order by cost_id, fire_id"),
    test_db.rows("select * from adjustment order by id"),
  ]
}
