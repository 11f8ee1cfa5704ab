// Sends the model's papers, findings and entries to the server, as JSON.
import json { Json }
import time
import server/scenarios { Reply }
import /src/scene { admin, handover, hose, issue, mixed_return, pump }
import ./model { Change, Finding, Line, MeterEntry, Need, Paper, date_of, unsaved }

// Adds the fires, items and pumps. Each pump's meter shows 0 today.
pub fn set_up() {
  for id in model.fire_ids { _ = scene.add_fire("F-{id}") }
  for id in 1..=4 {
    _ = scene.add_item("Item {id}", if model.hose_items.has(id) { "hose" } else { "pump" })
  }

  for id in model.pump_ids { _ = scene.add_pump(model.item_of(id), "P-{id}") }
}

// ## Movements

fn gear_of(line: Line) -> Text {
  if line.pump_id is some(id) {
    pump(id, line.meter_hours)
  } else {
    hose(line.item_id, line.quantity)
  }
}

fn written(paper: Paper) -> scene.Paper {
  on = date_of(paper.day)
  loads = paper.loads.map(((from, line)) => (from else 0, gear_of(line)))
  to = paper.to else return mixed_return(on, loads)
  (from, gear) = loads[0]
  if paper.kind() == "issue" { issue(to, on, gear) } else { handover(from, to, on, gear) }
}

pub fn record(paper: Paper) -> Reply { written(paper).send() }

pub fn amend(change: Change) -> Reply {
  scene.amend(change.withdrawn, change.recorded.map(paper => {
    if paper.id < unsaved { written(paper).replacing(paper.id) } else { written(paper) }
  }))
}

pub fn withdraw_movement(id: Int) -> Reply { admin().delete("/movements/{id}") }

data SavedLine is Json { item_id: Int, pump_id: Int?, pile_id: Int? }
data Waybill is Json { id: Int, lines: List<SavedLine> }

// The paper with the id and the piles that the server gave it, in `answer`.
pub fn saved_as(paper: Paper, answer: Str) -> Paper {
  Waybill { id, lines } = json.decode<Waybill>(answer)
  piles = lines.filter_map(line => ((line.item_id, line.pump_id), try line.pile_id))
  Paper { ..paper, id, pile_ids: Map.of_pairs(piles) }
}

// ## Grades

pub fn grade(pile_id: Int, findings: [Finding]) -> Reply {
  var body = json.object()
  for found in findings {
    var fields = json.object().put("quantity", found.quantity).put("cost", found.amount)
    if found.at_fire_id is some(fire_id) { fields = fields.put("at_fire_id", fire_id) }
    body = body.object(found.kind, fields)
  }

  scene.grade(pile_id, body.finish())
}

pub fn withdraw_grade(pile_id: Int) -> Reply { admin().delete("/piles/{pile_id}/grade") }

// ## Meters and needs

// The whole season is played before this, so an age that's rounded up counts back from it.
fn end_of_hour() -> Moment {
  time.parse("2027-03-01T10:00:00Z") else panic("that's a moment")
}

pub fn enter_meter(pump_id: Int, entry: MeterEntry) -> Reply {
  match entry {
    :reading(note) => {
      at = note.age.map(hours_old => end_of_hour() - 1h * hours_old)
      scene.read_meter(pump_id, note.hours, date_of(note.day), at)
    }
    :service(note) => scene.service(pump_id, note.hours, date_of(note.day))
    :correction(note, serviced_at) =>
      scene.correct_meter(pump_id, note.hours, date_of(note.day), serviced_at)
  }
}

pub fn set_status(fire_id: Int, is_winding_down: Bool) -> Reply {
  scene.set_status(fire_id, if is_winding_down { "winding_down" } else { "active" })
}

pub fn ask_for(fire_id: Int, item_id: Int, need: Need) -> Reply {
  var body = json.object().put("quantity", need.quantity)
  if need.pump_hours is some(hours) { body = body.put("pump_hours", hours) }
  scene.ask_for(fire_id, item_id, body.finish())
}
