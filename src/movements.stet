// Issues, handovers and returns. Every change to them goes through `apply`, whichever route it
// comes by.
import error
import format
import json { Json }
import sql { Row }
import time { Date }
import server/db { Page, Tx }
import server/http { Created, SignedIn }
import server/row
import server/verbs { Verbs }
import ./access { Officer, User }
import ./ledger
import ./meter { Reading }
import ./papers { Handover, Issue, Kind, Line, MixedReturn, Paper }
import ./picking { Position }
import ./piles
import ./pumps
import ./replay { Move, Shortfall }
import ./turns
import ./values { Paging }

pub fn add_routes(edit router: http.Router<User>) {
  turns.change(edit router, "POST /issues", record_issue)
  turns.change(edit router, "POST /handovers", record_handover)
  turns.change(edit router, "POST /returns", record_return)
  router.read("GET /movements", list_movements)
  router.query("GET /movements/:id", show_movement)
}

pub data Movement { id: Int, kind: Kind, on: Date, recorded_by: Int }
Movement is Json
Movement is Row { on as "moved_on" }

pub fn find(edit tx: Tx, id: Int) -> Movement {
  error.found(tx.find<Movement>(access.movements(), id))
}

pub data Waybill { movement: format.Flat<Movement>, lines: List<Line> }
Waybill is Json

// Lines that differ only in quantity are shown as one.
pub fn Waybill.new(movement: Movement, lines: [Line]) -> Waybill {
  merged = lines
    .group_by(line => Line { ..line, quantity: 0 })
    .map((line, alike) => Line { ..line, quantity: alike.sum(each => each.quantity) })

  Waybill { movement: format.Flat(movement), lines: merged }
}

fn list_movements(_: SignedIn<User>, paging: Paging) -> Page<Movement> {
  db.page<Movement>(access.movements(), "id desc", paging.page())
}

fn show_movement(_: SignedIn<User>, edit tx: Tx, id: Int) -> Waybill {
  movement = find(edit tx, id)
  lines = tx.all<Line>("select * from {access.lines()} where movement_id = {id} order by number")
  Waybill(movement, lines)
}

// ## Recording one movement

fn record_issue(officer: Officer, edit tx: Tx, new: Issue) -> Created<Waybill> {
  paper = new.checked(edit tx)
  record(officer, edit tx, paper)
}

fn record_handover(officer: Officer, edit tx: Tx, new: Handover) -> Created<Waybill> {
  paper = new.checked(edit tx)
  record(officer, edit tx, paper)
}

fn record_return(officer: Officer, edit tx: Tx, new: MixedReturn) -> Created<Waybill> {
  paper = new.checked(edit tx)
  record(officer, edit tx, paper)
}

fn record(officer: Officer, edit tx: Tx, paper: Paper) -> Created<Waybill> {
  recorded = apply(officer, edit tx, [], [Entry { id: none, paper }]) catch Shortfall(short) {
    fail lacking(short.move)
  }

  Created(recorded[0])
}

pub fn what_is_lacking(move: Move) -> error.Sentence {
  Line { item_id, pump_id, from_fire_id, to_fire_id, .. } = move.line
  on = values.in_words(move.position.on)
  gear: error.Sentence = if pump_id is some(id) { "pump {id}" } else { "enough of item {item_id}" }
  fire_id = from_fire_id else return "The warehouse wouldn't have {gear} for the issue of {on}."
  kind: Literal = if to_fire_id is none { "return" } else { "handover" }
  "Fire {fire_id} wouldn't have {gear} for the {kind} of {on}."
}

pub fn lacking(move: Move) -> error.Error {
  why = what_is_lacking(move)
  if move.line.from_fire_id is none { return error.conflict(why, code: "not_in_warehouse") }
  error.conflict(why, code: "not_held")
}

// ## Changing the movements

// A paper to record, and the movement that it replaces if there is one.
pub data Entry { id: Int?, paper: Paper }

// Returns the entries' movements. Each id has to be a different movement's, of its entry's kind.
// Only the end result is checked, and this fails with a `Shortfall` if some movement would then
// lack its gear.
pub fn apply(officer: Officer, edit tx: Tx, withdrawn: [Int], entries: [Entry]) -> List<Waybill> {
  old_ids = withdrawn + entries.filter_map(entry => entry.id)
  removed = remove_lines(officer, edit tx, old_ids)
  for id in withdrawn { piles.check_grades_stand(piles.of_return(edit tx, id), []) }

  listed_before =
    Set.of(removed.map(move => (move.position.movement_id, move.line.item_id, move.line.pump_id)))
  var recorded = List<Waybill>(), added = List<Move>()
  for entry in entries {
    values.check_has_come(entry.paper.on)
    movement = save_movement(officer, edit tx, entry.id, entry.paper.kind, entry.paper.on)
    position = Position { on: movement.on, movement_id: movement.id }
    lines = lines_with_piles(officer, edit tx, movement.id, entry)
    for number, line in lines {
      is_new = not listed_before.has((movement.id, line.item_id, line.pump_id))
      added.push(Move { position, number, line, is_new })
    }

    recorded.push(Waybill(movement, lines))
  }

  ledger.rearrange(officer, edit tx, removed, added)
  pumps.withdraw_readings(officer, edit tx, old_ids)
  read_meters(officer, edit tx, entries, recorded.map(waybill => waybill.movement.value.id))
  piles.remove_unlisted(officer, edit tx, removed.filter_map(move => move.line.pile_id))
  for id in withdrawn {
    tx.execute("delete from {officer.movements()} where id = {id}")
    tx.log_after_commit("account {officer.account_id} withdrew movement {id}")
  }

  recorded
}

fn remove_lines(officer: Officer, edit tx: Tx, ids: [Int]) -> List<Move> {
  if ids.is_empty() { return [] }
  tx.execute_all<Move>("delete from {officer.lines()} where movement_id = any({ids}) returning *")
}

// Only this gives a movement its day.
fn save_movement(officer: Officer, edit tx: Tx, replaced: Int?, kind: Kind, on: Date) -> Movement {
  id = replaced else return row.required(tx.execute_one<Movement>("""
    insert into {officer.movements()} (kind, moved_on, recorded_by)
    values ({kind}, {on}, {officer.account_id}) returning *
    """))
  tx.log_after_commit("account {officer.account_id} replaced movement {id}")
  row.required(tx.execute_one<Movement>("""
    update {officer.movements()} set moved_on = {on}, recorded_by = {officer.account_id}
    where id = {id} returning *
    """))
}

fn lines_with_piles(officer: Officer, edit tx: Tx, movement_id: Int, entry: Entry) -> List<Line> {
  if entry.paper.kind != :gear_return { return entry.paper.lines }
  saved = if entry.id is some(id) { piles.of_return(edit tx, id) } else { [] }
  piles.sort_into_piles(officer, edit tx, movement_id, saved, entry.paper.lines)
}

// They're taken in the movements' order, so it doesn't matter how those were listed.
fn read_meters(officer: Officer, edit tx: Tx, entries: [Entry], ids: [Int]) {
  indexes = List.filled_by(entries.size, at => at)
  for at in indexes.sorted_by(at => (entries[at].paper.on, ids[at])) {
    Paper { on, readings, .. } = entries[at].paper
    for line in readings {
      reading = Reading { hours: line.meter_hours, on }
      pumps.add_movement_reading(officer, edit tx, ids[at], line.pump_id, reading)
    }
  }
}
