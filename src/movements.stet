// The routes by which supply officers record where gear has gone.
import error
import format
import json { Json }
import sql { Row }
import time { Date }
import server/db { Page, Tx }
import server/http { Created, SignedIn }
import server/row
import server/verbs { Verbs }
import ./access { Officer, User }
import ./ledger
import ./papers { Handover, Issue, Kind, Line, MixedReturn, Paper }
import ./piles
import ./pumps
import ./values { Paging }
import ./picking { Turn }
import ./replay { Move, Shortfall }

pub fn add_routes(edit router: http.Router<User>) {
  router.change("POST /issues", record_issue)
  router.change("POST /handovers", record_handover)
  router.change("POST /returns", record_return)
  router.read("GET /movements", list_movements)
  router.query("GET /movements/:id", show_movement)
}

data Movement is Json { id: Int, kind: Kind, on: Date, recorded_by: Int }
Movement is Row { on as "moved_on" }

data Waybill is Json { movement: format.Flat<Movement>, lines: List<Line> }

fn waybill(edit tx: Tx, movement: Movement) -> Waybill {
  lines = tx.all<Line>("""
    select item_id, pump_id, sum(quantity)::bigint as quantity, from_fire_id, to_fire_id, pile_id
    from {access.lines()} where movement_id = {movement.id}
    group by item_id, pump_id, from_fire_id, to_fire_id, pile_id order by min(number)
    """)
  Waybill { movement: format.Flat(movement), lines }
}

fn list_movements(_: SignedIn<User>, paging: Paging) -> Page<Movement> {
  db.page<Movement>(access.movements(), "id desc", paging.page())
}

fn show_movement(_: SignedIn<User>, edit tx: Tx, id: Int) -> Waybill {
  movement = error.found(tx.find<Movement>(access.movements(), id))
  waybill(edit tx, movement)
}

fn record_issue(officer: Officer, edit tx: Tx, new: Issue) -> Created<Waybill> {
  paper = new.checked(edit tx)
  record(officer, edit tx, paper)
}

fn record_handover(officer: Officer, edit tx: Tx, new: Handover) -> Created<Waybill> {
  paper = new.checked(edit tx)
  record(officer, edit tx, paper)
}

fn record_return(officer: Officer, edit tx: Tx, new: MixedReturn) -> Created<Waybill> {
  paper = new.checked(edit tx)
  record(officer, edit tx, paper)
}

pub fn what_is_lacking(move: Move) -> error.Sentence {
  Line { item_id, pump_id, from_fire_id, to_fire_id, .. } = move.line
  on = values.in_words(move.turn.on)
  gear: error.Sentence = if pump_id is some(id) { "pump {id}" } else { "enough of item {item_id}" }
  fire_id = from_fire_id else return "The warehouse wouldn't have {gear} for the issue of {on}."
  kind: Literal = if to_fire_id is none { "return" } else { "handover" }
  "Fire {fire_id} wouldn't have {gear} for the {kind} of {on}."
}

fn lacking(move: Move) -> error.Error {
  why = what_is_lacking(move)
  if move.line.from_fire_id is none { return error.conflict(why, code: "not_in_warehouse") }
  error.conflict(why, code: "not_held")
}

// Only this gives a movement its day.
fn save_movement(officer: Officer, edit tx: Tx, kind: Kind, on: Date) -> Movement {
  row.required(tx.execute_one<Movement>("""
    insert into {officer.movements()} (kind, moved_on, recorded_by)
    values ({kind}, {on}, {officer.account_id}) returning *
    """))
}

fn record(officer: Officer, edit tx: Tx, paper: Paper) -> Created<Waybill> {
  values.check_has_come(paper.on)
  movement = save_movement(officer, edit tx, paper.kind, paper.on)
  lines = if paper.kind == :gear_return {
    piles.sort_into_piles(officer, edit tx, movement.id, paper.lines)
  } else {
    paper.lines
  }

  turn = Turn { on: movement.on, movement_id: movement.id }
  added =
    List.filled_by(lines.size, number => Move { turn, number, line: lines[number], is_new: true })
  ledger.rearrange(officer, edit tx, [], added) catch Shortfall(short) { fail lacking(short.move) }
  for reading in paper.readings {
    pumps.record_movement_reading(officer, edit tx, reading.pump_id, reading.meter_hours, paper.on)
  }

  Created(waybill(edit tx, movement))
}
