// The routes by which supply officers record where gear has gone.
import error
import format
import json { Json }
import sql { Row }
import time { Date }
import server/db { Page, Tx }
import server/http { Created, SignedIn }
import server/row
import server/verbs { Verbs }
import ./access { Officer, User }
import ./ledger
import ./papers { Handover, Issue, Kind, Line, MixedReturn, Paper }
import ./piles
import ./pumps
import ./values { Paging }

pub fn add_routes(edit router: http.Router<User>) {
  router.change("POST /issues", record_issue)
  router.change("POST /handovers", record_handover)
  router.change("POST /returns", record_return)
  router.read("GET /movements", list_movements)
  router.query("GET /movements/:id", show_movement)
}

data Movement is Json { id: Int, kind: Kind, on: Date, recorded_by: Int }
Movement is Row { on as "moved_on" }

data Waybill is Json { movement: format.Flat<Movement>, lines: List<Line> }

fn waybill(edit tx: Tx, movement: Movement) -> Waybill {
  lines = tx.all<Line>("""
    select item_id, pump_id, sum(quantity)::bigint as quantity, from_fire_id, to_fire_id, pile_id
    from {access.lines()} where movement_id = {movement.id}
    group by item_id, pump_id, from_fire_id, to_fire_id, pile_id order by min(number)
    """)
  Waybill { movement: format.Flat(movement), lines }
}

fn list_movements(_: SignedIn<User>, paging: Paging) -> Page<Movement> {
  db.page<Movement>(access.movements(), "id desc", paging.page())
}

fn show_movement(_: SignedIn<User>, edit tx: Tx, id: Int) -> Waybill {
  movement = error.found(tx.find<Movement>(access.movements(), id))
  waybill(edit tx, movement)
}

fn record_issue(officer: Officer, edit tx: Tx, new: Issue) -> Created<Waybill> {
  paper = new.checked(edit tx)
  record(officer, edit tx, paper)
}

fn record_handover(officer: Officer, edit tx: Tx, new: Handover) -> Created<Waybill> {
  paper = new.checked(edit tx)
  record(officer, edit tx, paper)
}

fn record_return(officer: Officer, edit tx: Tx, new: MixedReturn) -> Created<Waybill> {
  paper = new.checked(edit tx)
  record(officer, edit tx, paper)
}

data LineRow is Row { movement_id: Int, moved_on: Date, number: Int, line: Line }

fn record(officer: Officer, edit tx: Tx, paper: Paper) -> Created<Waybill> {
  values.check_has_come(paper.on)
  movement = row.required(tx.execute_one<Movement>("""
    insert into {officer.movements()} (kind, moved_on, recorded_by)
    values ({paper.kind}, {paper.on}, {officer.account_id}) returning *
    """))
  lines = if paper.kind == :gear_return {
    piles.sort_into_piles(officer, edit tx, movement.id, paper.lines)
  } else {
    paper.lines
  }

  _ = tx.insert_all(
    officer.lines(),
    List.filled_by(lines.size, number => {
      LineRow { movement_id: movement.id, moved_on: paper.on, number, line: lines[number] }
    }),
  )
  for line in lines {
    ledger.deliver(officer, edit tx, movement.id, line, paper.on)
  }

  for reading in paper.readings {
    pumps.record_movement_reading(officer, edit tx, reading.pump_id, reading.meter_hours, paper.on)
  }

  Created(waybill(edit tx, movement))
}
