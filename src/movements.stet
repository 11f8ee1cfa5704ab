// The routes by which supply officers record where gear has gone.
import error
import format
import json { Json }
import sql { Row }
import time { Date }
import server/db { Page, Tx }
import server/http { Created, SignedIn }
import server/row
import server/verbs { Verbs }
import ./access { Officer, User }
import ./fires
import ./ledger { Gear, HoseLine, PumpLine }
import ./values { Day, Paging }

pub fn add_routes(edit router: http.Router<User>) {
  router.change("POST /issues", record_issue)
  router.change("POST /handovers", record_handover)
  router.change("POST /returns", record_return)
  router.read("GET /movements", list_movements)
  router.query("GET /movements/:id", show_movement)
}

type Kind = issue | handover | gear_return
Kind is Json { gear_return as "return" }
Kind is Row { gear_return as "return" }

data Movement is Json { id: Int, kind: Kind, on: Date, recorded_by: Int }
Movement is Row { on as "moved_on" }

// The warehouse is at the end that has no fire.
data Line is Json, Row {
  item_id: Int,
  pump_id: Int?,
  quantity: Int,
  from_fire_id: Int?,
  to_fire_id: Int?,
  pile_id: Int?,
}

data Waybill is Json { movement: format.Flat<Movement>, lines: List<Line> }

fn waybill(edit tx: Tx, movement: Movement) -> Waybill {
  lines = tx.all<Line>("""
    select lot.item_id, lot.pump_id, sum(lot.quantity)::bigint as quantity,
      source.fire_id as from_fire_id, lot.fire_id as to_fire_id, lot.pile_id
    from {access.lots()} left join {access.lots()} source on source.id = lot.source_id
    where lot.movement_id = {movement.id}
    group by lot.item_id, lot.pump_id, source.fire_id, lot.fire_id, lot.pile_id order by min(lot.id)
    """)
  Waybill { movement: format.Flat(movement), lines }
}

fn list_movements(_: SignedIn<User>, paging: Paging) -> Page<Movement> {
  db.page<Movement>(access.movements(), "id desc", paging.page())
}

fn show_movement(_: SignedIn<User>, edit tx: Tx, id: Int) -> Waybill {
  movement = error.found(tx.find<Movement>(access.movements(), id))
  waybill(edit tx, movement)
}

fn add_movement(officer: Officer, edit tx: Tx, kind: Kind, on: Date) -> Movement {
  values.check_has_come(on)
  row.required(tx.execute_one<Movement>("""
    insert into {officer.movements()} (kind, moved_on, recorded_by)
    values ({kind}, {on}, {officer.account_id}) returning *
    """))
}

data Issue is Json {
  to_fire_id: Int,
  on: Day,
  hose: List<HoseLine> = [],
  pumps: List<PumpLine> = [],
}

fn record_issue(officer: Officer, edit tx: Tx, new: Issue) -> Created<Waybill> {
  fires.check_exists(edit tx, new.to_fire_id)
  movement = add_movement(officer, edit tx, :issue, new.on)
  gear = Gear { hose: new.hose, pumps: new.pumps }
  parcels = ledger.take_from_warehouse(officer, edit tx, gear, new.on)
  ledger.deliver(officer, edit tx, movement.id, parcels, :fire(new.to_fire_id), new.on)
  Created(waybill(edit tx, movement))
}

data Handover is Json {
  from_fire_id: Int,
  to_fire_id: Int,
  on: Day,
  hose: List<HoseLine> = [],
  pumps: List<PumpLine> = [],
}

// This records what a crew did, so it accepts a pump that's due for service.
fn record_handover(officer: Officer, edit tx: Tx, new: Handover) -> Created<Waybill> {
  if new.from_fire_id == new.to_fire_id {
    fail error.bad_request("A fire can't hand gear to itself.", code: "same_fire")
  }

  fires.check_exists(edit tx, new.to_fire_id)
  movement = add_movement(officer, edit tx, :handover, new.on)
  gear = Gear { hose: new.hose, pumps: new.pumps }
  parcels = ledger.take_from_fire(officer, edit tx, new.from_fire_id, gear, new.on)
  ledger.deliver(officer, edit tx, movement.id, parcels, :fire(new.to_fire_id), new.on)
  Created(waybill(edit tx, movement))
}

data Load is Json { from_fire_id: Int, hose: List<HoseLine> = [], pumps: List<PumpLine> = [] }
data MixedReturn is Json { on: Day, loads: List<Load> }

// Hose of one kind ends up in one pile, whichever fires sent it. Each pump is a pile of its own.
fn record_return(officer: Officer, edit tx: Tx, new: MixedReturn) -> Created<Waybill> {
  if new.loads.is_empty() {
    fail error.bad_request("List at least one load.", code: "no_gear")
  }

  movement = add_movement(officer, edit tx, :gear_return, new.on)
  var parcels = List<ledger.Parcel>()
  for load in new.loads {
    gear = Gear { hose: load.hose, pumps: load.pumps }
    parcels.append(ledger.take_from_fire(officer, edit tx, load.from_fire_id, gear, new.on))
  }

  for (item_id, pump_id), alike in parcels.group_by(parcel => (parcel.item_id, parcel.pump_id)) {
    quantity = alike.sum(parcel => parcel.quantity)
    pile_id = row.required(tx.execute_one<Int>("""
      insert into {officer.piles()} (movement_id, item_id, pump_id, quantity)
      values ({movement.id}, {item_id}, {pump_id}, {quantity}) returning id
      """))
    ledger.deliver(officer, edit tx, movement.id, alike, :pile(pile_id), new.on)
  }

  Created(waybill(edit tx, movement))
}
