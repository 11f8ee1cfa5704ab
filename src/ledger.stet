// Moves gear in the books: takes it from one place, and adds it as new lots at another.
import error
import json { Json }
import sql { Row }
import time { Date }
import server/db { Tx }
import ./access { Officer }
import ./catalog
import ./fires
import ./picking { Lot }
import ./pumps { Pump }
import ./values { Day, Hours, Quantity }

pub data HoseLine { item_id: Int, quantity: Quantity }
pub HoseLine is Json

// A pump's meter is read each time that it moves.
pub data PumpLine { pump_id: Int, meter_hours: Hours }
pub PumpLine is Json

pub data Gear { hose: [HoseLine], pumps: [PumpLine] }

// Gear on its way. `source_id` is the lot that it was taken from, or none for the warehouse.
pub data Parcel { source_id: Int?, item_id: Int, pump_id: Int?, quantity: Int }
Parcel is Row

fn Gear.check_not_empty(self) {
  if @hose.is_empty() and @pumps.is_empty() {
    fail error.bad_request("List some hose or a pump.", code: "no_gear")
  }
}

fn read_meter(officer: Officer, edit tx: Tx, line: PumpLine, on: Day) -> Pump {
  pumps.record_movement_reading(officer, edit tx, line.pump_id, line.meter_hours, on)
  pumps.find(edit tx, line.pump_id)
}

// The warehouse's own stock of hose isn't counted, so any quantity can be issued.
pub fn take_from_warehouse(officer: Officer, edit tx: Tx, gear: Gear, on: Day) -> List<Parcel> {
  gear.check_not_empty()
  var parcels = List<Parcel>()
  for line in gear.hose {
    catalog.check_kind(edit tx, line.item_id, :hose)
    parcels.push(Parcel {
      source_id: none,
      item_id: line.item_id,
      pump_id: none,
      quantity: line.quantity,
    })
  }

  for line in gear.pumps {
    if parcels.any(parcel => parcel.pump_id == line.pump_id) {
      fail error.bad_request("Pump {line.pump_id} is listed twice.", code: "listed_twice")
    }

    check_in_warehouse(edit tx, line.pump_id, on)
    pump = read_meter(officer, edit tx, line, on)
    parcels.push(Parcel {
      source_id: none,
      item_id: pump.item_id,
      pump_id: line.pump_id,
      quantity: 1,
    })
  }

  parcels
}

fn check_in_warehouse(edit tx: Tx, pump_id: Int, on: Date) {
  found = pumps.whereabouts(edit tx, pump_id)
  if found.place != :warehouse or (found.since is some(returned_on) and returned_on > on) {
    fail error.conflict("Pump {pump_id} wasn't in stock that day.", code: "not_in_warehouse")
  }
}

pub fn take_from_fire(
  officer: Officer,
  edit tx: Tx,
  fire_id: Int,
  gear: Gear,
  on: Day,
) -> List<Parcel> {
  gear.check_not_empty()
  fires.check_exists(edit tx, fire_id)
  var parcels = List<Parcel>()
  for line in gear.hose {
    catalog.check_kind(edit tx, line.item_id, :hose)
    wanted = Wanted { fire_id, item_id: line.item_id, pump_id: none, quantity: line.quantity }
    parcels.append(take_from_lots(officer, edit tx, wanted, on))
  }

  for line in gear.pumps {
    pump = read_meter(officer, edit tx, line, on)
    wanted = Wanted { fire_id, item_id: pump.item_id, pump_id: line.pump_id, quantity: 1 }
    parcels.append(take_from_lots(officer, edit tx, wanted, on))
  }

  parcels
}

data Wanted { fire_id: Int, item_id: Int, pump_id: Int?, quantity: Quantity }

fn Wanted.not_held(self) -> error.Error {
  if @pump_id is some(id) {
    return error.conflict("Fire {@fire_id} had no pump {id} to send that day.", code: "not_held")
  }

  error.conflict(
    "Fire {@fire_id} didn't have {@quantity} of item {@item_id} to send that day.",
    code: "not_held",
  )
}

fn take_from_lots(officer: Officer, edit tx: Tx, wanted: Wanted, on: Date) -> List<Parcel> {
  Wanted { fire_id, item_id, pump_id, quantity } = wanted
  lots = tx.all<Lot>("""
    select * from {access.lots()}
    where fire_id = {fire_id} and item_id = {item_id} and held > 0
      and pump_id is not distinct from {pump_id}
    order by arrived_on, id
    """)
  amounts = picking.pick(lots, quantity, on) else fail wanted.not_held()

  var parcels = List<Parcel>()
  for at, lot in lots {
    if amounts[at] == 0 { continue }
    tx.execute("update {officer.lots()} set held = held - {amounts[at]} where id = {lot.id}")
    parcels.push(Parcel { source_id: lot.id, item_id, pump_id, quantity: amounts[at] })
  }

  parcels
}

pub type Place = fire(Int) | pile(Int)

data NewLot is Row {
  movement_id: Int,
  fire_id: Int?,
  pile_id: Int?,
  arrived_on: Date,
  parcel: Parcel,
  held: Int,
}

pub fn deliver(
  officer: Officer,
  edit tx: Tx,
  movement_id: Int,
  parcels: [Parcel],
  to: Place,
  on: Date,
) {
  fire_id = if to is :fire(id) { some(id) } else { none }
  pile_id = if to is :pile(id) { some(id) } else { none }
  lots = parcels.map(parcel => {
    NewLot { movement_id, fire_id, pile_id, arrived_on: on, parcel, held: parcel.quantity }
  })

  _ = tx.insert_all(officer.lots(), lots)
}
