// Moves gear in the books: takes it from one place, and adds it as new lots at another.
import error
import sql { Row }
import time { Date }
import server/db { Tx }
import ./access { Officer }
import ./papers { Line }
import ./picking { Lot, Turn }
import ./pumps

// Gear on its way. `source_id` is the lot that it was taken from, or none for the warehouse.
data Parcel is Row { source_id: Int?, item_id: Int, pump_id: Int?, quantity: Int }

// The warehouse's own stock of hose isn't counted, so any quantity can be issued.
fn take_from_warehouse(edit tx: Tx, line: Line, on: Date) -> List<Parcel> {
  Line { item_id, pump_id, quantity, .. } = line
  if pump_id is some(id) { check_in_warehouse(edit tx, id, on) }
  [Parcel { source_id: none, item_id, pump_id, quantity }]
}

fn check_in_warehouse(edit tx: Tx, pump_id: Int, on: Date) {
  found = pumps.whereabouts(edit tx, pump_id)
  if found.place != :warehouse or (found.since is some(returned_on) and returned_on > on) {
    fail error.conflict("Pump {pump_id} wasn't in stock that day.", code: "not_in_warehouse")
  }
}

data Wanted { fire_id: Int, item_id: Int, pump_id: Int?, quantity: Size }

fn Wanted.not_held(self) -> error.Error {
  if @pump_id is some(id) {
    return error.conflict("Fire {@fire_id} had no pump {id} to send that day.", code: "not_held")
  }

  error.conflict(
    "Fire {@fire_id} didn't have {@quantity} of item {@item_id} to send that day.",
    code: "not_held",
  )
}

fn take_from_lots(officer: Officer, edit tx: Tx, wanted: Wanted, turn: Turn) -> List<Parcel> {
  Wanted { fire_id, item_id, pump_id, quantity } = wanted
  lots = tx.all<Lot>("""
    select *, arrived_on as moved_on from {access.lots()}
    where fire_id = {fire_id} and item_id = {item_id} and held > 0
      and pump_id is not distinct from {pump_id}
    order by arrived_on, id
    """)
  amounts = picking.pick(lots, quantity, turn) else fail wanted.not_held()

  var parcels = List<Parcel>()
  for at, lot in lots {
    if amounts[at] == 0 { continue }
    tx.execute("update {officer.lots()} set held = held - {amounts[at]} where id = {lot.id}")
    parcels.push(Parcel { source_id: lot.id, item_id, pump_id, quantity: amounts[at] })
  }

  parcels
}

data NewLot is Row {
  movement_id: Int,
  fire_id: Int?,
  pile_id: Int?,
  arrived_on: Date,
  parcel: Parcel,
  held: Int,
}

pub fn deliver(officer: Officer, edit tx: Tx, movement_id: Int, line: Line, on: Date) {
  Line { item_id, pump_id, quantity, from_fire_id, to_fire_id: fire_id, pile_id } = line
  parcels = if from_fire_id is some(from) {
    take_from_lots(
      officer,
      edit tx,
      Wanted { fire_id: from, item_id, pump_id, quantity },
      Turn { on, movement_id },
    )
  } else {
    take_from_warehouse(edit tx, line, on)
  }

  lots = parcels.map(parcel => {
    NewLot { movement_id, fire_id, pile_id, arrived_on: on, parcel, held: parcel.quantity }
  })

  _ = tx.insert_all(officer.lots(), lots)
}
