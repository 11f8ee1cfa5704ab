// The register of pumps, with their meter readings and services.
import error
import json { Json }
import sql { Row }
import time { Date }
import server/db { Page, Tx }
import server/http { Created, SignedIn }
import server/row_ids { Id }
import server/verbs { Verbs }
import ./access { Meters, Officer, Pumps, Storekeeper, User }
import ./catalog
import ./meter { Meter, Reading }
import ./values { Day, Hours, Label, Paging, PositiveHours, ServicedAt }

pub fn add_routes(edit router: http.Router<User>) {
  router.change("POST /pumps", register_pump)
  router.read("GET /pumps", list_pumps)
  router.query("GET /pumps/:id", show_pump)
  router.change("POST /pumps/:id/readings", add_reading)
  router.change("POST /pumps/:id/services", add_service)
  router.change("PUT /pumps/:id/meter", correct_meter)
}

// ## The register

pub data Pump { id: Id<Pumps>, item_id: Int, serial: Text, meter: Meter }
Pump is Row

data PumpView is Json {
  id: Id<Pumps>,
  item_id: Int,
  serial: Text,
  service_interval: Int,
  meter_hours: Int,
  read_on: Date,
  hours_left: Int,
  is_due: Bool,
}

fn Pump.view(self) -> PumpView {
  PumpView {
    id: @id,
    item_id: @item_id,
    serial: @serial,
    service_interval: @meter.service_interval,
    meter_hours: @meter.meter_hours,
    read_on: @meter.read_on,
    hours_left: @meter.hours_left(),
    is_due: @meter.is_due(),
  }
}

pub fn find(edit tx: Tx, id: Int) -> Pump {
  tx.find<Pump>(access.pumps(), id)
    else fail error.new(404, "There's no pump {id}.", code: "no_such_pump")
}

fn show_pump(_: SignedIn<User>, edit tx: Tx, id: Int) -> PumpView { find(edit tx, id).view() }

fn list_pumps(_: SignedIn<User>, paging: Paging) -> Page<PumpView> {
  page = db.page<Pump>(access.pumps(), "id", paging.page())
  Page { items: page.items.map(pump => pump.view()), next: page.next }
}

// `on` is the day that the meter was read.
data NewPump is Json {
  item_id: Int,
  serial: Label,
  service_interval: PositiveHours,
  meter_hours: Hours,
  on: Day?,
  serviced_at: ServicedAt = 0,
}

fn future_service() -> error.Error {
  error.bad_request("serviced_at is past meter_hours.", code: "future_service")
}

fn register_pump(keeper: Storekeeper, edit tx: Tx, new: NewPump) -> Created<PumpView> {
  reading = Reading { hours: new.meter_hours, on: new.on else values.earliest_today() }
  values.check_has_come(reading.on)
  gauge = Meter.of(new.service_interval, reading, new.serviced_at) else fail future_service()
  catalog.check_kind(edit tx, new.item_id, :pump)
  added = tx.execute_one<Pump>("""
    insert into {keeper.pumps()}
      (item_id, serial, service_interval, meter_hours, read_on, service_due_at, corrected_on)
    values ({new.item_id}, {new.serial}, {gauge.service_interval}, {gauge.meter_hours},
      {gauge.read_on}, {gauge.service_due_at}, {gauge.corrected_on})
    on conflict do nothing returning *
    """)
  pump = added else fail error.conflict("That pump is already registered.", code: "serial_taken")
  Created(save_reading(edit tx, keeper.meters(), pump, reading, gauge).view())
}

// ## Saving a meter

// Saves a reading, and the meter that has taken it in. It's kept even if it changed nothing, since
// the meter is worked out from the others if one is withdrawn.
fn save_reading(
  edit tx: Tx,
  meters: Meters,
  pump: Pump,
  reading: Reading,
  next: Meter,
  movement_id: Int? = none,
) -> Pump {
  tx.execute("""
    insert into {meters.readings} (pump_id, movement_id, meter_hours, read_on, read_at)
    values ({pump.id}, {movement_id}, {reading.hours}, {reading.on}, {reading.at})
    """)
  save_meter(edit tx, meters, pump, next)
}

// Only a withdrawal calls this by itself.
fn save_meter(edit tx: Tx, meters: Meters, pump: Pump, next: Meter) -> Pump {
  updated = Pump { ..pump, meter: next }
  tx.save(meters.pumps, pump, updated)
  updated
}

// ## Readings

fn Pump.ran_backward(self) -> error.Error {
  (hours, on) = (@meter.meter_hours, values.in_words(@meter.read_on))
  error.conflict(
    "Pump {@id.value} last showed {hours} hours on {on}, and a meter can't run backward.",
    code: "meter_backward",
  )
}

fn add_reading(officer: Officer, edit tx: Tx, id: Int, reading: Reading) -> PumpView {
  claim before save_meter(_, _, pump, next) {
    next.takes_in(pump.meter, reading) and next.serviced_at() == pump.meter.serviced_at()
  }

  values.check_has_come(reading.on)
  if reading.at is some(at) { values.check_time(at, reading.on) }
  pump = find(edit tx, id)
  next = pump.meter.with_reading(reading) else fail pump.ran_backward()
  save_reading(edit tx, officer.meters(), pump, reading, next).view()
}

// A movement has to be recorded however late it is, but a number from a correction's day or earlier
// may be another meter's.
pub fn add_movement_reading(
  officer: Officer,
  edit tx: Tx,
  movement_id: Int,
  id: Int,
  reading: Reading,
) {
  claim before save_meter(_, _, pump, next) {
    next.takes_in(pump.meter, reading)
      and next.serviced_at() == pump.meter.serviced_at()
      and not pump.meter.is_in_doubt_on(reading.on)
  }

  values.check_has_come(reading.on)
  pump = find(edit tx, id)
  if pump.meter.correction_since(reading.on) is not none { return }
  next = pump.meter.with_reading(reading) else fail pump.ran_backward()
  _ = save_reading(edit tx, officer.meters(), pump, reading, next, movement_id)
}

// Leaves each meter as if these movements had never been sent. No meter can refuse that.
pub fn withdraw_readings(officer: Officer, edit tx: Tx, movement_ids: [Int]) {
  claim before save_meter(_, _, pump, next) {
    last Meter.with_only(pump.meter, _) returned rest and next == rest
  }

  if movement_ids.is_empty() { return }
  meters = officer.meters()
  pump_ids = tx.execute_all<Int>(
    "delete from {meters.readings} where movement_id = any({movement_ids}) returning pump_id"
  )
  for id in Set.of(pump_ids) {
    pump = find(edit tx, id)
    rest = tx.all<Reading>("select * from {access.readings()} where pump_id = {id} order by id")
    _ = save_meter(edit tx, meters, pump, pump.meter.with_only(rest))
  }
}

// ## Services and corrections

data Service is Json { meter_hours: Hours, on: Day }

fn before_correction(corrected_on: Date) -> error.Error {
  on = values.in_words(corrected_on)
  advice: error.Sentence = "what the present meter shows, and with that less the hours run since the service as serviced_at"
  error.conflict(
    "The meter was corrected on {on}, so send a correction with {advice}.",
    code: "before_correction",
  )
}

fn add_service(keeper: Storekeeper, edit tx: Tx, id: Int, service: Service) -> PumpView {
  claim before save_meter(_, _, pump, next) {
    next.takes_in(pump.meter, Reading { hours: service.meter_hours, on: service.on })
      and next.serviced_at() == max(pump.meter.serviced_at(), service.meter_hours)
  }

  reading = Reading { hours: service.meter_hours, on: service.on }
  values.check_has_come(reading.on)
  pump = find(edit tx, id)
  if pump.meter.correction_since(reading.on) is some(day) { fail before_correction(day) }
  next = pump.meter.with_service(reading) else fail pump.ran_backward()
  save_reading(edit tx, keeper.meters(), pump, reading, next).view()
}

data Correction is Json {
  meter_hours: Hours,
  on: Day,
  serviced_at: ServicedAt,
  service_interval: PositiveHours?,
}

// This sets aside every reading that was entered before it, as after a slip or a new meter.
fn correct_meter(keeper: Storekeeper, edit tx: Tx, id: Int, new: Correction) -> PumpView {
  claim before save_meter(_, _, pump, next) {
    next.meter_hours == new.meter_hours
      and next.read_on == new.on
      and next.read_at is none
      and next.serviced_at() == new.serviced_at
      and next.service_interval == (new.service_interval else pump.meter.service_interval)
  }

  // The days in doubt are those up to this correction or any other.
  claim before save_meter(_, _, pump, next) {
    every day: Date {
      next.is_in_doubt_on(day) == (day <= new.on or pump.meter.is_in_doubt_on(day))
    }
  }

  (meters, reading) = (keeper.meters(), Reading { hours: new.meter_hours, on: new.on })
  values.check_has_come(reading.on)
  pump = find(edit tx, id)
  if pump.meter.corrected_on is some(latest) and new.on < latest { fail before_correction(latest) }
  next =
    pump.meter.corrected(new.service_interval, reading, new.serviced_at) else fail future_service()
  tx.execute("delete from {meters.readings} where pump_id = {id}")
  save_reading(edit tx, meters, pump, reading, next).view()
}
