// What each fire wants to hold in all. Gear that arrives counts toward that, however it got there.
import error
import json { Json }
import sql { Row }
import server/db { Tx }
import server/http { SignedIn }
import server/row
import server/verbs { Verbs }
import ./access { Officer, User }
import ./catalog
import ./fires
import ./values { PositiveHours, Quantity }

pub fn add_routes(edit router: http.Router<User>) {
  router.query("GET /fires/:id/needs", list_needs)
  router.change("PUT /fires/:id/needs/:item_id", set_need)
  router.change("DELETE /fires/:id/needs/:item_id", drop_need)
}

data Need is Json, Row { item_id: Int, quantity: Int, pump_hours: Int? }

fn list_needs(_: SignedIn<User>, edit tx: Tx, id: Int) -> List<Need> {
  fires.check_exists(edit tx, id)
  tx.all<Need>("select * from {access.needs()} where fire_id = {id} order by item_id")
}

// `pump_hours` is how long the fire expects to run each pump.
data NewNeed is Json { quantity: Quantity, pump_hours: PositiveHours? }

fn set_need(officer: Officer, edit tx: Tx, id: Int, item_id: Int, new: NewNeed) -> Need {
  fires.check_exists(edit tx, id)
  is_pump = catalog.kind_of(edit tx, item_id) == :pump
  if is_pump != (new.pump_hours is not none) {
    fail error.bad_request("Give pump_hours for a pump, and not for hose.", code: "wrong_kind")
  }

  row.required(tx.execute_one<Need>("""
    insert into {officer.needs()} (fire_id, item_id, quantity, pump_hours)
    values ({id}, {item_id}, {new.quantity}, {new.pump_hours})
    on conflict (fire_id, item_id)
      do update set quantity = excluded.quantity, pump_hours = excluded.pump_hours
    returning *
    """))
}

fn drop_need(officer: Officer, edit tx: Tx, id: Int, item_id: Int) {
  tx.must_change("delete from {officer.needs()} where fire_id = {id} and item_id = {item_id}")
}
