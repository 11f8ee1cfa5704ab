// The incidents that hold gear and are charged for it.
import error
import json { Json }
import sql { Row }
import server/db { Page, Tx }
import server/http { Created, SignedIn }
import server/row_ids { Id }
import server/verbs { Verbs }
import ./access { Fires, Officer, User }
import ./values { Label, Name, Paging }

pub fn add_routes(edit router: http.Router<User>) {
  router.change("POST /fires", add_fire)
  router.read("GET /fires", list_fires)
  router.change("PUT /fires/:id/status", set_status)
  router.query("GET /fires/:id/gear", show_gear)
}

type Status = active | winding_down
Status is Json
Status is Row

data Fire is Json, Row { id: Id<Fires>, code: Text, name: Text, status: Status }

// Fires often share a name, so it's the incident's code that has to be unique.
data NewFire is Json { code: Label, name: Name }

fn add_fire(officer: Officer, edit tx: Tx, new: NewFire) -> Created<Fire> {
  added = tx.execute_one<Fire>("""
    insert into {officer.fires()} (code, name) values ({new.code}, {new.name})
    on conflict do nothing returning *
    """)
  Created(added else fail error.conflict("Another fire has that code.", code: "code_taken"))
}

fn list_fires(_: SignedIn<User>, paging: Paging) -> Page<Fire> {
  db.page<Fire>(access.fires(), "id", paging.page())
}

data NewStatus is Json { status: Status }

// A fire can flare up again, so the status may change either way.
fn set_status(officer: Officer, edit tx: Tx, id: Int, new: NewStatus) -> Fire {
  error.found(
    tx.execute_one<Fire>(
      "update {officer.fires()} set status = {new.status} where id = {id} returning *"
    )
  )
}

pub fn check_exists(edit tx: Tx, id: Int) {
  if tx.find<Fire>(access.fires(), id) is none {
    fail error.new(404, "There's no fire {id}.", code: "no_such_fire")
  }
}

data Holding is Json, Row { item_id: Int, pump_id: Int?, quantity: Int }

fn show_gear(_: SignedIn<User>, edit tx: Tx, id: Int) -> List<Holding> {
  check_exists(edit tx, id)
  tx.all<Holding>("""
    select item_id, pump_id, sum(held)::bigint as quantity from {access.lots()}
    where fire_id = {id} and held > 0 group by item_id, pump_id order by item_id, pump_id
    """)
}
