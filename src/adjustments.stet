// The record of how each fire's bill has changed since a cost was first divided.
import json { Json }
import sql { Row }
import server/db { Page, Tx }
import server/http { SignedIn }
import server/verbs { Verbs }
import ./access { Adjustments, User }
import ./fires
import ./grading { Cost, CostKind }
import ./sharing { Charge }
import ./values { Paging, Usd }

pub fn add_routes(edit router: http.Router<User>) {
  router.query("GET /fires/:id/adjustments", list_adjustments)
}

data Change is Row { fire_id: Int, before: Usd, after: Usd }

// Having no charge counts as owing nothing.
fn owed_by(fire_id: Int, charges: [Charge]) -> Usd {
  claim result.units == sharing.paid_by(charges, fire_id)

  charges.sum(charge => if charge.fire_id == fire_id { charge.amount } else { Usd.units(0) })
}

// Compares two divisions of one cost.
fn changes(before: [Charge], after: [Charge]) -> List<Change> {
  claim every change in result {
    change.before.units == sharing.paid_by(before, change.fire_id)
      and change.after.units == sharing.paid_by(after, change.fire_id)
  }

  // A fire is listed once if its amount has changed, and otherwise not at all.
  claim every fire_id: Int {
    result.count(change => change.fire_id == fire_id)
      == if sharing.paid_by(before, fire_id) == sharing.paid_by(after, fire_id) { 0 } else { 1 }
  }

  var fire_ids = Set.of(before.map(charge => charge.fire_id))
  fire_ids.extend(after.map(charge => charge.fire_id))
  var found = List<Change>()
  for fire_id in fire_ids {
    change = Change { fire_id, before: owed_by(fire_id, before), after: owed_by(fire_id, after) }
    if change.before != change.after { found.push(change) }
  }

  found
}

data NewAdjustment is Row {
  cost_id: Int,
  pile_id: Int,
  kind: CostKind,
  change: Change,
  changed_by: Int,
  changed_at: Moment,
}

// Each cost has the charges that it had, and comes with those that it's to have.
pub fn record(
  edit tx: Tx,
  rows: sql.Writable<Adjustments, sql.Everyone>,
  changed_by: Int,
  divisions: [(Cost, List<Charge>)],
) {
  changed_at = Clock.now()
  _ = tx.insert_all(rows, divisions.flat_map(((cost, charges)) => {
    Cost { id: cost_id, pile_id, kind, .. } = cost
    changes(cost.charges, charges).map(change => {
      NewAdjustment { cost_id, pile_id, kind, change, changed_by, changed_at }
    })
  }))
}

data Adjustment {
  id: Int = 0,
  cost_id: Int,
  pile_id: Int,
  kind: CostKind,
  before: Usd,
  after: Usd,
  changed_by: Int,
  changed_at: Moment,
}

Adjustment is Json { skip id }
Adjustment is Row

fn list_adjustments(_: SignedIn<User>, edit tx: Tx, id: Int, paging: Paging) -> Page<Adjustment> {
  fires.check_exists(edit tx, id)
  tx.page<Adjustment>(access.adjustments().where("fire_id = {id}"), "id", paging.page())
}
