// Warehouse staff grade each pile. Its costs and the fires' charges are saved in the same change.
import error
import json { Json }
import sql { Row }
import server/db { Tx }
import server/http { Created, SignedIn }
import server/row
import server/verbs { Verbs }
import ./access { Officer, Storekeeper, User }
import ./adjustments
import ./fires
import ./piles { Pile }
import ./sharing { Chain, Charge }
import ./values { Amount, Quantity, Usd }
import ./whereabouts

pub fn add_routes(edit router: http.Router<User>) {
  router.change("POST /piles/:id/grade", grade_pile)
  router.query("GET /piles/:id/grade", show_grade)
}

pub type CostKind = cleaning | repair | loss
pub CostKind is Json
pub CostKind is Row

// `cost` is for the whole quantity, and not for each piece. `at_fire_id` says where the damage was
// done, if that's known.
data Finding is Json { quantity: Quantity, cost: Amount, at_fire_id: Int? }

// These may overlap, as when a length is washed and then bursts. Gear in none of them is good.
data Findings is Json { cleaning: Finding?, repair: Finding?, loss: Finding? }

fn Findings.of_kind(self, kind: CostKind) -> Finding? {
  match kind {
    :cleaning => @cleaning
    :repair => @repair
    :loss => @loss
  }
}

fn grade_pile(keeper: Storekeeper, edit tx: Tx, id: Int, findings: Findings) -> Created<Grade> {
  pile = piles.find(edit tx, id)
  if pile.graded_by is not none {
    fail error.conflict("That pile has been graded.", code: "already_graded")
  }

  if findings.loss is not none
      and pile.pump_id is some(pump_id)
      and whereabouts.of_pump(edit tx, pump_id).pile_id != id {
    fail error.conflict("That pump has been issued again, so it wasn't lost.", code: "moved_again")
  }

  chains = piles.chains_of(edit tx, id)
  for kind in CostKind.all {
    finding = findings.of_kind(kind) else continue
    if finding.at_fire_id is some(fire_id) { fires.check_exists(edit tx, fire_id) }
    if finding.quantity > pile.quantity {
      fail error.bad_request("The pile has only {pile.quantity}.", code: "more_than_returned")
    }

    record_cost(keeper, edit tx, id, chains, kind, finding)
  }

  tx.execute("update {keeper.piles()} set graded_by = {keeper.account_id} where id = {id}")
  Created(grade_of(edit tx, id))
}

// A fire that's named pays the whole cost, and otherwise it's divided. This fails if the chains
// show that the damage can't have been done there.
fn charges_for(pile_id: Int, kind: CostKind, finding: Finding, chains: [Chain]) -> List<Charge> {
  spec cost = finding.cost
  claim if finding.at_fire_id is none { succeeds and result == divide(kind, finding, chains) }
  claim if succeeds and finding.at_fire_id is some(named) {
    result == [Charge { fire_id: named, amount: cost }]
  }

  claim if finding.at_fire_id is some(named) {
    if kind == :loss {
      succeeds == (finding.quantity <= sharing.held_by(named, chains))
    } else {
      succeeds == any chain in chains { chain.was_at(named) }
    }
  }

  // Named or not, no cent goes astray, and no fire pays for gear that it couldn't have held.
  claim if succeeds { result.sum(charge => charge.amount.units) == cost.units }
  claim if succeeds {
    every charge in result {
      charge.amount >= 0 and any chain in chains { chain.was_at(charge.fire_id) }
    }
  }

  claim if succeeds and kind == :loss {
    every payer: Int {
      sharing.paid_by(result, payer) <= sharing.worth_held_by(payer, chains, cost, finding.quantity)
    }
  }

  fire_id = finding.at_fire_id else return divide(kind, finding, chains)
  needed = if kind == :loss { finding.quantity } else { 1 }
  held = sharing.count_held(fire_id, chains)
  if held < needed {
    fail error.conflict(
      "Pile {pile_id}'s {kind} names fire {fire_id}, which would have held {held} of that pile.",
      code: "not_at_fire",
    )
  }

  [Charge { fire_id, amount: finding.cost }]
}

fn divide(kind: CostKind, finding: Finding, chains: [Chain]) -> List<Charge> {
  spec cost = finding.cost
  claim result.sum(charge => charge.amount.units) == cost.units
  claim every charge in result { charge.amount >= 0 }
  claim sharing.has_one_for_each_user(result, chains)

  // Only a loss is limited by what a fire held.
  claim if kind != :loss { sharing.goes_by_days(result, cost, chains) }
  claim if kind == :loss {
    any risk: sharing.Risk {
      sharing.goes_by_risk(result, cost, finding.quantity, chains, risk)
    }
  }

  claim every fire_id: Int {
    if kind == :loss {
      sharing.paid_by(result, fire_id)
        <= sharing.worth_held_by(fire_id, chains, cost, finding.quantity)
    }
  }

  match kind {
    :cleaning | :repair => sharing.by_days(finding.cost, chains)
    :loss => sharing.of_loss(finding.cost, finding.quantity, chains)
  }
}

data ChargeRow is Row { cost_id: Int, charge: Charge }

fn record_cost(
  keeper: Storekeeper,
  edit tx: Tx,
  pile_id: Int,
  chains: [Chain],
  kind: CostKind,
  finding: Finding,
) {
  charges = charges_for(pile_id, kind, finding, chains)
  cost_id = row.required(tx.execute_one<Int>("""
    insert into {keeper.costs()} (pile_id, kind, quantity, amount, at_fire_id)
    values ({pile_id}, {kind}, {finding.quantity}, {finding.cost}, {finding.at_fire_id})
    returning id
    """))
  _ = tx.insert_all(keeper.charges(), charges.map(charge => ChargeRow { cost_id, charge }))
}

pub data Cost {
  id: Int,
  pile_id: Int = 0,
  kind: CostKind,
  quantity: Int,
  amount: Usd,
  at_fire_id: Int?,
  charges: List<Charge> = [],
}

Cost is Json { skip pile_id }
Cost is Row { skip charges }

pub fn costs_of(edit tx: Tx, pile_ids: [Int]) -> List<Cost> {
  var costs = tx.all<Cost>("""
    select * from {access.costs()}
    where pile_id = any((select {pile_ids}::bigint[])::bigint[]) order by id
    """)
  if costs.is_empty() { return costs }
  cost_ids = costs.map(cost => cost.id)
  rows = tx.all<ChargeRow>("""
    select * from {access.charges()}
    where cost_id = any((select {cost_ids}::bigint[])::bigint[]) order by fire_id
    """)
  charged = rows.group_by(saved => saved.cost_id)
  for edit cost in costs { cost.charges = charged[cost.id].map(saved => saved.charge) }
  costs
}

// Divides the costs of piles whose lots have just been made again. Their findings stay, so this
// fails if one names a fire that no longer held the gear.
pub fn divide_again(officer: Officer, edit tx: Tx, pile_ids: [Int]) {
  if pile_ids.is_empty() { return }
  var divisions = List<(Cost, List<Charge>)>()
  for pile_id, costs in costs_of(edit tx, pile_ids).group_by(cost => cost.pile_id) {
    chains = piles.chains_of(edit tx, pile_id)
    for cost in costs {
      finding = Finding { quantity: cost.quantity, cost: cost.amount, at_fire_id: cost.at_fire_id }
      divisions.push((cost, charges_for(pile_id, cost.kind, finding, chains)))
    }
  }

  if divisions.is_empty() { return }
  adjustments.record(edit tx, officer.adjustments(), officer.account_id, divisions)
  save_charges(officer, edit tx, divisions)

  // The database's rules ask for these. Without the `+ 0`, Postgres would search down from the
  // table's newest row for each.
  tx.execute("""
    update {officer.costs()} set
      last_lot_id = (select max(lot.id + 0) from {access.lots()} where lot.pile_id = cost.pile_id),
      last_adjustment_id = (
        select max(adjustment.id + 0) from {access.adjustments()} where cost_id = cost.id)
    where pile_id = any({pile_ids})
    """)
}

fn save_charges(officer: Officer, edit tx: Tx, divisions: [(Cost, List<Charge>)]) {
  var changed = List<ChargeRow>()
  for (cost, charges) in divisions {
    fire_ids = charges.map(charge => charge.fire_id)
    if cost.charges.any(charge => not fire_ids.has(charge.fire_id)) {
      tx.execute(
        "delete from {officer.charges()} where cost_id = {cost.id} and fire_id <> all({fire_ids})"
      )
    }

    for charge in charges {
      if not cost.charges.has(charge) { changed.push(ChargeRow { cost_id: cost.id, charge }) }
    }
  }

  _ = tx.insert_all(
    officer.charges(),
    changed,
    on_conflict: "(cost_id, fire_id) do update set amount = excluded.amount",
  )
}

data Grade is Json { pile_id: Int, graded_by: Int, costs: List<Cost> }

fn grade_of(edit tx: Tx, pile_id: Int) -> Grade {
  graded_by = error.found(piles.find(edit tx, pile_id).graded_by)
  Grade { pile_id, graded_by, costs: costs_of(edit tx, [pile_id]) }
}

fn show_grade(_: SignedIn<User>, edit tx: Tx, id: Int) -> Grade { grade_of(edit tx, id) }
