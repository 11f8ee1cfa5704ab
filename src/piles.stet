// A pile is gear that came back together and can't be told apart: one kind of hose, or one pump.
import error
import format
import json { Json }
import sql { Row }
import time { Date }
import server/db { Page, Tx }
import server/http { SignedIn }
import server/row
import server/verbs { Verbs }
import ./access { Officer, User }
import ./papers { Line }
import ./sharing { Chain, Stay }
import ./values { Paging, Quantity }

pub fn add_routes(edit router: http.Router<User>) {
  router.read("GET /piles", list_piles)
  router.query("GET /piles/:id", show_pile)
}

pub data Pile {
  id: Int,
  movement_id: Int,
  item_id: Int,
  pump_id: Int?,
  quantity: Int,
  graded_by: Int?,
}

Pile is Json
Pile is Row

pub fn find(edit tx: Tx, id: Int) -> Pile { error.found(tx.find<Pile>(access.piles(), id)) }

pub fn of_return(edit tx: Tx, movement_id: Int) -> List<Pile> {
  tx.all<Pile>("select * from {access.piles()} where movement_id = {movement_id} order by id")
}

fn Pile.listed_in(self, lines: [Line]) -> Int {
  lines.sum(line => if line.item_id == @item_id and line.pump_id == @pump_id {
    line.quantity
  } else {
    0
  })
}

// A return that has these piles is to list `lines`, and nothing else.
pub fn check_grades_stand(saved: [Pile], lines: [Line]) {
  claim succeeds == every pile in saved {
    pile.graded_by is none
      or pile.quantity == lines.sum(line => {
        if (line.item_id, line.pump_id) == (pile.item_id, pile.pump_id) { line.quantity } else { 0 }
      })
  }

  for pile in saved {
    if pile.graded_by is not none and pile.listed_in(lines) != pile.quantity {
      fail error.conflict("Pile {pile.id} has been graded.", code: "already_graded")
    }
  }
}

// Hose of one kind ends up in one pile, whichever fires sent it. Each pump is a pile of its own.
// Returns a return's lines, pile by pile. `saved` has its piles if it's being replaced.
pub fn sort_into_piles(
  officer: Officer,
  edit tx: Tx,
  movement_id: Int,
  saved: [Pile],
  lines: [Line],
) -> List<Line> {
  check_grades_stand(saved, lines)
  kept = Map.of(saved, pile => ((pile.item_id, pile.pump_id), pile.id))
  var sorted = List<Line>()
  for (item_id, pump_id), alike in lines.group_by(line => (line.item_id, line.pump_id)) {
    quantity = alike.sum(line => line.quantity)
    pile_id = if kept.get((item_id, pump_id)) is some(id) {
      tx.execute("update {officer.piles()} set quantity = {quantity} where id = {id}")
      id
    } else {
      row.required(tx.execute_one<Int>("""
        insert into {officer.piles()} (movement_id, item_id, pump_id, quantity)
        values ({movement_id}, {item_id}, {pump_id}, {quantity}) returning id
        """))
    }

    sorted.append(alike.map(line => Line { ..line, pile_id }))
  }

  sorted
}

pub fn remove_unlisted(officer: Officer, edit tx: Tx, ids: [Int]) {
  if ids.is_empty() { return }
  tx.execute("""
    delete from {officer.piles()}
    where id = any({ids})
      and not exists (select 1 from {access.lines()} where line.pile_id = pile.id)
    """)
}

data Leg is Row {
  chain_id: Int,
  quantity: Quantity,
  fire_id: Int?,
  arrived_on: Date,
  left_on: Date,
}

fn Leg.stay(self) -> Stay {
  fire_id = @fire_id else panic("gear is only taken from a lot that's at a fire")
  Stay { fire_id, days: sharing.days_of_use(@arrived_on, @left_on) }
}

// Follows each of the pile's lots back to its issue.
pub fn chains_of(edit tx: Tx, pile_id: Int) -> List<Chain> {
  legs = tx.all<Leg>("""
    with recursive leg as (
      select id as chain_id, quantity, 0 as steps_back, source_id, fire_id, arrived_on,
        arrived_on as left_on
      from {access.lots()} where pile_id = {pile_id}
      union all
      select leg.chain_id, leg.quantity, leg.steps_back + 1, lot.source_id, lot.fire_id,
        lot.arrived_on, leg.arrived_on
      from leg join {access.lots()} on lot.id = leg.source_id)
    select * from leg where steps_back > 0 order by chain_id, steps_back desc
    """)

  legs.group_by(leg => leg.chain_id).map((_, route) => {
    Chain { quantity: route[0].quantity, stays: route.map(leg => leg.stay()) }
  })
}

data Filter is http.Query { is_graded: Bool? = none }

fn list_piles(_: SignedIn<User>, filter: Filter, paging: Paging) -> Page<Pile> {
  var rows = access.piles()
  if filter.is_graded is some(is_graded) {
    rows = rows.where(if is_graded { "graded_by is not null" } else { "graded_by is null" })
  }

  db.page<Pile>(rows, "id", paging.page())
}

data TracedPile is Json { pile: format.Flat<Pile>, chains: List<Chain> }

fn show_pile(_: SignedIn<User>, edit tx: Tx, id: Int) -> TracedPile {
  pile = find(edit tx, id)
  TracedPile { pile: format.Flat(pile), chains: chains_of(edit tx, id) }
}
