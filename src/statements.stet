// What each fire owes, and how the whole compares with the recorded costs.
import json { Json }
import sql { Row }
import server/db { Page, Tx }
import server/http { SignedIn }
import server/verbs { Verbs }
import ./access { User }
import ./fires
import ./grading { CostKind }
import ./values { Paging, Usd }

pub fn add_routes(edit router: http.Router<User>) {
  router.query("GET /fires/:id/charges", list_charges)
  router.query("GET /fires/:id/statement", show_statement)
  router.query("GET /totals", show_totals)
}

data Entry is Json, Row {
  cost_id: Int,
  pile_id: Int,
  item_id: Int,
  pump_id: Int?,
  kind: CostKind,
  amount: Usd,
  at_fire_id: Int?,
}

fn list_charges(_: SignedIn<User>, edit tx: Tx, id: Int, paging: Paging) -> Page<Entry> {
  fires.check_exists(edit tx, id)
  entries: sql.Rows<Entry> = """
    select charge.cost_id, cost.pile_id, pile.item_id, pile.pump_id, cost.kind, charge.amount,
      cost.at_fire_id
    from {access.charges()}
      join {access.costs()} on cost.id = charge.cost_id
      join {access.piles()} on pile.id = cost.pile_id
    where charge.fire_id = {id}
    """
  tx.page<Entry>(entries, "cost_id", paging.page())
}

data Subtotal is Row { kind: CostKind, amount: Usd }
data Statement is Json { cleaning: Usd, repair: Usd, loss: Usd, total: Usd }

fn amount_of(subtotals: [Subtotal], kind: CostKind) -> Usd {
  subtotals.filter(subtotal => subtotal.kind == kind).sum(subtotal => subtotal.amount)
}

fn Statement.new(subtotals: [Subtotal]) -> Statement {
  Statement {
    cleaning: amount_of(subtotals, :cleaning),
    repair: amount_of(subtotals, :repair),
    loss: amount_of(subtotals, :loss),
    total: subtotals.sum(subtotal => subtotal.amount),
  }
}

fn show_statement(_: SignedIn<User>, edit tx: Tx, id: Int) -> Statement {
  fires.check_exists(edit tx, id)
  Statement(tx.all<Subtotal>("""
    select cost.kind, sum(charge.amount) as amount
    from {access.charges()} join {access.costs()} on cost.id = charge.cost_id
    where charge.fire_id = {id} group by cost.kind
    """))
}

data Totals is Json { recorded: Statement, charged: Statement }

fn show_totals(_: SignedIn<User>, edit tx: Tx) -> Totals {
  recorded =
    tx.all<Subtotal>("select kind, sum(amount) as amount from {access.costs()} group by kind")
  charged = tx.all<Subtotal>("""
    select cost.kind, sum(charge.amount) as amount
    from {access.charges()} join {access.costs()} on cost.id = charge.cost_id group by cost.kind
    """)
  Totals { recorded: Statement(recorded), charged: Statement(charged) }
}
