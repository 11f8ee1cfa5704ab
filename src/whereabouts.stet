// Works out where a pump is, from its latest lot and that lot's grade.
import json { Json }
import sql { Row }
import time { Date }
import server/db { Tx }
import server/http { SignedIn }
import server/row
import server/verbs { Verbs }
import ./access { User }
import ./pumps

pub fn add_routes(edit router: http.Router<User>) {
  router.query("GET /pumps/:id/whereabouts", show_whereabouts)
}

pub type Place = warehouse | fire | awaiting_grade | lost
Place is Json
Place is Row

// `since` is the day of the pump's last movement, if it has had one.
pub data Whereabouts {
  place: Place,
  fire_id: Int? = none,
  pile_id: Int? = none,
  since: Date? = none,
}

Whereabouts is Json
Whereabouts is Row

// Where `pile` leaves its pump, until that's issued again. `cost` is the pile's loss, if it has
// one.
const place_by_grade: Sql = """
  case when pile.graded_by is null then 'awaiting_grade'
    when cost.id is not null then 'lost'
    else 'warehouse' end
  """

pub fn of_pump(edit tx: Tx, id: Int) -> Whereabouts {
  latest = tx.one<Whereabouts>("""
    select lot.fire_id, lot.pile_id, lot.arrived_on as since,
      case when lot.fire_id is not null then 'fire' else {place_by_grade} end as place
    from {access.lots()}
      left join {access.piles()} on pile.id = lot.pile_id
      left join {access.costs()} on cost.pile_id = pile.id and cost.kind = 'loss'
    where lot.pump_id = {id} order by lot.id desc limit 1
    """)
  latest else Whereabouts { place: :warehouse }
}

pub fn after_pile(edit tx: Tx, pile_id: Int) -> Place {
  row.required(tx.one<Place>("""
    select {place_by_grade}
    from {access.piles()}
      left join {access.costs()} on cost.pile_id = pile.id and cost.kind = 'loss'
    where pile.id = {pile_id}
    """))
}

fn show_whereabouts(_: SignedIn<User>, edit tx: Tx, id: Int) -> Whereabouts {
  _ = pumps.find(edit tx, id)
  of_pump(edit tx, id)
}
