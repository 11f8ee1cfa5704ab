// Proposes direct handovers. They're worked out for each request and never saved, so none goes
// stale.
import json { Json }
import sql { Row }
import server/db { Tx }
import server/http { SignedIn }
import server/verbs { Verbs }
import ./access { User }
import ./matching { Count, HoseProposal, PumpProposal, PumpShortage, SparePump }
import ./values { PositiveHours }

pub fn add_routes(edit router: http.Router<User>) { router.query("GET /proposals", propose) }

// A pump at a fire that's winding down, for which there's no job that it's sure to finish.
data UnplacedPump is Json {
  pump_id: Int,
  fire_id: Int,
  is_due: Bool,
  hours_left: Int,
  sure_hours_left: Int,
}

data Proposals is Json {
  hose: List<HoseProposal>,
  pumps: List<PumpProposal>,
  unplaced_pumps: List<UnplacedPump>,
}

fn propose(_: SignedIn<User>, edit tx: Tx) -> Proposals {
  now = Clock.now()
  (hose_shortages, pump_shortages) = shortages(edit tx)
  hose = matching.match_hose(spare_hose(edit tx), hose_shortages)
  spare = spare_pumps(edit tx)
  pumps = matching.match_pumps(spare, pump_shortages, now)

  placed = Set.of(pumps.map(proposal => proposal.pump_id))
  unplaced_pumps = spare.filter(pump => not placed.has(pump.pump_id)).map(pump => UnplacedPump {
    pump_id: pump.pump_id,
    fire_id: pump.fire_id,
    is_due: pump.meter.is_due(),
    hours_left: pump.meter.hours_left(),
    sure_hours_left: pump.meter.sure_hours_left(now),
  })

  Proposals { hose, pumps, unplaced_pumps }
}

fn spare_hose(edit tx: Tx) -> List<Count> {
  tx.all<Count>("""
    select fire.id as fire_id, lot.item_id, sum(lot.held)::bigint as quantity
    from {access.fires()} join {access.lots()} on lot.fire_id = fire.id
    where fire.status = 'winding_down' and lot.held > 0 and lot.pump_id is null
    group by fire.id, lot.item_id order by fire.id, lot.item_id
    """)
}

fn spare_pumps(edit tx: Tx) -> List<SparePump> {
  tx.all<SparePump>("""
    select pump.id as pump_id, fire.id as fire_id, pump.item_id,
      service_interval, meter_hours, read_on, read_at, service_due_at, corrected_on
    from {access.fires()}
      join {access.lots()} on lot.fire_id = fire.id
      join {access.pumps()} on pump.id = lot.pump_id
    where fire.status = 'winding_down' and lot.held > 0 order by pump.id
    """)
}

data Shortage is Row { count: Count, pump_hours: PositiveHours? }

// What the active fires lack of hose and of pumps, with the oldest fire first.
fn shortages(edit tx: Tx) -> (List<Count>, List<PumpShortage>) {
  rows = tx.all<Shortage>("""
    select need.fire_id, need.item_id, need.pump_hours, need.quantity - stock.held as quantity
    from {access.needs()}
      join {access.fires()} on fire.id = need.fire_id
      cross join lateral (
        select coalesce(sum(lot.held), 0)::bigint as held from {access.lots()}
        where lot.fire_id = need.fire_id and lot.item_id = need.item_id and lot.held > 0) stock
    where fire.status = 'active' and stock.held < need.quantity order by need.fire_id, need.item_id
    """)

  var hose = List<Count>(), pumps = List<PumpShortage>()
  for row in rows {
    if row.pump_hours is some(pump_hours) {
      Count { fire_id, item_id, quantity } = row.count
      pumps.push(PumpShortage { fire_id, item_id, quantity, pump_hours })
    } else {
      hose.push(row.count)
    }
  }

  (hose, pumps)
}
