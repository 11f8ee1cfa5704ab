// Reads the books back from the server, and expects them to be as the model has them.
import json { Json }
import server/scenarios { Reply }
import /src/matching { HoseProposal, PumpProposal }
import /src/scene { admin, gear_at }
import /src/sharing { Chain }
import ./model {
  Adjustment, Books, Charge, Cost, Piece, Place, date_of, fire_ids, hose_items, item_of, pump_ids,
}

// ## Piles and their costs

pub fn check_chains(pile_id: Int, pile: [Piece]) {
  chains = json.decode<List<Chain>>(admin().get("/piles/{pile_id}").json_at("chains"))
  routes = chains.flat_map(chain => {
    List.filled(chain.quantity, chain.stays.map(stay => (stay.fire_id, Int(stay.days))))
  })

  expect routes.sorted() == pile.map(piece => piece.route()).sorted()
}

// Returns a grade's costs, once their charges have been compared.
pub fn checked_costs(grade: Reply, pile: [Piece]) -> List<Cost> {
  costs = json.decode<List<Cost>>(grade.json_at("costs"))
  for cost in costs {
    if cost.at_fire_id is some(fire_id) {
      expect cost.charges == [Charge { fire_id, amount: cost.amount }]
      continue
    }

    shares = cost.exact_shares(pile)
    expect cost.charges.sum(charge => charge.amount) == cost.amount
    expect cost.charges.map(charge => charge.fire_id) == shares.map(share => share.0)
    for at, (_, cents) in shares {
      expect (F64(cost.charges[at].amount.units) - cents).abs() < 1.0
    }
  }

  costs
}

// ## Fires and pumps

data Holding is Json { item_id: Int, pump_id: Int?, quantity: Int }

pub fn check_fire(books: Books, fire_id: Int) {
  var held = Map<(Int, Int?), Int>()
  for piece in books.pieces_at(:fire(fire_id)) { held.increment((piece.item_id, piece.pump_id)) }
  listed = json.decode<List<Holding>>(gear_at(fire_id))
  expect Map.of(listed, each => ((each.item_id, each.pump_id), each.quantity)) == held

  owed = books.owed_by(fire_id)
  expect admin().get("/fires/{fire_id}/statement").json_at("total") == "{owed}"
}

pub fn check_whereabouts(books: Books, pump_id: Int) {
  found = admin().get("/pumps/{pump_id}/whereabouts")
  stop = books.last_stop_of(pump_id) else return
  expect found.text_at("since") == date_of(stop.day)
  match stop.place {
    :fire(id) => expect found.int_at("fire_id") == id
    :pile(id) => expect found.int_at("pile_id") == id
  }
}

data Listing is Json { id: Int, meter_hours: Int, read_on: Text, hours_left: Int }

pub fn check_meters(books: Books) {
  expect json.decode<List<Listing>>(admin().get("/pumps").json_at("items")) == pump_ids.map(id => {
    gauge = books.gauges[id]
    Listing {
      id,
      meter_hours: gauge.hours(),
      read_on: date_of(gauge.day()),
      hours_left: gauge.hours_left(),
    }
  })
}

data AdjustmentPage is Json { items: List<Adjustment>, next: Text? }

pub fn check_adjustments(books: Books, fire_id: Int) {
  var listed = List<Adjustment>(), after: Text = ""
  loop {
    page =
      json.decode<AdjustmentPage>(admin().get("/fires/{fire_id}/adjustments?after={after}").body)
    listed.extend(page.items)
    after = page.next else break
  }

  expect listed == (books.adjustments.get(fire_id) else [])
}

// ## Proposals

// `seen` gets each kind of outcome that comes up.
pub fn check_proposals(books: Books, edit seen: Set<Text>) {
  reply = admin().get("/proposals")
  check_hose(books, json.decode<List<HoseProposal>>(reply.json_at("hose")), edit seen)
  check_pumps(books, json.decode<List<PumpProposal>>(reply.json_at("pumps")), edit seen)
}

fn check_hose(books: Books, proposals: [HoseProposal], edit seen: Set<Text>) {
  for item_id in hose_items {
    alike = proposals.filter(each => each.item_id == item_id)
    var left = fire_ids.sum(fire_id => books.spare(fire_id, item_id))
    for fire_id in fire_ids {
      sent = alike.filter(each => each.from_fire_id == fire_id).sum(each => each.quantity)
      offered = alike.filter(each => each.to_fire_id == fire_id).sum(each => each.quantity)
      expect sent <= books.spare(fire_id, item_id)
        and offered == min(books.lacking(fire_id, item_id), left)
      if 0 < offered < books.lacking(fire_id, item_id) { seen.add("scarce hose") }
      left -= offered
    }
  }

  expect proposals.all(each => hose_items.has(each.item_id))
}

// A spare pump has one job that it's sure to finish, unless there's no such job left.
fn check_pumps(books: Books, proposals: [PumpProposal], edit seen: Set<Text>) {
  for id in pump_ids {
    (item_id, gauge) = (item_of(id), books.gauges[id])
    own = proposals.filter(each => each.pump_id == id)
    suited = fire_ids.filter(fire_id => {
      books.needs.get((fire_id, item_id))?.pump_hours is some(hours)
        and hours <= gauge.sure_hours_left()
    })

    unmet = fire_ids.map(
      fire_id => books.lacking(fire_id, item_id) - proposals.count(each => {
        each.to_fire_id == fire_id and item_of(each.pump_id) == item_id
      })
    )
    expect unmet.all(count => count >= 0)

    if not (books.last_stop_of(id)?.place is some(:fire(from)) and books.winding_down.has(from)) {
      expect own.is_empty()
    } else if own is [only] {
      expect books.last_stop_of(id)?.place == some(Place.fire(only.from_fire_id))
        and suited.has(only.to_fire_id)
      expect only.sure_hours_left == gauge.sure_hours_left()
      seen.add("pump proposed")
    } else {
      expect own.is_empty() and suited.all(fire_id => unmet[fire_id - 1] == 0)
      if gauge.hours_left() <= 0 { seen.add("due pump left out") }
    }
  }
}
