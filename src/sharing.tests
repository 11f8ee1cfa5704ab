fn chain(quantity: Quantity, stays: [(Int, Int)]) -> Chain {
  Chain { quantity, stays: stays.map(((fire_id, days)) => Stay { fire_id, days }) }
}

fn shown(charges: [Charge]) -> Text {
  charges
    .sorted_by(charge => charge.fire_id)
    .map(charge => "{charge.fire_id}: {charge.amount}")
    .join(", ")
}

test "the fires of a chain pay by their days" {
  expect shown(by_days(100, [chain(10, [(1, 2), (2, 3), (3, 5)])]))
    == "1: 20.00, 2: 30.00, 3: 50.00"
}

test "a fire that had more of the gear pays more" {
  expect shown(by_days(100, [chain(30, [(1, 4)]), chain(10, [(2, 4)])])) == "1: 75.00, 2: 25.00"
}

test "a fire that gets its gear back pays for both stays, in one charge" {
  expect shown(by_days(100, [chain(1, [(1, 2), (2, 5), (1, 3)])])) == "1: 50.00, 2: 50.00"
}

test "in a tie the odd cent goes to the earliest fire" {
  expect shown(by_days(1, [chain(1, [(3, 1), (2, 1), (1, 1)])])) == "1: 0.33, 2: 0.33, 3: 0.34"
}

test "a loss that could all have been in any chain goes by days" {
  expect shown(of_loss(500, 5, [chain(10, [(1, 9)]), chain(10, [(2, 1)])])) == "1: 450.00, 2: 50.00"
}

test "a fire that held 10 lengths doesn't pay for 50, however long it had them" {
  chains = [chain(60, [(2, 1)]), chain(10, [(1, 100)]), chain(20, [(3, 1)])]
  expect shown(of_loss(5000, 50, chains)) == "1: 1000.00, 2: 3000.00, 3: 1000.00"
}

test "when everything is lost, each chain pays for its own, and its fires by their days" {
  chains = [chain(1, [(1, 30), (2, 10)]), chain(3, [(2, 1)])]
  expect shown(of_loss(400, 4, chains)) == "1: 75.00, 2: 325.00"
}

test "the smallest and the largest costs add up" {
  small = [chain(1, [(1, 1)]), chain(1, [(2, 1)]), chain(1, [(3, 1)])]
  large = List.filled(1000, chain(1_000_000, [(1, 10_000), (2, 1)]))
  expect of_loss(0.01, 3, small).sum(charge => charge.amount) == 0.01
  expect of_loss(1_000_000_000, 1_000_000, large).sum(charge => charge.amount) == 1_000_000_000
  expect by_days(1_000_000_000, large).sum(charge => charge.amount) == 1_000_000_000
}

// A plain model, in floats. A piece's chance of being among the lost grows with its days out, up to
// certainty, at whatever rate makes the chances add up to the number that were lost.
fn model_loss(cost: F64, lost: Int, chains: [Chain], fire_id: Int) -> F64 {
  days_out = chains.map(each => F64(each.stays.sum(stay => stay.days)))
  var low = 0.0, rate = 1.0
  for _ in 0..60 {
    middle = (low + rate) / 2.0
    var expected = 0.0
    for at, each in chains {
      expected += F64(each.quantity) * min(middle * days_out[at], 1.0)
    }

    if expected < F64(lost) { low = middle } else { rate = middle }
  }

  var pieces = 0.0
  for at, each in chains {
    days_here = each.stays.filter(stay => stay.fire_id == fire_id).sum(stay => stay.days)
    pieces += F64(each.quantity) * min(rate * days_out[at], 1.0) * F64(days_here) / days_out[at]
  }

  pieces * cost / F64(lost)
}

type SomeFire = Int where 1 <= it <= 4
type Few = Int where 1 <= it <= 60
data Trip { quantity: Few, first: (SomeFire, Few), later: List<(SomeFire, Few)> }

test "a loss is divided as the model does it, apart from rounding" (
  cents: u32,
  pick: u16,
  first: Trip,
  others: List<Trip>,
) {
  var chains = List<Chain>()
  for trip in [first] + others {
    stays = ([trip.first] + trip.later).map(((fire_id, days)) => Stay { fire_id, days })
    chains.push(Chain { quantity: trip.quantity, stays })
  }

  lost = 1 + Int(pick) % chains.sum(each => each.quantity)
  charges = of_loss(Usd.units(cents), lost, chains)
  slack = F64(2 * chains.size) * F64(cents) / F64(lost) / 1e12
  for fire_id in 1..=4 {
    paid = charges.filter(charge => charge.fire_id == fire_id).sum(charge => charge.amount.units)
    expect (F64(paid) - model_loss(F64(cents), lost, chains, fire_id)).abs() < 1.0 + slack
  }
}
