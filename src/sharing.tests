fn chain(quantity: Quantity, stays: [(Int, Int)]) -> Chain {
  Chain { quantity, stays: stays.map(((fire_id, days)) => Stay { fire_id, days }) }
}

fn shown(charges: [Charge]) -> Text {
  charges
    .sorted_by(charge => charge.fire_id)
    .map(charge => "{charge.fire_id}: {charge.amount}")
    .join(", ")
}

test "the fires of a chain pay by their days" {
  expect shown(by_days(100, [chain(10, [(1, 2), (2, 3), (3, 5)])]))
    == "1: 20.00, 2: 30.00, 3: 50.00"
}

test "a fire that had more of the gear pays more" {
  expect shown(by_days(100, [chain(30, [(1, 4)]), chain(10, [(2, 4)])])) == "1: 75.00, 2: 25.00"
}

test "a fire that gets its gear back pays for both stays, in one charge" {
  expect shown(by_days(100, [chain(1, [(1, 2), (2, 5), (1, 3)])])) == "1: 50.00, 2: 50.00"
}

test "in a tie the odd cent goes to the earliest fire" {
  expect shown(by_days(1, [chain(1, [(3, 1), (2, 1), (1, 1)])])) == "1: 0.33, 2: 0.33, 3: 0.34"
}
