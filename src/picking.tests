fn july(day: Int) -> Date { Date.of(2026, 7, day) else panic("July has that day") }

fn three_lots() -> List<Lot> {
  [1, 5, 9].map(day => Lot { id: day, arrived_on: july(day), held: 10 })
}

test "earlier lots are emptied first" {
  expect pick(three_lots(), 15, july(20)) == some([10, 5, 0])
}

test "gear can leave on the day that it arrives, and no sooner" {
  expect pick(three_lots(), 30, july(9)) == some([10, 10, 10])
  expect pick(three_lots(), 21, july(8)) is none
  expect pick([], 1, july(8)) is none
}
