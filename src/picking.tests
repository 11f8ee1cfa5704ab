fn july(day: Int, movement_id: Int = 9) -> Position {
  Position { on: Date.of(2026, 7, day) else panic("July has that day"), movement_id }
}

fn three_lots() -> List<Lot> {
  [1, 5, 9].map(day => Lot { id: day, arrived: july(day, 3), held: 10 })
}

test "earlier lots are emptied first" {
  expect pick(three_lots(), 15, july(20)) == some([10, 5, 0])
}

test "gear can leave on the day that it arrives, and no sooner" {
  expect pick(three_lots(), 30, july(9)) == some([10, 10, 10])
  expect pick(three_lots(), 21, july(8)) is none
  expect pick([], 1, july(8)) is none
}

test "an id only counts within a day" {
  expect pick(three_lots(), 30, july(9, 2)) is none
  expect pick(three_lots(), 30, july(10, 2)) == some([10, 10, 10])
}
