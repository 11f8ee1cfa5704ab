import time { Date }

fn july(day: Int, movement_id: Int) -> Position {
  Position { on: Date.of(2026, 7, day) else panic("July has that day"), movement_id }
}

// A return goes to the pile that has its movement's id.
fn hose(position: Position, from: Int?, to: Int?, quantity: Int) -> Move {
  pile_id = if to is none { some(position.movement_id) } else { none }
  line = Line { item_id: 1, pump_id: none, quantity, from_fire_id: from, to_fire_id: to, pile_id }
  Move { position, number: 0, line }
}

fn pump(position: Position, from: Int?, to: Int?, is_new: Bool = false) -> Move {
  move = hose(position, from, to, 1)
  Move { ..move, line: Line { ..move.line, pump_id: 1 }, is_new }
}

fn first_short(opening: Opening, moves: [Move]) -> Int? {
  _ = play(opening, moves) catch e { return e.move.position.movement_id }
  none
}

test "a late arrival leaves before a saved lot that came after it" {
  stock = Stock { fire_id: 1, item_id: 1, pump_id: none }
  opening = Opening {
    lots: [SavedLot { stock, lot: Lot { id: 77, arrived: july(9, 1), held: 40 } }],
  }

  outcome = play(opening, [hose(july(11, 2), 1, none, 25), hose(july(3, 3), none, 1, 10)])
  expect outcome.arrivals.map(each => (each.source else -1, each.quantity))
    == [(-1, 10), (1, 10), (0, 15)]
  expect outcome.held == [25, 0, 10, 15]
}

test "the shortfall is the first by date, and within a day by id" {
  issued = hose(july(2, 5), none, 1, 10)
  expect first_short(Opening {}, [issued, hose(july(2, 6), 1, 2, 10)]) is none
  expect first_short(Opening {}, [issued, hose(july(2, 4), 1, 2, 10)]) == 4
  short = [hose(july(9, 1), 1, 2, 11), hose(july(4, 7), 1, 2, 6), hose(july(3, 8), 1, 2, 6), issued]
  expect first_short(Opening {}, short) == 7
}

test "only a new issue needs the pile before it to be graded, and none follows a loss" {
  (place, is_new) = (each(Place.warehouse, Place.awaiting_grade, Place.lost), each(false, true))
  opening = Opening {
    pump_places: Map.of_pairs([(1, Place.warehouse)]),
    pile_places: Map.of_pairs([(2, place)]),
  }

  (out, again) = (pump(july(1, 1), none, 1), pump(july(5, 3), none, 2, is_new))
  is_refused = place == :lost or (place == :awaiting_grade and is_new)
  expect (first_short(opening, [out, pump(july(5, 2), 1, none), again]) == 3) == is_refused
  expect first_short(opening, [out, again]) == 3
}
