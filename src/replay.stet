// Plays movements in their order, and decides which lots they take and which they leave.
import sql { Row }
import ./papers { Line }
import ./picking { Lot, Position }
import ./whereabouts { Place }

// A line in the books. `number` is its place in its movement. It's new unless that movement already
// listed its gear before the change that's being made.
pub data Move { position: Position, number: Int, line: Line, is_new: Bool = false }
pub Move is Row { skip is_new }

// All that a fire has of one kind of hose, or of one pump.
pub data Stock { fire_id: Int, item_id: Int, pump_id: Int? }
Stock is Row

pub data SavedLot { stock: Stock, lot: Lot }
SavedLot is Row

// What the moves start from. `lots` are in the order that they arrived.
pub data Opening {
  lots: List<SavedLot> = [],
  pump_places: Map<Int, Place> = Map(),  // of each pump that's to be issued
  pile_places: Map<Int, Place> = Map(),  // where each pump's pile leaves it, by its grade
}

// A lot that a move makes. Its `source` is a lot's number, or none for the warehouse.
pub data Arrival { move: Move, source: Int?, quantity: Int }

// Lots are numbered from 0, with the opening's first and then the arrivals. `held` has what's left
// of each.
pub data Outcome { arrivals: List<Arrival>, held: List<Int> }

// The first move that lacks its gear.
pub data Shortfall { move: Move }

// An issue that was already in the books stands even if the pile before it has no grade.
table can_issue(place: Place, is_new: Bool) -> Bool {
  :warehouse      | _     => true
  :awaiting_grade | false => true
  _               | _     => false
}

// No pump is ever at two fires, or goes out again once it's lost.
claim every is_new: Bool {
  not can_issue(:fire, is_new) and not can_issue(:lost, is_new)
}

// Each stock has the lots that aren't empty, in the order that they arrived, with numbers for ids.
type Books { stocks: Map<Stock, List<Lot>>, pump_places: Map<Int, Place>, outcome: Outcome }

fn Books.new(opening: Opening) -> Books {
  var stocks = Map<Stock, List<Lot>>()
  for number, saved in opening.lots {
    stocks.get_or_insert(saved.stock, []).push(Lot { ..saved.lot, id: number })
  }

  outcome = Outcome { arrivals: [], held: opening.lots.map(saved => Int(saved.lot.held)) }
  Books { stocks, pump_places: opening.pump_places, outcome }
}

fn Move.stock_at(self, fire_id: Int) -> Stock {
  Stock { fire_id, item_id: @line.item_id, pump_id: @line.pump_id }
}

fn Books.deliver(edit self, move: Move, source: Int?, quantity: Int) {
  if move.line.to_fire_id is some(fire_id) {
    edit lots = @stocks.get_or_insert(move.stock_at(fire_id), [])
    at = lots.partition_point(lot => not move.position.is_before(lot.arrived))
    lots.insert(at, Lot { id: @outcome.held.size, arrived: move.position, held: quantity })
  }

  @outcome.arrivals.push(Arrival { move, source, quantity })
  @outcome.held.push(quantity)
}

// The warehouse's own stock of hose isn't counted, so any quantity can be issued.
fn Books.issue(edit self, move: Move) {
  if move.line.pump_id is some(id) and not can_issue(@pump_places[id], move.is_new) {
    fail Shortfall { move }
  }

  @deliver(move, none, move.line.quantity)
}

fn Books.send_from(edit self, fire_id: Int, move: Move) {
  stock = move.stock_at(fire_id)
  lots = replace(edit @stocks.get_or_insert(stock, []), [])
  amounts = picking.pick(lots, move.line.quantity, move.position) else fail Shortfall { move }
  var left = List<Lot>()
  for at, lot in lots {
    if amounts[at] < lot.held { left.push(Lot { ..lot, held: lot.held - amounts[at] }) }
    if amounts[at] == 0 { continue }
    @outcome.held[lot.id] -= amounts[at]
    @deliver(move, lot.id, amounts[at])
  }

  @stocks[stock] = left
}

// The moves may be given in any order.
pub fn play(opening: Opening, moves: [Move]) -> Outcome {
  var books = Books(opening)
  for move in moves.sorted_by(move => (move.position.on, move.position.movement_id, move.number)) {
    if move.line.from_fire_id is some(fire_id) {
      books.send_from(fire_id, move)
    } else {
      books.issue(move)
    }

    pump_id = move.line.pump_id else continue
    books.pump_places[pump_id] = if move.line.pile_id is some(id) {
      opening.pile_places[id]
    } else {
      :fire
    }
  }

  books.outcome
}
