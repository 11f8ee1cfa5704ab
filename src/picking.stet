// Decides which of a fire's lots a handover or a return takes its gear from.
import sql { Row }
import time { Date }
import ./values { Quantity }

// A movement's place in the books. Movements count by date, and within a day by id.
pub data Position { on: Date, movement_id: Int }
pub Position is Row { on as "moved_on" }

pub fn Position.is_before(self, other: Position) -> Bool {
  @on < other.on or (@on == other.on and @movement_id < other.movement_id)
}

// Gear that reached a fire together, by the same route. `held` is how much of it is still there.
pub data Lot { id: Int, arrived: Position, held: Quantity }
pub Lot is Row

spec fn Lot.held_at(self, position: Position) -> Int {
  is_there = if @arrived.on == position.on {
    @arrived.movement_id < position.movement_id
  } else {
    @arrived.on < position.on
  }

  if is_there { @held } else { 0 }
}

// Returns how much to take from each lot, or none if they don't have enough. A movement can be
// recorded late, so gear that arrived after its position is passed over.
pub fn pick(lots: [Lot], wanted: Size, position: Position) -> List<Int>? {
  claim (result is none) == (lots.sum(lot => lot.held_at(position)) < wanted)
  claim if result is some(taken) { taken.size == lots.size and taken.sum() == wanted }
  claim if result is some(taken) {
    every at, lot in lots { 0 <= taken[at] <= lot.held_at(position) }
  }

  // No lot is touched until those before it have given all that they can.
  claim if result is some(taken) {
    every at in 0..lots.size {
      every earlier in 0..at {
        taken[at] == 0 or taken[earlier] == lots[earlier].held_at(position)
      }
    }
  }

  var amounts = List<Int>(), missing: Int = wanted
  for at, lot in lots {
    invariant missing == max(wanted - lots[..at].sum(done => done.held_at(position)), 0)
    invariant every earlier in 0..at {
      missing == 0 or amounts[earlier] == lots[earlier].held_at(position)
    }

    amount = if lot.arrived.is_before(position) { min(lot.held, missing) } else { 0 }
    amounts.push(amount)
    missing -= amount
  }

  if missing > 0 { none } else { amounts }
}
