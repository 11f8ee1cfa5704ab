// Decides which of a fire's lots a handover or a return takes its gear from.
import sql { Row }
import time { Date }
import ./values { Quantity }

// A movement's place in the books. Movements count by date, and within a day by id.
pub data Turn { on: Date, movement_id: Int }
pub Turn is Row { on as "moved_on" }

pub fn Turn.is_before(self, other: Turn) -> Bool {
  @on < other.on or (@on == other.on and @movement_id < other.movement_id)
}

// Gear that reached a fire together, by the same route. `held` is how much of it is still there.
pub data Lot { id: Int, arrived: Turn, held: Quantity }
pub Lot is Row

spec fn Lot.held_at(self, turn: Turn) -> Int {
  is_there = if @arrived.on == turn.on {
    @arrived.movement_id < turn.movement_id
  } else {
    @arrived.on < turn.on
  }

  if is_there { @held } else { 0 }
}

// Returns how much to take from each lot, or none if they don't have enough. A movement can be
// recorded late, so gear that arrived after its turn is passed over.
pub fn pick(lots: [Lot], wanted: Size, turn: Turn) -> List<Int>? {
  claim (result is none) == (lots.sum(lot => lot.held_at(turn)) < wanted)
  claim if result is some(taken) { taken.size == lots.size and taken.sum() == wanted }
  claim if result is some(taken) {
    every at, lot in lots { 0 <= taken[at] <= lot.held_at(turn) }
  }

  // No lot is touched until those before it have given all that they can.
  claim if result is some(taken) {
    every at in 0..lots.size {
      every earlier in 0..at {
        taken[at] == 0 or taken[earlier] == lots[earlier].held_at(turn)
      }
    }
  }

  var amounts = List<Int>(), missing: Int = wanted
  for at, lot in lots {
    invariant missing == max(wanted - lots[..at].sum(done => done.held_at(turn)), 0)
    invariant every earlier in 0..at {
      missing == 0 or amounts[earlier] == lots[earlier].held_at(turn)
    }

    amount = if lot.arrived.is_before(turn) { min(lot.held, missing) } else { 0 }
    amounts.push(amount)
    missing -= amount
  }

  if missing > 0 { none } else { amounts }
}
