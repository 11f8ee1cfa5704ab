// Decides which of a fire's lots a handover or a return takes its gear from.
import sql { Row }
import time { Date }
import ./values { Quantity }

// Gear that reached a fire together, by the same route. `held` is how much of it is still there.
pub data Lot { id: Int, arrived_on: Date, held: Quantity }
pub Lot is Row

spec fn Lot.held_on(self, day: Date) -> Int {
  if @arrived_on <= day { @held } else { 0 }
}

// Returns how much to take from each lot, or none if they don't have enough. A movement can be
// recorded late, so gear that arrived after its day is passed over.
pub fn pick(lots: [Lot], wanted: Size, day: Date) -> List<Int>? {
  claim (result is none) == (lots.sum(lot => lot.held_on(day)) < wanted)
  claim if result is some(taken) { taken.size == lots.size and taken.sum() == wanted }
  claim if result is some(taken) {
    every at, lot in lots { 0 <= taken[at] <= lot.held_on(day) }
  }

  // No lot is touched until those before it have given all that they can.
  claim if result is some(taken) {
    every at in 0..lots.size {
      every earlier in 0..at {
        taken[at] == 0 or taken[earlier] == lots[earlier].held_on(day)
      }
    }
  }

  var amounts = List<Int>(), missing: Int = wanted
  for at, lot in lots {
    invariant missing == max(wanted - lots[..at].sum(done => done.held_on(day)), 0)
    invariant every earlier in 0..at {
      missing == 0 or amounts[earlier] == lots[earlier].held_on(day)
    }

    amount = if lot.arrived_on <= day { min(lot.held, missing) } else { 0 }
    amounts.push(amount)
    missing -= amount
  }

  if missing > 0 { none } else { amounts }
}
