// Divides a cost among the fires that used the gear.
import ./values { Amount, Quantity, Usd }

// The upper bound is more than lies between any two dates.
pub type Days = Int where 1 <= it <= 7_000_000

pub data Stay { fire_id: Int, days: Days }

// Gear that traveled together from the warehouse and back, and the fires where it stayed.
pub data Chain { quantity: Quantity, stays: List<Stay> } where stays.size > 0

pub data Charge { fire_id: Int, amount: Usd }

spec fn Chain.was_at(self, fire_id: Int) -> Bool {
  any stay in @stays { stay.fire_id == fire_id }
}

spec fn Chain.use_by(self, fire_id: Int) -> Int {
  @stays.sum(stay => if stay.fire_id == fire_id { @quantity * stay.days } else { 0 })
}

spec fn Chain.whole_use(self) -> Int { @stays.sum(stay => @quantity * stay.days) }

// Each fire's days of use, in the order that the chains first name it. Ten lengths that stayed for
// three days count as thirty.
fn use_by_fire(chains: [Chain]) -> Map<Int, Int> {
  claim every fire_id, used in result {
    used > 0 and any chain in chains { chain.was_at(fire_id) }
  }

  claim every fire_id: Int {
    (result.get(fire_id) else 0) == chains.sum(chain => chain.use_by(fire_id))
  }

  claim result.values().sum() == chains.sum(chain => chain.whole_use())

  var used = Map<Int, Int>()
  for chain in chains {
    for stay in chain.stays {
      used.get_or_insert(stay.fire_id, 0) += chain.quantity * stay.days
    }
  }

  used
}

// Odd cents go to the fires whose shares lost the most in rounding, and then to the earliest.
pub fn by_days(cost: Amount, chains: [Chain]) -> List<Charge> {
  require chains.size > 0
  claim result.sum(charge => charge.amount.units) == cost.units
  claim every charge in result { charge.amount >= 0 }
  claim every charge in result {
    any chain in chains { chain.was_at(charge.fire_id) }
  }

  // Each charge is less than a cent from the fire's exact share.
  spec whole = chains.sum(chain => chain.whole_use())
  claim every charge in result {
    exact = cost.units * chains.sum(chain => chain.use_by(charge.fire_id))
    exact - whole < charge.amount.units * whole < exact + whole
  }

  used = use_by_fire(chains)
  fire_ids = used.keys()
  shares = cost.split_by_weights(used.values()) else panic("every chain has a day of use")
  List.filled_by(shares.size, at => Charge { fire_id: fire_ids[at], amount: shares[at] })
}
