// Divides a cost among the fires that used the gear.
part proofs/sharing

import json { Json }
import sql
import time { Date }
import ./values { Amount, Quantity, Usd }

// The upper bound is more than lies between any two dates.
pub type Days = Int where 1 <= it <= 7_000_000

// The day that gear leaves belongs to whoever gets it, but even the shortest stay is a day of use.
pub fn days_of_use(arrived_on: Date, left_on: Date) -> Days {
  require arrived_on <= left_on
  claim if arrived_on == left_on { result == 1 } else { arrived_on.plus_days(result) == left_on }

  max(time.days_between(arrived_on, left_on), 1)
}

pub data Stay { fire_id: Int, days: Days }
pub Stay is Json

// Gear that traveled together from the warehouse and back, and the fires where it stayed.
pub data Chain { quantity: Quantity, stays: List<Stay> } where stays.size > 0
pub Chain is Json

pub data Charge { fire_id: Int, amount: Usd }
pub Charge is Json
pub Charge is sql.Row

spec fn Chain.was_at(self, fire_id: Int) -> Bool {
  any stay in @stays { stay.fire_id == fire_id }
}

spec fn Chain.use_by(self, fire_id: Int) -> Int {
  @stays.sum(stay => if stay.fire_id == fire_id { @quantity * stay.days } else { 0 })
}

spec fn Chain.whole_use(self) -> Int { @stays.sum(stay => @quantity * stay.days) }

// All that a fire is charged, in cents.
pub spec fn paid_by(charges: [Charge], fire_id: Int) -> Int {
  charges.sum(charge => if charge.fire_id == fire_id { charge.amount.units } else { 0 })
}

// Each fire in the chains has one charge, and no other fire has any.
pub spec fn has_one_for_each_user(charges: [Charge], chains: [Chain]) -> Bool {
  every fire_id: Int {
    charges.count(charge => charge.fire_id == fire_id)
      == if any chain in chains { chain.was_at(fire_id) } { 1 } else { 0 }
  }
}

// Each fire pays less than a cent more or less than its exact share of the days of use.
pub spec fn goes_by_days(charges: [Charge], cost: Amount, chains: [Chain]) -> Bool {
  whole = chains.sum(chain => chain.whole_use())
  every fire_id: Int {
    exact = cost.units * chains.sum(chain => chain.use_by(fire_id))
    exact - whole < paid_by(charges, fire_id) * whole < exact + whole
  }
}

// Each fire's days of use, in the order that the chains first name it. Ten lengths that stayed for
// three days count as thirty.
fn use_by_fire(chains: [Chain]) -> Map<Int, Int> {
  claim every fire_id, used in result {
    used > 0 and any chain in chains { chain.was_at(fire_id) }
  }

  claim every fire_id: Int {
    (result.get(fire_id) else 0) == chains.sum(chain => chain.use_by(fire_id))
  }

  claim every fire_id: Int {
    result.has(fire_id) == any chain in chains { chain.was_at(fire_id) }
  }

  claim result.values().sum() == chains.sum(chain => chain.whole_use())

  var used = Map<Int, Int>()
  for chain in chains {
    for stay in chain.stays {
      used.get_or_insert(stay.fire_id, 0) += chain.quantity * stay.days
    }
  }

  used
}

// Odd cents go to the fires whose shares lost the most in rounding, and then to the earliest.
pub fn by_days(cost: Amount, chains: [Chain]) -> List<Charge> {
  require chains.size > 0
  claim result.sum(charge => charge.amount.units) == cost.units
  claim every charge in result { charge.amount >= 0 }
  claim has_one_for_each_user(result, chains)
  claim goes_by_days(result, cost, chains)

  used = use_by_fire(chains)
  fire_ids = used.keys()
  shares = cost.split_by_weights(used.values()) else panic("every chain has a day of use")
  charges = List.filled_by(shares.size, at => Charge { fire_id: fire_ids[at], amount: shares[at] })
  proof one_charge_each(charges)
  prove every fire_id: Int {
    used.has(fire_id) == any charge in charges { charge.fire_id == fire_id }
  }

  spec whole = chains.sum(chain => chain.whole_use())
  prove every charge in charges {
    exact = cost.units * chains.sum(chain => chain.use_by(charge.fire_id))
    exact - whole < charge.amount.units * whole < exact + whole
  }

  charges
}

spec fn Chain.days_out(self) -> Int { @stays.sum(stay => stay.days) }

fn Chain.days(self) -> Int {
  claim result == @days_out()

  @stays.sum(stay => stay.days)
}

// What a chain's gear was worth, rounded up to a cent, if `lost` pieces of it cost `cost`.
spec fn Chain.worth(self, cost: Amount, lost: Quantity) -> Int {
  (cost.units * @quantity).ceil_div(lost)
}

spec fn held_by(fire_id: Int, chains: [Chain]) -> Int {
  chains.sum(chain => if chain.was_at(fire_id) { chain.quantity } else { 0 })
}

// What the gear that a fire held was worth, rounded up to a cent, if `lost` pieces cost `cost`.
pub spec fn worth_held_by(fire_id: Int, chains: [Chain], cost: Amount, lost: Quantity) -> Int {
  (cost.units * held_by(fire_id, chains)).ceil_div(lost)
}

// Each day out adds `per_day / out_of` to a piece's chance of being among the lost, up to
// certainty.
pub spec data Risk { per_day: Int, out_of: Int }

// How many of the chain's pieces that risk loses, times `out_of`.
spec fn Chain.losses(self, risk: Risk) -> Int {
  @quantity * min(@days_out() * risk.per_day, risk.out_of)
}

spec fn Risk.explains(self, lost: Int, chains: [Chain]) -> Bool {
  @per_day > 0 and @out_of > 0 and chains.sum(chain => chain.losses(self)) == lost * @out_of
}

// What those cost a fire, by its days in the chain. It's in cents, times `lost * out_of`.
spec fn Chain.loss_to(self, fire_id: Int, cost: Amount, risk: Risk) -> Int {
  cost.units * @losses(risk) * @use_by(fire_id) / @whole_use()
}

// A grain is a trillionth of a piece of gear.
const grains_per_piece = 1_000_000_000_000

// How much of a chain's losses falls to a fire, by its days there. It's in grains, times `out_of`.
spec fn Chain.grains_to(self, fire_id: Int, risk: Risk) -> Int {
  grains_per_piece * @losses(risk) * @use_by(fire_id) / @whole_use()
}

// At the risk that explains the loss, each fire pays its share. It's off by less than a cent, and
// the price of two grains for each chain.
pub spec fn goes_by_risk(
  charges: [Charge],
  cost: Amount,
  lost: Quantity,
  chains: [Chain],
  risk: Risk,
) -> Bool {
  cent = lost * grains_per_piece * risk.out_of
  grain = cost.units * risk.out_of
  risk.explains(lost, chains) and every fire_id: Int {
    exact = cost.units * chains.sum(chain => chain.grains_to(fire_id, risk))
    (paid_by(charges, fire_id) * cent - exact).abs() < cent + 2 * chains.size * grain
  }
}

// Divides the cost of `lost` pieces. Nobody knows which chains they were in, so it goes by days of
// use, except that a chain can't have lost more than it had.
pub fn of_loss(cost: Amount, lost: Quantity, chains: [Chain]) -> List<Charge> {
  require lost <= chains.sum(chain => chain.quantity)
  claim result.sum(charge => charge.amount.units) == cost.units
  claim every charge in result { charge.amount >= 0 }

  // A fire only pays if it held some of this gear, and never more than that was worth.
  claim has_one_for_each_user(result, chains)
  claim every fire_id: Int {
    paid_by(result, fire_id) <= worth_held_by(fire_id, chains, cost, lost)
  }

  // Below that limit, it goes by days.
  claim any risk: Risk { goes_by_risk(result, cost, lost, chains, risk) }

  // The longest chains are the first to reach their limit, so what they can't bear is left to be
  // divided among all of the others.
  longest_first = chains.sorted_by(chain => -chain.days())
  parts = loss_by_chain(cost, lost, longest_first)
  spec risk = risk_of(lost, longest_first)
  spec cent = lost * risk.out_of
  proof risk_explains(lost, longest_first)
  var owed = Map<Int, Int>()
  for at, chain in longest_first {
    // The fires so far owe just what the chains so far were given.
    invariant owed.values().sum() == parts[..at].sum(part => part.units)
    invariant every fire_id: Int {
      owed.has(fire_id) == any done in longest_first[..at] { done.was_at(fire_id) }
    }

    invariant every fire_id: Int {
      0 <= (owed.get(fire_id) else 0) <= worth_held_by(fire_id, longest_first[..at], cost, lost)
    }

    // Rounding doesn't pile up on any one fire.
    invariant is_on_course(owed, parts, longest_first, at, cost, risk, cent)

    spec before = owed
    charge_chain(edit owed, parts[at], chain)
    proof stays_on_course(before, owed, parts, longest_first, at, cost, risk, cent)
  }

  charges = as_charges(owed)
  proof order_is_ignored(longest_first, chains, cost, lost, risk)
  proof ends_by_risk(charges, owed, parts, longest_first, cost, lost, risk)

  // This is the risk that the claim asks for.
  prove goes_by_risk(charges, cost, lost, chains, risk)
  charges
}

fn as_charges(owed: Map<Int, Int>) -> List<Charge> {
  claim result.sum(charge => charge.amount.units) == owed.values().sum()
  claim every charge in result { owed.get(charge.fire_id) == charge.amount.units }
  claim every fire_id: Int { paid_by(result, fire_id) == (owed.get(fire_id) else 0) }
  claim every fire_id: Int {
    result.count(charge => charge.fire_id == fire_id) == if owed.has(fire_id) { 1 } else { 0 }
  }

  owed.map((fire_id, cents) => Charge { fire_id, amount: Usd.units(cents) })
}

spec fn added(before: Map<Int, Int>, after: Map<Int, Int>, fire_id: Int) -> Int {
  (after.get(fire_id) else 0) - (before.get(fire_id) else 0)
}

fn charge_chain(edit owed: Map<Int, Int>, part: Amount, chain: Chain) {
  claim owed.values().sum() == (old owed).values().sum() + part.units
  claim every fire_id: Int {
    owed.has(fire_id) == ((old owed).has(fire_id) or chain.was_at(fire_id))
  }

  claim every fire_id: Int {
    0 <= added(old owed, owed, fire_id) <= if chain.was_at(fire_id) { part.units } else { 0 }
  }

  claim every fire_id: Int {
    share = added(old owed, owed, fire_id)
    (share * chain.whole_use() - part.units * chain.use_by(fire_id)).abs() < chain.whole_use()
  }

  spec before = owed
  charges = by_days(part, [chain])
  for at, charge in charges {
    invariant every fire_id: Int {
      added(before, owed, fire_id) == paid_by(charges[..at], fire_id)
    }

    invariant every fire_id: Int {
      owed.has(fire_id)
        == (before.has(fire_id) or charges[..at].count(done => done.fire_id == fire_id) > 0)
    }

    owed.get_or_insert(charge.fire_id, 0) += charge.amount.units
  }
}

fn loss_by_chain(cost: Amount, lost: Quantity, chains: [Chain]) -> List<Amount> {
  require lost <= chains.sum(chain => chain.quantity)
  proved require is_longest_first(chains)
  claim result.size == chains.size and result.sum(part => part.units) == cost.units
  claim every at, part in result { part.units <= chains[at].worth(cost, lost) }

  spec risk = risk_of(lost, chains)
  spec cent = lost * risk.out_of
  claim every at in 0..chains.size { pays_near(result, chains, at, cost, risk, cent) }

  proof risk_explains(lost, chains)
  var parts = List<Amount>(), cents_left = cost.units
  var quantity_left = chains.sum(chain => chain.quantity)
  var use_left = chains.sum(chain => chain.quantity * chain.days())
  prove every chain in chains { chain.whole_use() == chain.quantity * chain.days_out() } by {
    use_is_in_range(chain)
  }

  for at, chain in chains {
    invariant quantity_left == chains[at..].sum(later => later.quantity)
    invariant 0 <= cents_left and cents_left * lost <= cost.units * quantity_left
    invariant parts.sum(part => part.units) + cents_left == cost.units
    invariant parts.size == at
      and every i in 0..at { parts[i].units <= chains[i].worth(cost, lost) }

    invariant use_left == chains[at..].sum(later => later.whole_use())
    invariant every i in 0..at { pays_near(parts, chains, i, cost, risk, cent) }

    proof use_is_in_range(chain)
    used = chain.quantity * chain.days()
    fair = cents_left.mul_div(used, use_left, :half_up) else panic("a part fits if the whole does")
    prove (fair * use_left - cents_left * used).abs() <= use_left
    quantity_left -= chain.quantity
    use_left -= used

    // Rounding mustn't leave the later chains with more than they can bear.
    least = cents_left - cost.units * min(quantity_left, lost) / lost
    most = min((cost.units * chain.quantity).ceil_div(lost), cents_left)
    cents = min(max(fair, least), most)
    proof rest_is_bearable(cost.units, lost, chain.quantity, quantity_left, cents_left, cents)
    proof next_pays_near(parts, chains, cost, lost, risk, fair, least, cents)
    parts.push(Usd.units(cents))
    cents_left -= cents
  }

  parts
}
