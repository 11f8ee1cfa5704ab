// Divides a cost among the fires that used the gear.
part proofs/sharing

import decimal
import json { Json }
import sql
import time { Date }
import ./values { Amount, Quantity, Usd }

// The upper bound is more than lies between any two dates.
pub type Days = Int where 1 <= it <= 7_000_000

// The day that gear leaves belongs to whoever gets it, but even the shortest stay is a day of use.
pub fn days_of_use(arrived_on: Date, left_on: Date) -> Days {
  require arrived_on <= left_on
  claim if arrived_on == left_on { result == 1 } else { arrived_on.plus_days(result) == left_on }

  max(time.days_between(arrived_on, left_on), 1)
}

pub data Stay { fire_id: Int, days: Days }
pub Stay is Json

// Gear that traveled together from the warehouse and back, and the fires where it stayed.
pub data Chain { quantity: Quantity, stays: List<Stay> } where stays.size > 0
pub Chain is Json

pub data Charge { fire_id: Int, amount: Usd }
pub Charge is Json
pub Charge is sql.Row

pub spec fn Chain.was_at(self, fire_id: Int) -> Bool {
  any stay in @stays { stay.fire_id == fire_id }
}

spec fn Chain.use_by(self, fire_id: Int) -> Int {
  @stays.sum(stay => if stay.fire_id == fire_id { @quantity * stay.days } else { 0 })
}

spec fn Chain.whole_use(self) -> Int { @stays.sum(stay => @quantity * stay.days) }

// All that a fire is charged, in cents.
pub spec fn paid_by(charges: [Charge], fire_id: Int) -> Int {
  charges.sum(charge => if charge.fire_id == fire_id { charge.amount.units } else { 0 })
}

// Each fire in the chains has one charge, and no other fire has any.
pub spec fn has_one_for_each_user(charges: [Charge], chains: [Chain]) -> Bool {
  every fire_id: Int {
    charges.count(charge => charge.fire_id == fire_id)
      == if any chain in chains { chain.was_at(fire_id) } { 1 } else { 0 }
  }
}

// Each fire pays less than a cent more or less than its exact share of the days of use.
pub spec fn goes_by_days(charges: [Charge], cost: Amount, chains: [Chain]) -> Bool {
  whole = chains.sum(chain => chain.whole_use())
  every fire_id: Int {
    exact = cost.units * chains.sum(chain => chain.use_by(fire_id))
    exact - whole < paid_by(charges, fire_id) * whole < exact + whole
  }
}

// Each fire's days of use, in the order that the chains first name it. Ten lengths that stayed for
// three days count as thirty.
fn use_by_fire(chains: [Chain]) -> Map<Int, Int> {
  claim every fire_id, used in result {
    used > 0 and any chain in chains { chain.was_at(fire_id) }
  }

  claim every fire_id: Int {
    (result.get(fire_id) else 0) == chains.sum(chain => chain.use_by(fire_id))
  }

  claim every fire_id: Int {
    result.has(fire_id) == any chain in chains { chain.was_at(fire_id) }
  }

  claim result.values().sum() == chains.sum(chain => chain.whole_use())

  var used = Map<Int, Int>()
  for chain in chains {
    for stay in chain.stays {
      used.get_or_insert(stay.fire_id, 0) += chain.quantity * stay.days
    }
  }

  used
}

// Odd units go to the fires whose shares lost the most in rounding, and then to the earliest.
fn apportion(total: Int, weights: Map<Int, Int>) -> Map<Int, Int> {
  spec whole = weights.values().sum()
  proved require total >= 0 and whole > 0 and every _, weight in weights { weight >= 0 }
  claim result.values().sum() == total
  claim every fire_id: Int { result.has(fire_id) == weights.has(fire_id) }
  claim every fire_id: Int {
    share = result.get(fire_id) else 0
    share >= 0 and (share * whole - total * (weights.get(fire_id) else 0)).abs() < whole
  }

  shares = decimal.split_by_weights(total, weights.values()) else panic("some fire has a weight")
  var by_fire = Map<Int, Int>()
  fire_ids = weights.keys()
  for at, fire_id in fire_ids {
    invariant by_fire.keys() == fire_ids[..at] and by_fire.values() == shares[..at]

    by_fire[fire_id] = shares[at]
  }

  by_fire
}

pub fn by_days(cost: Amount, chains: [Chain]) -> List<Charge> {
  require chains.size > 0
  claim result.sum(charge => charge.amount.units) == cost.units
  claim every charge in result { charge.amount >= 0 }
  claim has_one_for_each_user(result, chains)
  claim goes_by_days(result, cost, chains)

  as_charges(apportion(cost.units, use_by_fire(chains)))
}

spec fn Chain.days_out(self) -> Int { @stays.sum(stay => stay.days) }

fn Chain.days(self) -> Int {
  claim result == @days_out()

  @stays.sum(stay => stay.days)
}

pub spec fn held_by(fire_id: Int, chains: [Chain]) -> Int {
  chains.sum(chain => if chain.was_at(fire_id) { chain.quantity } else { 0 })
}

// A piece counts once, however often it came to that fire.
pub fn count_held(fire_id: Int, chains: [Chain]) -> Int {
  claim result == held_by(fire_id, chains)

  chains.sum(chain => if chain.stays.any(stay => stay.fire_id == fire_id) {
    chain.quantity
  } else {
    0
  })
}

// What the gear that a fire held was worth, rounded up to a cent, if `lost` pieces cost `cost`.
pub spec fn worth_held_by(fire_id: Int, chains: [Chain], cost: Amount, lost: Quantity) -> Int {
  (cost.units * held_by(fire_id, chains)).ceil_div(lost)
}

// Each day out adds `per_day / out_of` to a piece's chance of being among the lost, up to
// certainty.
pub spec data Risk { per_day: Int, out_of: Int }

// How many of the chain's pieces that risk loses, times `out_of`.
spec fn Chain.losses(self, risk: Risk) -> Int {
  @quantity * min(@days_out() * risk.per_day, risk.out_of)
}

spec fn Risk.explains(self, lost: Int, chains: [Chain]) -> Bool {
  @per_day > 0 and @out_of > 0 and chains.sum(chain => chain.losses(self)) == lost * @out_of
}

// A loss is first divided in grains, which are trillionths of a piece, so that it's only rounded to
// cents once.
const grains_per_piece = 1_000_000_000_000

// How much of a chain's losses falls to a fire, by its days there. It's in grains, times `out_of`.
spec fn Chain.grains_to(self, fire_id: Int, risk: Risk) -> Int {
  grains_per_piece * @losses(risk) * @use_by(fire_id) / @whole_use()
}

// At the risk that explains the loss, each fire pays its share. It's off by less than a cent, and
// the price of two grains for each chain.
pub spec fn goes_by_risk(
  charges: [Charge],
  cost: Amount,
  lost: Quantity,
  chains: [Chain],
  risk: Risk,
) -> Bool {
  cent = lost * grains_per_piece * risk.out_of
  grain = cost.units * risk.out_of
  risk.explains(lost, chains) and every fire_id: Int {
    exact = cost.units * chains.sum(chain => chain.grains_to(fire_id, risk))
    (paid_by(charges, fire_id) * cent - exact).abs() < cent + 2 * chains.size * grain
  }
}

// Divides the cost of `lost` pieces. Nobody knows which chains they were in, so it goes by days of
// use, except that a chain can't have lost more than it had.
pub fn of_loss(cost: Amount, lost: Quantity, chains: [Chain]) -> List<Charge> {
  require lost <= chains.sum(chain => chain.quantity)
  claim result.sum(charge => charge.amount.units) == cost.units
  claim every charge in result { charge.amount >= 0 }

  // A fire only pays if it held some of this gear, and never more than that was worth.
  claim has_one_for_each_user(result, chains)
  claim every fire_id: Int {
    paid_by(result, fire_id) <= worth_held_by(fire_id, chains, cost, lost)
  }

  // Below that limit, it goes by days.
  claim any risk: Risk { goes_by_risk(result, cost, lost, chains, risk) }

  // The longest chains are the first to reach their limit, so what they can't bear is left to be
  // divided among all of the others.
  longest_first = chains.sorted_by(chain => -chain.days())
  grains = grains_by_fire(lost, longest_first)
  charges = as_charges(apportion(cost.units, grains))

  spec risk = risk_of(lost, longest_first)
  proof risk_explains(lost, longest_first)
  proof order_is_ignored(longest_first, chains, risk)
  proof priced_fairly(charges, grains, chains, cost, lost, risk)

  // This is the risk that the claim asks for.
  prove goes_by_risk(charges, cost, lost, chains, risk)
  charges
}

// No fire has more grains than it held, or is off by more than two for each chain.
spec fn is_fair(grains: Map<Int, Int>, chains: [Chain], risk: Risk) -> Bool {
  every fire_id: Int {
    own = grains.get(fire_id) else 0
    exact = chains.sum(chain => chain.grains_to(fire_id, risk))
    0 <= own <= grains_per_piece * held_by(fire_id, chains)
      and (own * risk.out_of - exact).abs() <= 2 * chains.size * risk.out_of
  }
}

fn grains_by_fire(lost: Quantity, chains: [Chain]) -> Map<Int, Int> {
  proved require lost <= chains.sum(chain => chain.quantity) and is_longest_first(chains)
  claim result.values().sum() == grains_per_piece * lost
  claim every fire_id: Int {
    result.has(fire_id) == any chain in chains { chain.was_at(fire_id) }
  }

  spec risk = risk_of(lost, chains)
  claim is_fair(result, chains, risk)

  proof risk_explains(lost, chains)
  parts = grains_by_chain(lost, chains)
  var owed = Map<Int, Int>()
  for at, chain in chains {
    // The fires so far owe just what the chains so far were given.
    invariant owed.values().sum() == parts[..at].sum()

    // None of them owes more than it held, and rounding doesn't pile up on any.
    invariant every fire_id: Int {
      0 <= (owed.get(fire_id) else 0) <= grains_per_piece * held_by(fire_id, chains[..at])
    }

    invariant is_on_course(owed, parts, chains, at, risk)

    spec before = owed
    charge_chain(edit owed, parts[at], chain)
    proof stays_on_course(before, owed, parts, chains, at, risk)
  }

  owed
}

fn as_charges(owed: Map<Int, Int>) -> List<Charge> {
  claim result.sum(charge => charge.amount.units) == owed.values().sum()
  claim every charge in result { owed.get(charge.fire_id) == charge.amount.units }
  claim every fire_id: Int { paid_by(result, fire_id) == (owed.get(fire_id) else 0) }
  claim every fire_id: Int {
    result.count(charge => charge.fire_id == fire_id) == if owed.has(fire_id) { 1 } else { 0 }
  }

  owed.map((fire_id, cents) => Charge { fire_id, amount: Usd.units(cents) })
}

spec fn added(before: Map<Int, Int>, after: Map<Int, Int>, fire_id: Int) -> Int {
  (after.get(fire_id) else 0) - (before.get(fire_id) else 0)
}

fn charge_chain(edit owed: Map<Int, Int>, part: Int, chain: Chain) {
  proved require part >= 0
  claim owed.values().sum() == (old owed).values().sum() + part
  claim every fire_id: Int {
    owed.has(fire_id) == ((old owed).has(fire_id) or chain.was_at(fire_id))
  }

  claim every fire_id: Int {
    0 <= added(old owed, owed, fire_id) <= if chain.was_at(fire_id) { part } else { 0 }
  }

  claim every fire_id: Int {
    share = added(old owed, owed, fire_id)
    (share * chain.whole_use() - part * chain.use_by(fire_id)).abs() < chain.whole_use()
  }

  add_all(edit owed, apportion(part, use_by_fire([chain])))
}

fn add_all(edit owed: Map<Int, Int>, shares: Map<Int, Int>) {
  claim owed.values().sum() == (old owed).values().sum() + shares.values().sum()
  claim every fire_id: Int {
    owed.has(fire_id) == ((old owed).has(fire_id) or shares.has(fire_id))
      and added(old owed, owed, fire_id) == (shares.get(fire_id) else 0)
  }

  for fire_id, share in shares { owed.get_or_insert(fire_id, 0) += share }
}

fn grains_by_chain(lost: Quantity, chains: [Chain]) -> List<Int> {
  proved require lost <= chains.sum(chain => chain.quantity) and is_longest_first(chains)
  claim result.size == chains.size and result.sum() == grains_per_piece * lost
  claim every at, part in result { 0 <= part <= grains_per_piece * chains[at].quantity }

  spec risk = risk_of(lost, chains)
  claim every at in 0..chains.size { pays_near(result, chains, at, risk) }

  proof risk_explains(lost, chains)
  var parts = List<Int>(), grains_left: Int = grains_per_piece * lost
  var quantity_left = chains.sum(chain => chain.quantity)
  var use_left = chains.sum(chain => chain.quantity * chain.days())
  prove every chain in chains { chain.whole_use() == chain.quantity * chain.days_out() }

  for at, chain in chains {
    invariant quantity_left == chains[at..].sum(later => later.quantity)
    invariant 0 <= grains_left <= grains_per_piece * min(quantity_left, lost)
    invariant parts.sum() + grains_left == grains_per_piece * lost
    invariant parts.size == at
      and every i in 0..at { 0 <= parts[i] <= grains_per_piece * chains[i].quantity }

    invariant use_left == chains[at..].sum(later => later.whole_use())
    invariant every i in 0..at { pays_near(parts, chains, i, risk) }

    proof use_is_in_range(chain)
    used = chain.quantity * chain.days()
    fair = grains_left.mul_div(used, use_left, :half_up) else panic("a part fits if the whole does")
    prove (fair * use_left - grains_left * used).abs() <= use_left
    quantity_left -= chain.quantity
    use_left -= used

    // Rounding mustn't leave the later chains with more than they can bear.
    least = grains_left - grains_per_piece * min(quantity_left, lost)
    most = min(grains_per_piece * chain.quantity, grains_left)
    grains = min(max(fair, least), most)
    proof next_pays_near(parts, chains, lost, risk, fair, least, grains)
    parts.push(grains)
    grains_left -= grains
  }

  parts
}
