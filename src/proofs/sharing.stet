// The lemmas behind sharing's claims.
part of sharing

// If no fire is named twice, what a fire pays is its one charge, or nothing.
proof fn one_charge_each(charges: [Charge]) {
  require every i in 0..charges.size {
    every j in 0..i { charges[j].fire_id != charges[i].fire_id }
  }

  claim every fire_id: Int {
    charges.count(charge => charge.fire_id == fire_id)
      == if any charge in charges { charge.fire_id == fire_id } { 1 } else { 0 }
  }

  claim every fire_id: Int {
    paid_by(charges, fire_id) == 0 or any charge in charges { charge.fire_id == fire_id }
  }

  claim every charge in charges { paid_by(charges, charge.fire_id) == charge.amount.units }
}

// ## Finding the risk that explains a loss

proof fn use_is_in_range(chain: Chain) {
  claim chain.days_out() >= 1 and chain.whole_use() == chain.quantity * chain.days_out()
  claim every fire_id: Int { 0 <= chain.use_by(fire_id) <= chain.whole_use() }
}

spec fn is_longest_first(chains: [Chain]) -> Bool {
  every i in 0..chains.size {
    every j in i..chains.size { chains[i].days_out() >= chains[j].days_out() }
  }
}

// A chain that days alone would give more losses than it had pieces is lost whole.
spec fn risk_of(lost: Int, chains: [Chain]) -> Risk {
  opaque
  whole = chains.sum(chain => chain.whole_use())
  if chains.size == 0 or lost * chains[0].days_out() <= whole {
    return Risk { per_day: lost, out_of: whole }
  }

  risk_of(lost - chains[0].quantity, chains[1..])
}

// Compares some chains' losses with their use, if none of them was out for more than `days`.
proof fn shorter_chains(chains: [Chain], risk: Risk, days: Int) {
  require risk.per_day > 0 and risk.out_of > 0 and days > 0
  require every chain in chains { chain.days_out() <= days }

  spec whole = chains.sum(chain => chain.whole_use())
  spec losses = chains.sum(chain => chain.losses(risk))
  claim 0 <= whole and 0 <= losses and losses <= risk.per_day * whole
  claim losses <= risk.out_of * chains.sum(chain => chain.quantity)
  claim min(days * risk.per_day, risk.out_of) * whole <= days * losses
  if chains.size > 0 {
    shorter_chains(chains[1..], risk, days)
    shorter_chain(chains[0], risk, days)
  }
}

proof fn shorter_chain(chain: Chain, risk: Risk, days: Int) {
  require risk.per_day > 0 and risk.out_of > 0 and chain.days_out() <= days
  claim 0 < chain.whole_use() and 0 <= chain.losses(risk) <= risk.per_day * chain.whole_use()
  claim chain.losses(risk) <= risk.out_of * chain.quantity
  claim min(days * risk.per_day, risk.out_of) * chain.whole_use() <= days * chain.losses(risk)

  use_is_in_range(chain)
}

proof fn risk_explains(lost: Int, chains: [Chain]) {
  require 1 <= lost <= chains.sum(chain => chain.quantity) and is_longest_first(chains)

  spec risk = risk_of(lost, chains)
  spec whole = chains.sum(chain => chain.whole_use())
  claim risk.explains(lost, chains)
  claim lost * risk.out_of <= risk.per_day * whole

  spec first = chains[0]
  use_is_in_range(first)
  if lost * first.days_out() <= whole {
    shorter_chains(chains, risk, first.days_out())
  } else {
    prove risk == risk_of(lost - first.quantity, chains[1..]) by { unfold risk_of(lost, chains) 1 }
    prove lost > first.quantity
    risk_explains(lost - first.quantity, chains[1..])
    spec later = lost - first.quantity
    prove later * risk.out_of <= later * (first.days_out() * risk.per_day)
    prove first.losses(risk) == first.quantity * risk.out_of
  }
}

// ## Rounding a loss
// Here a cent is `cent` units, so that each chain's exact part is a whole number of them.

// What a chain leaves unpaid is no more than the `later` pieces were worth.
proof fn rest_is_bearable(cost: Int, lost: Int, quantity: Int, later: Int, left: Int, cents: Int) {
  require cost >= 0 and lost > 0 and later >= 0 and left * lost <= cost * (quantity + later)
  require cents
    >= min(left - cost * min(later, lost) / lost, min((cost * quantity).ceil_div(lost), left))
  claim (left - cents) * lost <= cost * later
}

// How much more the chains so far have paid than their exact parts.
spec fn overpaid(parts: [Amount], chains: [Chain], cost: Amount, risk: Risk, cent: Int) -> Int {
  parts.sum(part => part.units) * cent - cost.units * chains.sum(chain => chain.losses(risk))
}

// A part is off by at most a cent, and by what makes up for the rounding before it.
spec fn is_near(paid: Int, exact: Int, ahead: Int, cent: Int) -> Bool {
  exact - cent - max(ahead, 0) <= paid <= exact + cent + max(-ahead, 0)
}

spec fn pays_near(
  parts: [Amount],
  chains: [Chain],
  at: Int,
  cost: Amount,
  risk: Risk,
  cent: Int,
) -> Bool {
  0 <= at < min(parts.size, chains.size)
    and is_near(
      parts[at].units * cent,
      cost.units * chains[at].losses(risk),
      overpaid(parts[..at], chains[..at], cost, risk, cent),
      cent,
    )
}

// One turn of the loop in `loss_by_chain`, where `cents` is about to be added to `parts`.
proof fn next_pays_near(
  parts: [Amount],
  chains: [Chain],
  cost: Amount,
  lost: Quantity,
  risk: Risk,
  fair: Int,
  least: Int,
  cents: Int,
) {
  require parts.size < chains.size and is_longest_first(chains) and risk.explains(lost, chains)

  spec at = parts.size
  spec left = cost.units - parts.sum(part => part.units)
  spec whole = chains[at..].sum(chain => chain.whole_use())

  require left >= 0 and (fair * whole - left * chains[at].whole_use()).abs() <= whole
  require least
    == left - cost.units * min(chains[at + 1..].sum(chain => chain.quantity), lost) / lost
  require cents == min(max(fair, least), min(chains[at].worth(cost, lost), left))

  spec cent = lost * risk.out_of
  claim is_near(
    cents * cent,
    cost.units * chains[at].losses(risk),
    overpaid(parts, chains[..at], cost, risk, cent),
    cent,
  )

  spec losses = chains[at..].sum(chain => chain.losses(risk))
  prove chains[..at].sum(chain => chain.losses(risk)) + losses == cent
  part_is_near(cost, lost, risk, chains[at..], left, fair, least, cents)
}

// `rest` are the chains that have yet to pay, and `cents` is the part of the first of them.
proof fn part_is_near(
  cost: Amount,
  lost: Quantity,
  risk: Risk,
  rest: [Chain],
  left: Int,
  fair: Int,
  least: Int,
  cents: Int,
) {
  require risk.per_day > 0 and risk.out_of > 0 and left >= 0
  require rest.size > 0 and is_longest_first(rest)

  spec whole = rest.sum(chain => chain.whole_use())
  spec losses = rest.sum(chain => chain.losses(risk))
  spec cent = lost * risk.out_of

  require losses <= cent
  require (fair * whole - left * rest[0].whole_use()).abs() <= whole
  require least == left - cost.units * min(rest[1..].sum(chain => chain.quantity), lost) / lost
  require cents == min(max(fair, least), min(rest[0].worth(cost, lost), left))

  claim is_near(
    cents * cent,
    cost.units * rest[0].losses(risk),
    cost.units * losses - left * cent,
    cent,
  )

  spec first = rest[0]
  spec used = first.whole_use()
  spec days = first.days_out()
  spec own = first.losses(risk)
  spec exact = cost.units * own
  spec ahead = cost.units * losses - left * cent
  spec later_quantity = min(rest[1..].sum(chain => chain.quantity), lost)
  use_is_in_range(first)
  shorter_chains(rest[1..], risk, days)
  shorter_chains(rest, risk, days)
  fair_is_near(cost.units, own, losses, used, whole, left, fair, cent)
  spec worth = first.worth(cost, lost)
  mul_monotonic(cost.units * first.quantity, worth * lost, risk.out_of)
  prove cents * cent >= exact - cent - max(ahead, 0)
  if days * risk.per_day >= risk.out_of {
    prove own == first.quantity * risk.out_of
    mul_monotonic(cents, worth, cent)
  } else {
    prove own == risk.per_day * used and losses == risk.per_day * whole
    prove fair * cent <= exact + cent + max(-ahead, 0)
    prove losses - own <= later_quantity * risk.out_of
    mul_monotonic(cost.units * later_quantity, (left - least + 1) * lost, risk.out_of)
  }
}

proof fn fair_is_near(
  cost: Int,
  own: Int,
  losses: Int,
  used: Int,
  whole: Int,
  left: Int,
  fair: Int,
  cent: Int,
) {
  require cost >= 0 and cent > 0 and 0 < used <= whole
  require (fair * whole - left * used).abs() <= whole and own * whole <= losses * used

  spec ahead = cost * losses - left * cent
  claim fair * cent >= cost * own - cent - max(ahead, 0)
  claim if own * whole == losses * used { fair * cent <= cost * own + cent + max(-ahead, 0) }

  mul_monotonic(own * whole, losses * used, cost)
  mul_monotonic(left * used - whole, fair * whole, cent)
}

// After `at` chains, no fire is off by more than two cents for each. What the chains have overpaid
// or underpaid in all is held back from that, since later ones may make up for it.
spec fn is_on_course(
  owed: Map<Int, Int>,
  parts: [Amount],
  chains: [Chain],
  at: Int,
  cost: Amount,
  risk: Risk,
  cent: Int,
) -> Bool {
  0 <= at <= min(parts.size, chains.size) and every fire_id: Int {
    ahead = overpaid(parts[..at], chains[..at], cost, risk, cent)
    exact = chains[..at].sum(chain => chain.loss_to(fire_id, cost, risk))
    max(ahead, 0) - 2 * at * cent
      <= (owed.get(fire_id) else 0) * cent - exact
      <= min(ahead, 0) + 2 * at * cent
  }
}

proof fn stays_on_course(
  before: Map<Int, Int>,
  after: Map<Int, Int>,
  parts: [Amount],
  chains: [Chain],
  at: Int,
  cost: Amount,
  risk: Risk,
  cent: Int,
) {
  require risk.per_day > 0 and risk.out_of > 0 and cent > 0
  require pays_near(parts, chains, at, cost, risk, cent)
  require is_on_course(before, parts, chains, at, cost, risk, cent)

  spec next = chains[at]

  require every fire_id: Int {
    share = added(before, after, fire_id)
    (share * next.whole_use() - parts[at].units * next.use_by(fire_id)).abs() < next.whole_use()
  }

  claim is_on_course(after, parts, chains, at + 1, cost, risk, cent)

  use_is_in_range(next)
  spec exact = cost.units * next.losses(risk)
  spec off = parts[at].units * cent - exact
  prove overpaid(parts[..at + 1], chains[..at + 1], cost, risk, cent)
    == overpaid(parts[..at], chains[..at], cost, risk, cent) + off
  prove every fire_id: Int {
    min(off, 0) - cent
      <= added(before, after, fire_id) * cent - next.loss_to(fire_id, cost, risk)
      <= max(off, 0) + cent
  } by {
    share_is_near(
      exact,
      next.use_by(fire_id),
      next.whole_use(),
      cent,
      parts[at].units,
      added(before, after, fire_id),
    )
  }

  prove every fire_id: Int {
    chains[..at + 1].sum(chain => chain.loss_to(fire_id, cost, risk))
      == chains[..at].sum(chain => chain.loss_to(fire_id, cost, risk))
        + next.loss_to(fire_id, cost, risk)
  }
}

proof fn ends_by_risk(
  charges: [Charge],
  owed: Map<Int, Int>,
  parts: [Amount],
  chains: [Chain],
  cost: Amount,
  lost: Quantity,
  risk: Risk,
) {
  require risk.explains(lost, chains)
  require is_on_course(owed, parts, chains, chains.size, cost, risk, lost * risk.out_of)
  require every fire_id: Int { paid_by(charges, fire_id) == (owed.get(fire_id) else 0) }
  claim goes_by_risk(charges, cost, lost, chains, risk)
}

proof fn order_is_ignored(a: [Chain], b: [Chain], cost: Amount, lost: Quantity, risk: Risk) {
  require is_permutation(a, b)
  claim a.sum(chain => chain.losses(risk)) == b.sum(chain => chain.losses(risk))
  claim every fire_id: Int {
    worth_held_by(fire_id, a, cost, lost) == worth_held_by(fire_id, b, cost, lost)
  }

  claim every fire_id: Int {
    a.sum(chain => chain.loss_to(fire_id, cost, risk))
      == b.sum(chain => chain.loss_to(fire_id, cost, risk))
  }
}

// A fire's share of a chain's part is off by no more than the part is, and a cent.
proof fn share_is_near(exact: Int, used: Int, whole: Int, cent: Int, part: Int, share: Int) {
  require exact >= 0
    and cent > 0
    and 0 <= used <= whole
    and (share * whole - part * used).abs() < whole

  spec off = part * cent - exact
  claim min(off, 0) - cent <= share * cent - exact * used / whole <= max(off, 0) + cent
}
