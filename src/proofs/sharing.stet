// The lemmas behind sharing's claims.
part of sharing

// If no fire is named twice, what a fire pays is its one charge, or nothing.
proof fn one_charge_each(charges: [Charge]) {
  require every i in 0..charges.size {
    every j in 0..i { charges[j].fire_id != charges[i].fire_id }
  }

  claim every fire_id: Int {
    charges.count(charge => charge.fire_id == fire_id)
      == if any charge in charges { charge.fire_id == fire_id } { 1 } else { 0 }
  }

  claim every fire_id: Int {
    paid_by(charges, fire_id) == 0 or any charge in charges { charge.fire_id == fire_id }
  }

  claim every charge in charges { paid_by(charges, charge.fire_id) == charge.amount.units }
}

// ## Finding the risk that explains a loss

proof fn use_is_in_range(chain: Chain) {
  claim chain.days_out() >= 1 and chain.whole_use() == chain.quantity * chain.days_out()
  claim every fire_id: Int { 0 <= chain.use_by(fire_id) <= chain.whole_use() }
}

spec fn is_longest_first(chains: [Chain]) -> Bool {
  every i in 0..chains.size {
    every j in i..chains.size { chains[i].days_out() >= chains[j].days_out() }
  }
}

// A chain that days alone would give more losses than it had pieces is lost whole.
spec fn risk_of(lost: Int, chains: [Chain]) -> Risk {
  opaque
  whole = chains.sum(chain => chain.whole_use())
  if chains.size == 0 or lost * chains[0].days_out() <= whole {
    return Risk { per_day: lost, out_of: whole }
  }

  risk_of(lost - chains[0].quantity, chains[1..])
}

// Compares some chains' losses with their use, if none of them was out for more than `days`.
proof fn shorter_chains(chains: [Chain], risk: Risk, days: Int) {
  require risk.per_day > 0 and risk.out_of > 0 and days > 0
  require every chain in chains { chain.days_out() <= days }

  spec whole = chains.sum(chain => chain.whole_use())
  spec losses = chains.sum(chain => chain.losses(risk))
  claim 0 <= whole and 0 <= losses and losses <= risk.per_day * whole
  claim losses <= risk.out_of * chains.sum(chain => chain.quantity)
  claim min(days * risk.per_day, risk.out_of) * whole <= days * losses
  if chains.size > 0 {
    shorter_chains(chains[1..], risk, days)
    shorter_chain(chains[0], risk, days)
  }
}

proof fn shorter_chain(chain: Chain, risk: Risk, days: Int) {
  require risk.per_day > 0 and risk.out_of > 0 and chain.days_out() <= days
  claim 0 < chain.whole_use() and 0 <= chain.losses(risk) <= risk.per_day * chain.whole_use()
  claim chain.losses(risk) <= risk.out_of * chain.quantity
  claim min(days * risk.per_day, risk.out_of) * chain.whole_use() <= days * chain.losses(risk)

  use_is_in_range(chain)
}

proof fn risk_explains(lost: Int, chains: [Chain]) {
  require 1 <= lost <= chains.sum(chain => chain.quantity) and is_longest_first(chains)

  spec risk = risk_of(lost, chains)
  spec whole = chains.sum(chain => chain.whole_use())
  claim risk.explains(lost, chains)
  claim lost * risk.out_of <= risk.per_day * whole

  spec first = chains[0]
  use_is_in_range(first)
  shorter_chains(chains[1..], Risk { per_day: 1, out_of: 1 }, first.days_out())
  if lost * first.days_out() <= whole {
    prove risk == Risk { per_day: lost, out_of: whole } by { unfold risk_of(lost, chains) 1 }
    shorter_chains(chains, risk, first.days_out())
  } else {
    prove risk == risk_of(lost - first.quantity, chains[1..]) by { unfold risk_of(lost, chains) 1 }
    prove lost > first.quantity
    risk_explains(lost - first.quantity, chains[1..])
    spec later = lost - first.quantity
    prove whole - first.whole_use() <= later * first.days_out()
    mul_monotonic(whole - first.whole_use(), later * first.days_out(), risk.per_day)
    prove later * risk.out_of <= later * (first.days_out() * risk.per_day)
    prove first.days_out() * risk.per_day >= risk.out_of
    prove first.losses(risk) == first.quantity * risk.out_of
  }
}

// ## Rounding a loss
// Here a cent is `cent` units, so that each chain's exact part is a whole number of them.

// What a chain leaves unpaid is no more than the `later` pieces were worth.
proof fn rest_is_bearable(cost: Int, lost: Int, quantity: Int, later: Int, left: Int, cents: Int) {
  require cost >= 0 and lost > 0 and later >= 0 and left * lost <= cost * (quantity + later)
  require cents
    >= min(left - cost * min(later, lost) / lost, min((cost * quantity).ceil_div(lost), left))
  claim (left - cents) * lost <= cost * later

  if cents >= left - cost * min(later, lost) / lost {
    mul_monotonic(left - cents, cost * min(later, lost) / lost, lost)
    mul_monotonic(min(later, lost), later, cost)
  } else if cents < left {
    mul_monotonic((cost * quantity).ceil_div(lost), cents, lost)
  }
}

// How much more the chains so far have paid than their exact parts.
spec fn overpaid(parts: [Amount], chains: [Chain], cost: Amount, risk: Risk, cent: Int) -> Int {
  parts.sum(part => part.units) * cent - cost.units * chains.sum(chain => chain.losses(risk))
}

// A part is off by at most a cent, and by what makes up for the rounding before it.
spec fn is_near(paid: Int, exact: Int, ahead: Int, cent: Int) -> Bool {
  exact - cent - max(ahead, 0) <= paid <= exact + cent + max(-ahead, 0)
}

spec fn pays_near(
  parts: [Amount],
  chains: [Chain],
  at: Int,
  cost: Amount,
  risk: Risk,
  cent: Int,
) -> Bool {
  0 <= at < min(parts.size, chains.size)
    and is_near(
      parts[at].units * cent,
      cost.units * chains[at].losses(risk),
      overpaid(parts[..at], chains[..at], cost, risk, cent),
      cent,
    )
}

// `rest` are the chains that have yet to pay, and `cents` is the part of the first of them.
proof fn part_is_near(
  cost: Amount,
  lost: Quantity,
  risk: Risk,
  rest: [Chain],
  left: Int,
  fair: Int,
  least: Int,
  cents: Int,
) {
  require risk.per_day > 0 and risk.out_of > 0 and left >= 0
  require rest.size > 0 and is_longest_first(rest)

  spec whole = rest.sum(chain => chain.whole_use())
  spec losses = rest.sum(chain => chain.losses(risk))
  spec cent = lost * risk.out_of

  require losses <= cent
  require (fair * whole - left * rest[0].whole_use()).abs() <= whole
  require least == left - cost.units * min(rest[1..].sum(chain => chain.quantity), lost) / lost
  require cents == min(max(fair, least), min(rest[0].worth(cost, lost), left))

  claim is_near(
    cents * cent,
    cost.units * rest[0].losses(risk),
    cost.units * losses - left * cent,
    cent,
  )

  spec first = rest[0]
  spec used = first.whole_use()
  spec days = first.days_out()
  spec own = first.losses(risk)
  spec exact = cost.units * own
  spec ahead = cost.units * losses - left * cent
  spec later_quantity = min(rest[1..].sum(chain => chain.quantity), lost)
  use_is_in_range(first)
  shorter_chain(first, risk, days)
  shorter_chains(rest[1..], risk, days)
  shorter_chains(rest, risk, days)
  prove 0 < used <= whole and 0 <= own <= losses
  prove own * whole <= losses * used
  fair_is_near(cost.units, own, losses, used, whole, left, fair, cent)
  spec worth = first.worth(cost, lost)
  mul_monotonic(cost.units * first.quantity, worth * lost, risk.out_of)
  mul_monotonic(own, risk.out_of * first.quantity, cost.units)
  prove worth * cent >= exact
  prove left * cent >= exact - max(ahead, 0)
  prove cents * cent >= exact - cent - max(ahead, 0)
  if days * risk.per_day >= risk.out_of {
    prove own == first.quantity * risk.out_of
    mul_monotonic(worth * lost - lost, cost.units * first.quantity, risk.out_of)
    prove worth * cent <= exact + cent
    mul_monotonic(cents, worth, cent)
    prove cents * cent <= exact + cent
  } else {
    prove own == risk.per_day * used and losses == risk.per_day * whole
    prove fair * cent <= exact + cent + max(-ahead, 0)
    prove losses - own <= later_quantity * risk.out_of
    prove (left - least + 1) * lost >= cost.units * later_quantity
    mul_monotonic(cost.units * later_quantity, (left - least + 1) * lost, risk.out_of)
    mul_monotonic(losses - own, later_quantity * risk.out_of, cost.units)
    prove (left - least + 1) * cent >= cost.units * (losses - own)
    prove least * cent <= exact + cent + max(-ahead, 0)
    prove cents * cent <= exact + cent + max(-ahead, 0)
  }
}

proof fn fair_is_near(
  cost: Int,
  own: Int,
  losses: Int,
  used: Int,
  whole: Int,
  left: Int,
  fair: Int,
  cent: Int,
) {
  require cost >= 0 and cent > 0 and 0 < used <= whole
  require (fair * whole - left * used).abs() <= whole and own * whole <= losses * used

  spec ahead = cost * losses - left * cent
  claim fair * cent >= cost * own - cent - max(ahead, 0)
  claim if own * whole == losses * used { fair * cent <= cost * own + cent + max(-ahead, 0) }

  mul_monotonic(own * whole, losses * used, cost)
  mul_monotonic(left * used - whole, fair * whole, cent)
  mul_monotonic(fair * whole, left * used + whole, cent)
  prove ahead * used <= max(ahead, 0) * whole and -ahead * used <= max(-ahead, 0) * whole
  prove fair * cent * whole >= (cost * own - cent - max(ahead, 0)) * whole
  prove if own * whole == losses * used {
    fair * cent * whole <= (cost * own + cent + max(-ahead, 0)) * whole
  }
}

// A fire's share of a chain's part is off by no more than the part is, and a cent.
proof fn share_is_near(
  chain: Chain,
  fire_id: Int,
  cost: Amount,
  risk: Risk,
  cent: Int,
  part: Int,
  share: Int,
) {
  require risk.per_day > 0 and risk.out_of > 0 and cent > 0
  require (share * chain.whole_use() - part * chain.use_by(fire_id)).abs() < chain.whole_use()

  spec off = part * cent - cost.units * chain.losses(risk)
  claim min(off, 0) - cent
    <= share * cent - chain.loss_to(fire_id, cost, risk)
    <= max(off, 0) + cent

  use_is_in_range(chain)
  shorter_chain(chain, risk, chain.days_out())
  scaled_share_is_near(
    cost.units * chain.losses(risk),
    chain.use_by(fire_id),
    chain.whole_use(),
    cent,
    part,
    share,
  )
}

proof fn scaled_share_is_near(exact: Int, used: Int, whole: Int, cent: Int, part: Int, share: Int) {
  require exact >= 0
    and cent > 0
    and 0 <= used <= whole
    and (share * whole - part * used).abs() < whole

  spec off = part * cent - exact
  claim min(off, 0) - cent <= share * cent - exact * used / whole <= max(off, 0) + cent

  mul_monotonic(share * whole, part * used + whole, cent)
  mul_monotonic(part * used - whole, share * whole, cent)
  prove min(off, 0) * whole <= off * used <= max(off, 0) * whole
  prove (share * cent - cent - max(off, 0)) * whole <= exact * used
  prove (share * cent + cent - min(off, 0)) * whole >= exact * used
}
