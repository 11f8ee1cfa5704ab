// The lemmas behind sharing's claims.
part of sharing

// ## Finding the risk that explains a loss

proof fn use_is_in_range(chain: Chain) {
  claim chain.days_out() >= 1 and chain.whole_use() == chain.quantity * chain.days_out()
  claim every fire_id: Int { 0 <= chain.use_by(fire_id) <= chain.whole_use() }
}

spec fn is_longest_first(chains: [Chain]) -> Bool {
  every i in 0..chains.size {
    every j in i..chains.size { chains[i].days_out() >= chains[j].days_out() }
  }
}

// A chain that days alone would give more losses than it had pieces is lost whole.
spec fn risk_of(lost: Int, chains: [Chain]) -> Risk {
  opaque
  whole = chains.sum(chain => chain.whole_use())
  if chains.size == 0 or lost * chains[0].days_out() <= whole {
    return Risk { per_day: lost, out_of: whole }
  }

  risk_of(lost - chains[0].quantity, chains[1..])
}

// Compares some chains' losses with their use, if none of them was out for more than `days`.
proof fn shorter_chains(chains: [Chain], risk: Risk, days: Int) {
  require risk.per_day > 0 and risk.out_of > 0 and days > 0
  require every chain in chains { chain.days_out() <= days }

  spec whole = chains.sum(chain => chain.whole_use())
  spec losses = chains.sum(chain => chain.losses(risk))
  claim 0 <= whole and 0 <= losses and losses <= risk.per_day * whole
  claim losses <= risk.out_of * chains.sum(chain => chain.quantity)
  claim min(days * risk.per_day, risk.out_of) * whole <= days * losses
  if chains.size > 0 {
    shorter_chains(chains[1..], risk, days)
    shorter_chain(chains[0], risk, days)
  }
}

proof fn shorter_chain(chain: Chain, risk: Risk, days: Int) {
  require risk.per_day > 0 and risk.out_of > 0 and chain.days_out() <= days
  claim 0 < chain.whole_use() and 0 <= chain.losses(risk) <= risk.per_day * chain.whole_use()
  claim chain.losses(risk) <= risk.out_of * chain.quantity
  claim min(days * risk.per_day, risk.out_of) * chain.whole_use() <= days * chain.losses(risk)

  use_is_in_range(chain)
}

proof fn risk_explains(lost: Int, chains: [Chain]) {
  require 1 <= lost <= chains.sum(chain => chain.quantity) and is_longest_first(chains)

  spec risk = risk_of(lost, chains)
  spec whole = chains.sum(chain => chain.whole_use())
  claim risk.explains(lost, chains)
  claim lost * risk.out_of <= risk.per_day * whole

  spec first = chains[0]
  use_is_in_range(first)
  if lost * first.days_out() <= whole {
    shorter_chains(chains, risk, first.days_out())
  } else {
    prove risk == risk_of(lost - first.quantity, chains[1..]) by { unfold risk_of(lost, chains) 1 }
    prove lost > first.quantity
    risk_explains(lost - first.quantity, chains[1..])
    spec later = lost - first.quantity
    prove later * risk.out_of <= later * (first.days_out() * risk.per_day)
    prove first.losses(risk) == first.quantity * risk.out_of
  }
}

// ## Rounding a loss
// Here a grain is `out_of` units, so that each chain's exact part is a whole number of them.

// How much more the chains so far were given than their exact parts.
spec fn overpaid(parts: [Int], chains: [Chain], risk: Risk) -> Int {
  parts.sum() * risk.out_of - grains_per_piece * chains.sum(chain => chain.losses(risk))
}

// A part is off by at most a grain, and by what makes up for the rounding before it.
spec fn is_near(paid: Int, exact: Int, ahead: Int, grain: Int) -> Bool {
  exact - grain - max(ahead, 0) <= paid <= exact + grain + max(-ahead, 0)
}

spec fn pays_near(parts: [Int], chains: [Chain], at: Int, risk: Risk) -> Bool {
  0 <= at < min(parts.size, chains.size)
    and is_near(
      parts[at] * risk.out_of,
      grains_per_piece * chains[at].losses(risk),
      overpaid(parts[..at], chains[..at], risk),
      risk.out_of,
    )
}

// One turn of the loop in `grains_by_chain`, where `grains` is about to be added to `parts`.
proof fn next_pays_near(
  parts: [Int],
  chains: [Chain],
  lost: Quantity,
  risk: Risk,
  fair: Int,
  least: Int,
  grains: Int,
) {
  require parts.size < chains.size and is_longest_first(chains) and risk.explains(lost, chains)

  spec at = parts.size
  spec left = grains_per_piece * lost - parts.sum()
  spec whole = chains[at..].sum(chain => chain.whole_use())

  require left >= 0 and (fair * whole - left * chains[at].whole_use()).abs() <= whole
  require least
    == left - grains_per_piece * min(chains[at + 1..].sum(chain => chain.quantity), lost)
  require grains == min(max(fair, least), min(grains_per_piece * chains[at].quantity, left))

  claim is_near(
    grains * risk.out_of,
    grains_per_piece * chains[at].losses(risk),
    overpaid(parts, chains[..at], risk),
    risk.out_of,
  )

  part_is_near(lost, risk, chains[at..], left, fair, least, grains)
}

// `rest` are the chains that have yet to pay, and `grains` is the part of the first of them.
proof fn part_is_near(
  lost: Quantity,
  risk: Risk,
  rest: [Chain],
  left: Int,
  fair: Int,
  least: Int,
  grains: Int,
) {
  require risk.per_day > 0 and risk.out_of > 0 and left >= 0
  require rest.size > 0 and is_longest_first(rest)

  spec whole = rest.sum(chain => chain.whole_use())
  spec losses = rest.sum(chain => chain.losses(risk))
  spec grain = risk.out_of

  require losses <= lost * grain
  require (fair * whole - left * rest[0].whole_use()).abs() <= whole
  require least == left - grains_per_piece * min(rest[1..].sum(chain => chain.quantity), lost)
  require grains == min(max(fair, least), min(grains_per_piece * rest[0].quantity, left))

  claim is_near(
    grains * grain,
    grains_per_piece * rest[0].losses(risk),
    grains_per_piece * losses - left * grain,
    grain,
  )

  spec first = rest[0]
  spec used = first.whole_use()
  spec days = first.days_out()
  spec own = first.losses(risk)
  spec exact = grains_per_piece * own
  spec ahead = grains_per_piece * losses - left * grain
  use_is_in_range(first)
  shorter_chains(rest[1..], risk, days)
  shorter_chains(rest, risk, days)
  fair_is_near(grains_per_piece, own, losses, used, whole, left, fair, grain)
  if days * risk.per_day >= risk.out_of {
    // The chain is lost whole, so its limit is its exact part.
    prove own == first.quantity * risk.out_of
    mul_monotonic(grains, grains_per_piece * first.quantity, grain)
  } else {
    // No later chain is longer, so none reaches its limit, and the rest goes by days alone.
    prove own == risk.per_day * used and losses == risk.per_day * whole
    prove fair * grain <= exact + grain + max(-ahead, 0)
  }
}

proof fn fair_is_near(
  scale: Int,
  own: Int,
  losses: Int,
  used: Int,
  whole: Int,
  left: Int,
  fair: Int,
  grain: Int,
) {
  require scale >= 0 and grain > 0 and 0 < used <= whole
  require (fair * whole - left * used).abs() <= whole and own * whole <= losses * used

  spec ahead = scale * losses - left * grain
  claim fair * grain >= scale * own - grain - max(ahead, 0)
  claim if own * whole == losses * used { fair * grain <= scale * own + grain + max(-ahead, 0) }

  mul_monotonic(own * whole, losses * used, scale)
  mul_monotonic(left * used - whole, fair * whole, grain)
}

// After `at` chains, no fire is off by more than two grains for each. What the chains have overpaid
// or underpaid in all is held back from that, since later ones may make up for it.
spec fn is_on_course(
  owed: Map<Int, Int>,
  parts: [Int],
  chains: [Chain],
  at: Int,
  risk: Risk,
) -> Bool {
  0 <= at <= min(parts.size, chains.size) and every fire_id: Int {
    ahead = overpaid(parts[..at], chains[..at], risk)
    exact = chains[..at].sum(chain => chain.grains_to(fire_id, risk))
    max(ahead, 0) - 2 * at * risk.out_of
      <= (owed.get(fire_id) else 0) * risk.out_of - exact
      <= min(ahead, 0) + 2 * at * risk.out_of
  }
}

proof fn stays_on_course(
  before: Map<Int, Int>,
  after: Map<Int, Int>,
  parts: [Int],
  chains: [Chain],
  at: Int,
  risk: Risk,
) {
  require risk.per_day > 0 and risk.out_of > 0
  require pays_near(parts, chains, at, risk) and is_on_course(before, parts, chains, at, risk)

  spec next = chains[at]

  require every fire_id: Int {
    share = added(before, after, fire_id)
    (share * next.whole_use() - parts[at] * next.use_by(fire_id)).abs() < next.whole_use()
  }

  claim is_on_course(after, parts, chains, at + 1, risk)

  use_is_in_range(next)
  spec grain = risk.out_of
  spec exact = grains_per_piece * next.losses(risk)
  spec off = parts[at] * grain - exact
  prove overpaid(parts[..at + 1], chains[..at + 1], risk)
    == overpaid(parts[..at], chains[..at], risk) + off
  prove every fire_id: Int {
    min(off, 0) - grain
      <= added(before, after, fire_id) * grain - next.grains_to(fire_id, risk)
      <= max(off, 0) + grain
  } by {
    share_is_near(
      exact,
      next.use_by(fire_id),
      next.whole_use(),
      grain,
      parts[at],
      added(before, after, fire_id),
    )
  }

  prove every fire_id: Int {
    chains[..at + 1].sum(chain => chain.grains_to(fire_id, risk))
      == chains[..at].sum(chain => chain.grains_to(fire_id, risk)) + next.grains_to(fire_id, risk)
  }
}

// A fire's share of a chain's part is off by no more than the part is, and a grain.
proof fn share_is_near(exact: Int, used: Int, whole: Int, grain: Int, part: Int, share: Int) {
  require exact >= 0
    and grain > 0
    and 0 <= used <= whole
    and (share * whole - part * used).abs() < whole

  spec off = part * grain - exact
  claim min(off, 0) - grain <= share * grain - exact * used / whole <= max(off, 0) + grain
}

proof fn order_is_ignored(a: [Chain], b: [Chain], risk: Risk) {
  require is_permutation(a, b)
  claim a.sum(chain => chain.losses(risk)) == b.sum(chain => chain.losses(risk))
  claim every fire_id: Int { held_by(fire_id, a) == held_by(fire_id, b) }
  claim every fire_id: Int {
    a.sum(chain => chain.grains_to(fire_id, risk)) == b.sum(chain => chain.grains_to(fire_id, risk))
  }
}

// ## From grains to cents

proof fn priced_fairly(
  charges: [Charge],
  grains: Map<Int, Int>,
  chains: [Chain],
  cost: Amount,
  lost: Quantity,
  risk: Risk,
) {
  require risk.explains(lost, chains) and is_fair(grains, chains, risk)

  spec whole = grains_per_piece * lost

  require every fire_id: Int {
    (paid_by(charges, fire_id) * whole - cost.units * (grains.get(fire_id) else 0)).abs() < whole
  }

  claim every fire_id: Int {
    paid_by(charges, fire_id) <= worth_held_by(fire_id, chains, cost, lost)
  } by {
    price_is_within(
      paid_by(charges, fire_id),
      cost.units,
      lost,
      grains.get(fire_id) else 0,
      held_by(fire_id, chains),
    )
  }

  claim goes_by_risk(charges, cost, lost, chains, risk)

  prove every fire_id: Int {
    exact = chains.sum(chain => chain.grains_to(fire_id, risk))
    (paid_by(charges, fire_id) * (whole * risk.out_of) - cost.units * exact).abs()
      < whole * risk.out_of + cost.units * (2 * chains.size * risk.out_of)
  } by {
    price_is_near(
      paid_by(charges, fire_id),
      cost.units,
      whole,
      grains.get(fire_id) else 0,
      chains.sum(chain => chain.grains_to(fire_id, risk)),
      risk.out_of,
      2 * chains.size * risk.out_of,
    )
  }
}

proof fn price_is_within(paid: Int, cost: Int, lost: Int, own: Int, held: Int) {
  require cost >= 0 and lost > 0 and own <= grains_per_piece * held
  require (paid * (grains_per_piece * lost) - cost * own).abs() < grains_per_piece * lost
  claim paid <= (cost * held).ceil_div(lost)
}

proof fn price_is_near(
  paid: Int,
  cost: Int,
  whole: Int,
  own: Int,
  exact: Int,
  grain: Int,
  off: Int,
) {
  require cost >= 0 and grain > 0
  require (paid * whole - cost * own).abs() < whole and (own * grain - exact).abs() <= off
  claim (paid * (whole * grain) - cost * exact).abs() < whole * grain + cost * off
}
