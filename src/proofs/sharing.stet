// The lemmas behind sharing's claims.
part of sharing

// If no fire is named twice, what a fire pays is its one charge, or nothing.
proof fn one_charge_each(charges: [Charge]) {
  require every i in 0..charges.size {
    every j in 0..i { charges[j].fire_id != charges[i].fire_id }
  }

  claim every fire_id: Int {
    charges.count(charge => charge.fire_id == fire_id)
      == if any charge in charges { charge.fire_id == fire_id } { 1 } else { 0 }
  }

  claim every fire_id: Int {
    paid_by(charges, fire_id) == 0 or any charge in charges { charge.fire_id == fire_id }
  }

  claim every charge in charges { paid_by(charges, charge.fire_id) == charge.amount.units }
}
