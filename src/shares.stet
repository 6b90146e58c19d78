// Divides one load among the standards under it.

// This is exact to a thousandth, so its units are millinewtons.
pub type Newtons = Decimal(3)

// A weight or a limit, which always acts downward.
pub type Force = Newtons where it >= 0

pub const millinewtons_per_newton = 1000

// One side of a ratio, such as the 3 in 1:3.
pub type Parts = Int where it >= 0

// What `parts` out of `whole` of a weight comes to, in whole newtons and rounded up.
pub spec fn rounded_share(weight: Force, parts: Int, whole: Int) -> Int {
  if whole <= 0 { return 0 }
  (weight.units * parts).ceil_div(whole * millinewtons_per_newton)
}

// Returns `parts` out of `whole` of a weight, in whole newtons and rounded up.
pub fn share_of(weight: Force, parts: Parts, whole: i128) -> Int {
  require whole > 0 and parts <= whole
  claim result == rounded_share(weight, parts, whole)

  // The share is never below the exact one, and is less than a newton above it.
  claim result * 1000 * whole >= weight.units * parts
  claim (result - 1) * 1000 * whole < weight.units * parts

  // Rounding up twice gives the same answer as once, and no product here can overflow.
  millinewtons = Int(divide_up(i128(weight.units) * parts, whole))
  millinewtons.ceil_div(millinewtons_per_newton)
}

fn divide_up(amount: i128, divisor: i128) -> i128 {
  require amount >= 0 and divisor > 0

  if amount == 0 { 0 } else { (amount - 1) / divisor + 1 }
}
