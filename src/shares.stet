// Divides one load among the standards under it.

// This is exact to a thousandth, so its units are millinewtons.
pub type Newtons = Decimal(3)

// A weight or a limit, which always acts downward.
pub type Force = Newtons where it >= 0

pub const millinewtons_per_newton = 1000

// Claims compare a share or a total, in whole newtons, with a Force's units. This doesn't use the
// constant above, so that a slip there can't change both the code and its claims.
pub spec fn to_millinewtons(newtons: Int) -> Int { newtons * 1000 }

// One side of a ratio, such as the 3 in 1:3.
pub type Parts = Int where it >= 0

// How much of a load counts.
pub type Percent = Int where 1 <= it <= 1000

pub const in_full: Percent = 100

// What `parts` out of `whole` of a percentage of a weight comes to, in whole newtons and rounded
// up.
pub spec fn rounded_share(weight: Force, percent: Int, parts: Int, whole: Int) -> Int {
  if whole <= 0 { return 0 }
  (weight.units * percent * parts).ceil_div(whole * 100 * millinewtons_per_newton)
}

// Returns `parts` out of `whole` of a percentage of a weight, in whole newtons and rounded up.
pub fn share_of(weight: Force, percent: Percent, parts: Parts, whole: i128) -> Int {
  require whole > 0 and parts <= whole
  claim result == rounded_share(weight, percent, parts, whole)

  // The share is never below the exact one, and is less than a newton above it. The 100 turns a
  // percentage into a fraction.
  claim to_millinewtons(result) * 100 * whole >= weight.units * percent * parts
  claim to_millinewtons(result - 1) * 100 * whole < weight.units * percent * parts

  // The product of all three can be too large for an i128, but mul_div still works it exactly.
  factored = i128(weight.units) * percent
  Int(factored.mul_div(parts, whole * 100 * millinewtons_per_newton, :ceiling) else never)
}
