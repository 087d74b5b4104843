// Rounds quotients to whole numbers that are quick to compare, and never out of order.
//
// A rank is the bits of a float, rounded toward zero, and negated if the quotient is negative. The
// library can round a quotient too, but nothing is proved about its answer.

part proofs/rounding

import big { Integer, Nat, power }
import ./ratio { Ratio }

// The smallest float is 2^-1074, and a float has 52 bits after its leading one.
const places = 1074
const leading_one = 1 << 52
pub const highest_rank = 0x7fef_ffff_ffff_ffff

// Rounds a quotient whose bottom is positive.
pub fn rank(top: Integer, bottom: Integer) -> Int {
  claim if bottom.value() > 0 {
    result == rank_of(Ratio { top: top.value(), bottom: bottom.value() })
  }

  size = rank_of_size(top.magnitude, bottom.magnitude)
  if top.negative { -size } else { size }
}

fn rank_of_size(top: Nat, bottom: Nat) -> Int {
  claim result == min(squeezed(in_units(top.value(), bottom.value())), highest_rank)

  if top.is_zero() { return 0 }
  dropped = max(top.bit_length() - bottom.bit_length() + places - 53, 0)
  shifted = if dropped <= places { top.shl(places - dropped) } else { top.shr(dropped - places) }
  division = shifted.div_rem(bottom) else panic("the bottom is positive")
  digits = division.quotient.to_u64() else panic("the quotient has at most 54 bits")
  if digits >= 4 * leading_one or (dropped > 0 and digits < leading_one) {
    panic("the quotient has 53 or 54 bits")
  }

  proof shifts_commute(top.value(), bottom.value(), shifted.value(), dropped)
  proof squeezing_drops_bits(in_units(top.value(), bottom.value()), dropped)
  if dropped > 2045 { return highest_rank }
  kept = if digits < 2 * leading_one { Int(digits) } else { Int(digits) / 2 + leading_one }
  dropped * leading_one + min(kept, highest_rank - dropped * leading_one)
}

// Roughly the number that a rank stands for.
pub fn to_float(rank: Int) -> F64 { F64(rank.sign()) * F64.from_bits(u64(rank.abs())) }

// The power of two in a rank's float.
pub fn exponent(rank: Int) -> Int { (rank / leading_one).abs() - 1023 }

pub spec fn rank_of(number: Ratio) -> Int {
  opaque

  claim -highest_rank <= result <= highest_rank

  size = min(squeezed(in_units(number.abs().top, number.bottom)), highest_rank)
  if number.top < 0 { -size } else { size }
}

// How many of the smallest float there are in a quotient.
spec fn in_units(top: Int, bottom: Int) -> Int {
  claim result >= 0

  if top <= 0 or bottom <= 0 { 0 } else { top * power(2, places) / bottom }
}

// Keeps a number's first 53 bits, and counts the others.
spec fn squeezed(units: Int) -> Int {
  claim result >= min(units, 2 * leading_one)

  if units < 2 * leading_one { units } else { squeezed(units / 2) + leading_one }
}

// Rounding can make two numbers equal, but never swaps them.
pub proof fn ranks_keep_order(low: Ratio, high: Ratio) {
  require low.bottom > 0, high.bottom > 0
  claim if not high.is_below(low) { rank_of(low) <= rank_of(high) }

  if not high.is_below(low) {
    if low.top >= 0 { sizes_keep_order(low, high) }
    if high.top < 0 { sizes_keep_order(high.negated(), low.negated()) }
  }
}
