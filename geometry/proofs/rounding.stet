// Shows that shifting and dividing gives a quotient's rank, and that ranks are in order.

part of rounding

proof fn shifts_commute(top: Int, bottom: Int, shifted: Int, dropped: Int) {
  require top > 0, bottom > 0, dropped >= 0
  require if dropped <= places {
    shifted == top * power(2, places - dropped)
  } else {
    shifted == top / power(2, dropped - places)
  }

  claim power(2, dropped) > 0 and shifted / bottom == in_units(top, bottom) / power(2, dropped)

  spec scaled = top * power(2, places)
  if dropped <= places {
    big.exponents_add(2, places - dropped, dropped)
    cancels(shifted, 1, power(2, dropped), scaled, power(2, dropped))
  } else {
    big.exponents_add(2, dropped - places, places)
    cancels(top, power(2, dropped - places), power(2, places), scaled, power(2, dropped))
  }

  divisions_commute(scaled, bottom, power(2, dropped))
}

proof fn cancels(top: Int, bottom: Int, factor: Int, long_top: Int, long_bottom: Int) {
  require top >= 0, bottom > 0, factor > 0, long_top == top * factor, long_bottom == bottom * factor
  claim long_top / long_bottom == top / bottom
}

proof fn divisions_commute(number: Int, a: Int, b: Int) {
  require number >= 0, a > 0, b > 0
  claim number / a / b == number / b / a

  big.division_by_product(number, a, b)
}

proof fn squeezing_drops_bits(units: Int, dropped: Int) {
  require units >= 0, dropped >= 0, power(2, dropped) > 0
  require dropped == 0 or units / power(2, dropped) >= leading_one
  claim squeezed(units) == squeezed(units / power(2, dropped)) + dropped * leading_one
  decreases dropped

  if dropped > 0 { squeezing_drops_bits(units, dropped - 1) }
}

proof fn squeezing_keeps_order(low: Int, high: Int) {
  require 0 <= low <= high
  claim squeezed(low) <= squeezed(high)

  if low >= 2 * leading_one { squeezing_keeps_order(low / 2, high / 2) }
}

proof fn quotients_keep_order(low: Ratio, high: Ratio, factor: Int) {
  require low.bottom > 0, high.bottom > 0, low.top >= 0, high.top >= 0, factor > 0
  require not high.is_below(low)
  claim low.top * factor / low.bottom <= high.top * factor / high.bottom

  spec whole = low.top * factor / low.bottom
  prove whole * low.bottom * high.bottom <= low.top * factor * high.bottom
  prove low.top * factor * high.bottom <= high.top * factor * low.bottom
}

proof fn sizes_keep_order(low: Ratio, high: Ratio) {
  require low.bottom > 0, high.bottom > 0, low.top >= 0, not high.is_below(low)
  claim high.top >= 0
  claim squeezed(in_units(low.top, low.bottom)) <= squeezed(in_units(high.top, high.bottom))

  quotients_keep_order(low, high, power(2, places))
  squeezing_keeps_order(in_units(low.top, low.bottom), in_units(high.top, high.bottom))
}
