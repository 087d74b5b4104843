test "a rank is the library's float, or the next one toward zero" (
  top: Int,
  bottom: u64,
  shift: i16,
) {
  scaled_top = Integer.from_int(top).shl(max(Int(shift) % 1200, 0))
  scaled_bottom = Nat.from_u64(bottom).to_integer().add_int(1).shl(max(-Int(shift) % 1200, 0))
  nearest = scaled_top.divide_to_float(scaled_bottom) else F64.max_value()
  rounded = rank(scaled_top, scaled_bottom)
  expect 0 <= Int(nearest.abs().bits()) - rounded.abs() <= 1
  expect rounded == 0 or rounded.sign() == top.sign()
}

test "every power of two has its own float, until floats run out" {
  one = Integer.from_int(1)
  var expected = 1.0
  for shift in 0..1100 {
    expect to_float(rank(one.shl(shift), one)) == min(expected, F64.max_value())
    expected *= 2.0
  }

  expect rank(one, one.shl(1074)) == 1 and rank(one, one.shl(1075)) == 0
}
