test "a point gives back the coordinates that it was made from" (a: Int, b: Int, c: u8, d: u8) {
  (x, y) = (Fraction(a, Int(c) + 1), Fraction(b, Int(d) + 1))
  expect Point.of(x, y).x() == x and Point.of(x, y).y() == y
}

test "two points in one place are equal, however they were scaled" {
  scaled = from_scaled(Integer.from_int(-6), Integer.from_int(8), Integer.from_int(-12))
  expect scaled == Point.of(Fraction(1, 2), Fraction(-2, 3))
  expect "{scaled}" == "(1/2, -2/3)"
}

test "the limit applies to each coordinate in its own lowest terms" {
  point = Point.of(Fraction(1, 255), Fraction(-253, 254))
  expect point.fits(8) and not point.fits(7)
  expect not Point(0, 256).fits(8) and not Point(-256, 0).fits(8)
}

test "an area is exact, and its sign is the ring's direction" {
  ring = [Point(1, 1), Point.of(Fraction(4, 3), Fraction(1)), Point(1, 6)]
  expect signed_area(ring) == Fraction(5, 6)
  expect signed_area(ring.reversed()) == Fraction(-5, 6)
}

// Pins are found by `==`, and the limit counts bits, so both rely on the library's unproved gcd.
test "a long common factor is taken out too" (x: Int, y: Int, factor: u32, power: u8) {
  common = Integer.from_int(Int(factor) + 1).pow(Int(power))
  (long_x, long_y) = (Integer.from_int(x).pow(9), Integer.from_int(y).pow(9))

  // This has no factor in common with long_x.
  scale = long_x.abs().add_int(1)
  point = from_scaled(long_x.mul(common), long_y.mul(common), scale.mul(common))
  expect (point.scaled_x, point.scaled_y, point.scale) == (long_x, long_y, scale)
  fraction = Fraction.of(long_x.mul(common), scale.mul(common))
  expect (fraction.numerator, fraction.denominator) == (long_x, scale)
}
