test "a point gives back the coordinates that it was made from" (a: Int, b: Int, c: u8, d: u8) {
  (x, y) = (Fraction(a, Int(c) + 1), Fraction(b, Int(d) + 1))
  expect Point.of(x, y).x() == x and Point.of(x, y).y() == y
}

test "two points in one place are equal, however they were scaled" {
  scaled = from_scaled(Integer.from_int(-6), Integer.from_int(8), Integer.from_int(-12))
  expect scaled == Point.of(Fraction(1, 2), Fraction(-2, 3))
  expect "{scaled}" == "(1/2, -2/3)"
}

test "the limit applies to each coordinate in its own lowest terms" {
  point = Point.of(Fraction(1, 255), Fraction(-253, 254))
  expect point.fits(8) and not point.fits(7)
  expect not Point(0, 256).fits(8) and not Point(-256, 0).fits(8)
}

test "an area is exact, and its sign is the ring's direction" {
  ring = [Point(1, 1), Point.of(Fraction(4, 3), Fraction(1)), Point(1, 6)]
  expect signed_area(ring) == Fraction(5, 6)
  expect signed_area(ring.reversed()) == Fraction(-5, 6)
}
