import big { Integer }
import ./fraction { Fraction }

test "boxes that share only a corner overlap, even where floats can't hold it" {
  ten_to_400 = Fraction.of(Integer.from_int(10).pow(400), Integer.from_int(1))
  tiny = Fraction(1).div(ten_to_400) else panic("it isn't zero")
  at = each(Fraction(1, 3), ten_to_400, ten_to_400.neg(), tiny)
  (below, above) = (at.sub(Fraction(1)), at.add(Fraction(1)))
  lower = Bounds.of([Point.of(below, below), Point.of(at, at)])
  upper = Bounds.of([Point.of(at, at), Point.of(above, above)])
  expect lower.overlaps(upper) and upper.overlaps(lower) and not lower.overlaps(nowhere)
}
