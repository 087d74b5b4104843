// Checks that arithmetic and areas stay quick as their fractions get long.

import big { Integer }
import samearea { Fraction, Point, Polygon }
import ../bench/shapes/island
import ../bench/timer { time_to_reduce }
import ./helpers/timing { check_growth, check_within }

// Every vertex has denominators of its own, as where one shape was cut by another, so the exact
// area gets longer with each.
fn check_measuring() {
  var outer = List<Point>()
  for at, point in island.coast(4_000) {
    (right, up) = (Fraction(1, 100_000 + 2 * at), Fraction(1, 100_001 + 2 * at))
    outer.push(Point.of(point.x().add(right), point.y().add(up)))
  }

  polygon = Polygon(outer) catch flaw { panic("{flaw}") }
  check_within(4, "an area in unlike fractions", () => {
    reducing = time_to_reduce([[outer]], :vertices(4))
    start = Clock.monotonic()
    if polygon.area().bits() < outer.size { panic("the area should be a long fraction") }
    (reducing, Clock.monotonic() - start)
  })
}

type Operation = add | sub | mul | div

fn Operation.apply(self, left: Fraction, right: Fraction) -> Fraction {
  match self {
    :add => left.add(right)
    :sub => left.sub(right)
    :mul => left.mul(right)
    :div => left.div(right) else panic("neither is zero")
  }
}

// Any running total or product is a long fraction that meets one short one after another.
fn check_arithmetic() {
  for operation in Operation.all {
    check_growth("{operation}, with a long fraction", 5_000, power => {
      long = Fraction.of(Integer.from_int(3).pow(power), Integer.from_int(7).pow(power))
      start = Clock.monotonic()
      for at in 1..=1_000 {
        short = Fraction(1_000 + at, 2_000 + at)
        _ = operation.apply(long, short)
        _ = operation.apply(short, long)
      }

      Clock.monotonic() - start
    })
  }
}

fn main() {
  check_arithmetic()
  check_measuring()
}
