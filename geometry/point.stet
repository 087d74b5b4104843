// Points with exact coordinates, and the area of a ring of them.

import big { Integer }
import ./area { doubled_area, scaled_term, scaled_triangle, shoelace_term, shoelace_terms }
import ./around { following }
import ./plane { place, rise, run, sign }
import ./ratio { Ratio, equality_chains, sums_of_equals, total }
import ./fraction { Fraction, divide_exactly }

// The point (scaled_x / scale, scaled_y / scale). With one denominator for both coordinates,
// geometry takes only whole numbers. The three have no common factor, so `==` compares places.
pub type Point {
  internal readonly scaled_x: Integer,
  internal readonly scaled_y: Integer,
  internal readonly scale: Integer,
}
  claim @scale.value() > 0

Point is Equal

pub Point is Shown {
  fn text(self) -> Text { "({@x()}, {@y()})" }
}

pub fn Point.new(x: Int, y: Int) -> Point {
  claim result.scaled_x.value() == x * result.scale.value()
  claim result.scaled_y.value() == y * result.scale.value()

  Point.of(Fraction(x), Fraction(y))
}

pub fn Point.of(x: Fraction, y: Fraction) -> Point {
  claim x.value().equals(Ratio { top: result.scaled_x.value(), bottom: result.scale.value() })
  claim y.value().equals(Ratio { top: result.scaled_y.value(), bottom: result.scale.value() })

  scale = x.denominator.mul(y.denominator)
  from_scaled(x.numerator.mul(y.denominator), y.numerator.mul(x.denominator), scale)
}

internal fn from_scaled(x: Integer, y: Integer, scale: Integer) -> Point {
  require not scale.is_zero()
  claim result.scaled_x.value() * scale.value() == x.value() * result.scale.value()
  claim result.scaled_y.value() * scale.value() == y.value() * result.scale.value()

  common = scale.magnitude.gcd(x.magnitude).gcd(y.magnitude)
  divisor = Integer.from_sign_and_magnitude(scale.negative, common)
  Point {
    scaled_x: divide_exactly(x, divisor),
    scaled_y: divide_exactly(y, divisor),
    scale: divide_exactly(scale, divisor),
  }
}

pub fn Point.x(self) -> Fraction {
  claim result.value().equals(Ratio { top: @scaled_x.value(), bottom: @scale.value() })

  Fraction.of(@scaled_x, @scale)
}

pub fn Point.y(self) -> Fraction {
  claim result.value().equals(Ratio { top: @scaled_y.value(), bottom: @scale.value() })

  Fraction.of(@scaled_y, @scale)
}

// Whether neither coordinate has a numerator or a denominator of more than `max_bits` bits.
pub fn Point.fits(self, max_bits: Int) -> Bool {
  claim result
    == every part in [@x().numerator, @x().denominator, @y().numerator, @y().denominator] {
      big.bit_size(part.value().abs()) <= max_bits
    }

  @x().bits() <= max_bits and @y().bits() <= max_bits
}

// These two return -1, 0 or 1, as a's coordinate is less than, equal to or greater than b's.
internal fn compare_x(a: Point, b: Point) -> Int {
  claim result == -sign(run(place(a), place(b)))

  a.scaled_x.mul(b.scale).compare(b.scaled_x.mul(a.scale))
}

internal fn compare_y(a: Point, b: Point) -> Int {
  claim result == -sign(rise(place(a), place(b)))

  a.scaled_y.mul(b.scale).compare(b.scaled_y.mul(a.scale))
}

// Twice the signed area of the triangle, times the three points' scales.
internal fn determinant(a: Point, b: Point, c: Point) -> Integer {
  claim result.value() == scaled_triangle(a, b, c)

  x_part = a.scaled_x.mul(b.scaled_y.mul(c.scale).sub(c.scaled_y.mul(b.scale)))
  y_part = a.scaled_y.mul(c.scaled_x.mul(b.scale).sub(b.scaled_x.mul(c.scale)))
  x_part.add(y_part).add(a.scale.mul(cross(b, c)))
}

fn cross(a: Point, b: Point) -> Integer {
  claim result.value() == scaled_term(a, b)

  a.scaled_x.mul(b.scaled_y).sub(b.scaled_x.mul(a.scaled_y))
}

// The area inside a ring, which is positive if the ring runs counterclockwise with y pointing up.
pub fn signed_area(ring: [Point]) -> Fraction {
  claim Ratio { top: 2 * result.value().top, bottom: result.value().bottom }.equals(
    doubled_area(ring)
  )

  var doubled = Fraction(0)
  for at, from in ring {
    invariant doubled.value().equals(total(shoelace_terms(ring)[..at]))

    to = ring[following(at, ring.size)]
    term = Fraction.of(cross(from, to), from.scale.mul(to.scale))
    spec (so_far, exact) = (doubled.value(), shoelace_terms(ring))
    doubled = doubled.add(term)
    proof sums_of_equals(so_far, term.value(), total(exact[..at]), exact[at])
    proof equality_chains(doubled.value(), so_far.plus(term.value()), total(exact[..at + 1]))
  }

  area = Fraction.of(doubled.numerator, doubled.denominator.mul_int(2))
  proof equality_chains(
    Ratio { top: 2 * area.value().top, bottom: area.value().bottom },
    doubled.value(),
    doubled_area(ring),
  )
  area
}
