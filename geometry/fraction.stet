// Exact fractions of any size.

import big { Integer, Nat }
import ./ratio { Ratio }

// A fraction is always in lowest terms, so `==` compares values.
pub type Fraction { pub readonly numerator: Integer, pub readonly denominator: Integer }
  claim @denominator.value() > 0

Fraction is Equal

pub Fraction is Shown {
  fn text(self) -> Text {
    if @denominator.to_int() == 1 { "{@numerator}" } else { "{@numerator}/{@denominator}" }
  }
}

pub spec fn Fraction.value(self) -> Ratio {
  Ratio { top: @numerator.value(), bottom: @denominator.value() }
}

pub fn Fraction.new(numerator: Int, denominator: Int = 1) -> Fraction {
  require denominator != 0
  claim result.value().equals(Ratio { top: numerator, bottom: denominator })

  Fraction.of(Integer.from_int(numerator), Integer.from_int(denominator))
}

pub fn Fraction.of(numerator: Integer, denominator: Integer) -> Fraction {
  require not denominator.is_zero()
  claim result.value().equals(Ratio { top: numerator.value(), bottom: denominator.value() })

  common = numerator.magnitude.gcd(denominator.magnitude)
  divisor = Integer.from_sign_and_magnitude(denominator.negative, common)
  Fraction {
    numerator: divide_exactly(numerator, divisor),
    denominator: divide_exactly(denominator, divisor),
  }
}

// Reads a whole number, a decimal or a fraction, such as "7", "-1.25" or "22/7". The time grows
// faster than the text's length, so limit the length of text from outside.
pub fn Fraction.parse(text: Str) -> Fraction? {
  if text.cut('/') is (top, some(bottom)) {
    denominator = (try Nat.parse_decimal(bottom, bottom.size)).to_integer()
    if denominator.is_zero() { return none }
    return Fraction.of(try Integer.parse_decimal(top, top.size), denominator)
  }

  (whole, after_point) = text.cut('.')
  places = after_point else ""
  if not places.bytes.all(byte => byte.is_digit()) { return none }
  digits = try Integer.parse_decimal("{whole}{places}", text.size)
  Fraction.of(digits, Integer.from_int(10).pow(places.size))
}

// Finding the common factor of two long numbers is slow, and it's quick if either is short. So the
// arithmetic looks for one only where fractions in lowest terms can have it, before multiplying
// (Knuth, "The Art of Computer Programming", 4.5.1).
pub fn Fraction.add(self, other: Fraction) -> Fraction {
  claim result.value().equals(@value().plus(other.value()))

  common = @denominator.magnitude.gcd(other.denominator.magnitude).to_integer()
  (own, others) = (divide_exactly(@denominator, common), divide_exactly(other.denominator, common))
  part = Fraction.of(@numerator.mul(others).add(other.numerator.mul(own)), common)
  Fraction { numerator: part.numerator, denominator: part.denominator.mul(own).mul(others) }
}

pub fn Fraction.sub(self, other: Fraction) -> Fraction {
  claim result.value().equals(@value().minus(other.value()))

  @add(other.neg())
}

pub fn Fraction.mul(self, other: Fraction) -> Fraction {
  claim result.value().equals(@value().times(other.value()))

  first = Fraction.of(@numerator, other.denominator)
  second = Fraction.of(other.numerator, @denominator)
  Fraction {
    numerator: first.numerator.mul(second.numerator),
    denominator: first.denominator.mul(second.denominator),
  }
}

// Returns none if `other` is zero.
pub fn Fraction.div(self, other: Fraction) -> Fraction? {
  claim (result is none) == (other.value().top == 0)
  claim if result is some(quotient) { quotient.value().times(other.value()).equals(@value()) }

  if other.numerator.is_zero() { return none }
  numerator = other.denominator.mul_int(other.numerator.sign())
  @mul(Fraction { numerator, denominator: other.numerator.abs() })
}

pub fn Fraction.neg(self) -> Fraction {
  claim result.value() == @value().negated()

  Fraction { numerator: @numerator.neg(), denominator: @denominator }
}

pub fn Fraction.abs(self) -> Fraction {
  claim result.value() == @value().abs()

  Fraction { numerator: @numerator.abs(), denominator: @denominator }
}

// Returns -1, 0 or 1, as this fraction is less than, equal to or greater than `other`.
pub fn Fraction.compare(self, other: Fraction) -> Int {
  claim -1 <= result <= 1
  claim (result == 0) == @value().equals(other.value())
  claim (result < 0) == @value().is_below(other.value())

  @numerator.mul(other.denominator).compare(other.numerator.mul(@denominator))
}

// The fraction's size, which is the number of bits in the longer of its two parts.
pub fn Fraction.bits(self) -> Int {
  claim result == max(big.bit_size(@numerator.value().abs()), big.bit_size(@denominator.value()))

  max(@numerator.magnitude.bit_length(), @denominator.magnitude.bit_length())
}

// Returns the nearest float, or none if that would be infinite.
pub fn Fraction.to_float(self) -> F64? { @numerator.divide_to_float(@denominator) }

// The library's gcd isn't proved, so this checks that what it returned really is a divisor.
pub fn divide_exactly(number: Integer, divisor: Integer) -> Integer {
  claim result.value() * divisor.value() == number.value() and divisor.value() != 0

  division = number.div_rem_truncated(divisor) else panic("a common divisor is never zero")
  if not division.remainder.is_zero() { panic("a common divisor leaves no remainder") }
  division.quotient
}
