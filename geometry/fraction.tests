test "a fraction is kept in lowest terms, with its sign on top" {
  expect Fraction(6, -4) == Fraction(-3, 2)
  expect "{Fraction(6, -4)} {Fraction(0, -9)} {Fraction(-8, -2)}" == "-3/2 0 4"
}

test "whole numbers, decimals and fractions are read exactly" {
  expect Fraction.parse("7") == Fraction(7)
  expect Fraction.parse("-1.25") == Fraction(-5, 4)
  expect Fraction.parse("-0.1") == Fraction(-1, 10)
  expect Fraction.parse("+.5") == Fraction(1, 2)
  expect Fraction.parse("-44/14") == Fraction(-22, 7)
}

test "anything else isn't read" {
  text = each("", ".", "-", ".-5", "1/0", "1/-2", "1/", "1/2/3", "1.5/2", "1.2.3", "1e3", " 1")
  expect Fraction.parse(text) is none
}

test "a fraction reads back from its text, however long" (top: Int, bottom: Int) {
  if bottom == 0 { return }
  power = each(1, 301)
  fraction = Fraction.of(Integer.from_int(top).pow(power), Integer.from_int(bottom))
  expect Fraction.parse("{fraction}") == fraction
}

test "arithmetic agrees with the schoolbook's" (a: i16, b: u8, c: i16, d: u8) {
  p: Int = a
  q = Int(b) + 1
  r: Int = c
  s = Int(d) + 1
  (left, right) = (Fraction(p, q), Fraction(r, s))
  expect left.add(right) == Fraction(p * s + r * q, q * s)
  expect left.sub(right) == Fraction(p * s - r * q, q * s)
  expect left.mul(right) == Fraction(p * r, q * s)
  expect left.div(right) == if r == 0 { none } else { some(Fraction(p * s, q * r)) }
  expect left.abs() == Fraction(p.abs(), q)
  expect left.compare(right) == (p * s - r * q).sign()
  expect left.to_float() == F64(p) / F64(q)
}

test "a fraction's size is that of its longer part" {
  expect Fraction(0).bits() == 1
  expect Fraction(-255, 2).bits() == 8
  expect Fraction(3, 256).bits() == 9
  expect Fraction(256, 512).bits() == 2
}

// Products of a few primes, so that any two parts are likely to have a long factor in common.
fn smooth(powers: [u8; 3]) -> Integer {
  var product = Integer.from_int(1)
  for at, prime in [2, 3, 1_000_003] {
    product = product.mul(Integer.from_int(prime).pow(powers[at] % 40))
  }

  product
}

test "long answers are in lowest terms too" (parts: [[u8; 3]; 4], sign: i8) {
  [p, q, size, s] = parts.map(smooth) else panic("there are four")
  r = size.mul_int(sign)
  (left, right) = (Fraction.of(p, q), Fraction.of(r, s))
  expect left.add(right) == Fraction.of(p.mul(s).add(r.mul(q)), q.mul(s))
  expect left.add(right).sub(right) == left and left.sub(left) == Fraction(0)
  expect left.mul(right) == Fraction.of(p.mul(r), q.mul(s))
  expect right.div(left) == Fraction.of(r.mul(q), s.mul(p))
  if sign != 0 { expect left.div(right) == Fraction.of(p.mul(s), q.mul(r)) }
}
