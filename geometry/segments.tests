import ./fraction { Fraction }

const grid: List<(Int, Int)> = List.filled_by(16, at => (at % 4, at / 4))

fn third(at: (Int, Int)) -> Point { Point.of(Fraction(at.0, 3), Fraction(at.1, 3)) }

// Solves a + s(b - a) = c + t(d - c), with no tests of sides.
fn share_a_point(a: (Int, Int), b: (Int, Int), c: (Int, Int), d: (Int, Int)) -> Bool {
  bottom = (b.0 - a.0) * (d.1 - c.1) - (b.1 - a.1) * (d.0 - c.0)
  s = (c.0 - a.0) * (d.1 - c.1) - (c.1 - a.1) * (d.0 - c.0)
  t = (c.0 - a.0) * (b.1 - a.1) - (c.1 - a.1) * (b.0 - a.0)
  if bottom == 0 {
    return t == 0 and max(min(a, b), min(c, d)) <= min(max(a, b), max(c, d))
  }

  0 <= s * bottom <= bottom * bottom and 0 <= t * bottom <= bottom * bottom
}

test "segments touch when they share a point, for every pair on a small grid" {
  points = grid.map(third)
  for a in 0..16 {
    for b in 0..a {
      for c in 0..16 {
        for d in 0..16 {
          if c == d { continue }
          expected = share_a_point(grid[a], grid[b], grid[c], grid[d])
          expect touches(points[a], points[b], points[c], points[d]) == expected
        }
      }
    }
  }
}

test "a path folds back only if it reverses along its own line" {
  expect folds_back(Point(0, 0), Point(0, 4), Point(0, 1))
  expect folds_back(Point(2, 2), Point(4, 4), Point(0, 0))
  expect not folds_back(Point(0, 0), Point(0, 4), Point(0, 5))
  expect not folds_back(Point(0, 0), Point(0, 4), Point(1, 0))
}

test "a diamond winds around the spots inside it, even those level with a corner" {
  ring = [Point(0, -3), Point(3, 0), Point(0, 3), Point(-3, 0)]
  (x, y) = (each(-4..=4), each(-4..=4))
  if x.abs() + y.abs() == 3 { return }
  var total = 0
  for at, from in ring { total += winding(from, ring[(at + 1) % 4], Point(x, y)) }
  expect total == Int(x.abs() + y.abs() < 3)
}

test "a segment of no length touches only what passes through it, and folds back on its neighbor" {
  (from, to) = (Point(0, 0), Point(4, 4))
  expect touches(Point(1, 1), Point(1, 1), from, to)
  expect not touches(Point(1, 2), Point(1, 2), from, to)
  expect folds_back(from, from, to) and folds_back(from, to, to)
}
