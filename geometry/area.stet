// What the package's claims mean by area. None of this is compiled.

part proofs/area

import ./point { Point }
import ./ratio { Ratio, equality_chains, sums_of_equals, total, totals_join }

// An edge's term in the shoelace formula, x1 * y2 - x2 * y1. A ring's terms add up to twice its
// signed area.
pub spec fn shoelace_term(from: Point, to: Point) -> Ratio {
  claim result.bottom > 0

  Ratio { top: scaled_term(from, to), bottom: from.scale.value() * to.scale.value() }
}

pub spec fn scaled_term(from: Point, to: Point) -> Int {
  from.scaled_x.value() * to.scaled_y.value() - to.scaled_x.value() * from.scaled_y.value()
}

// Twice a triangle's signed area, times its three points' scales.
pub spec fn scaled_triangle(a: Point, b: Point, c: Point) -> Int {
  scaled_term(a, b) * c.scale.value()
    + scaled_term(b, c) * a.scale.value()
    + scaled_term(c, a) * b.scale.value()
}

// Whether the triangles abc and acd add up to the triangle aed, so that the path a-e-d can stand in
// for a-b-c-d.
pub spec fn keeps_area(a: Point, b: Point, c: Point, d: Point, e: Point) -> Bool {
  before = scaled_triangle(a, b, c) * d.scale.value() + scaled_triangle(a, c, d) * b.scale.value()
  before * e.scale.value() == scaled_triangle(a, e, d) * b.scale.value() * c.scale.value()
}

// The positions on either side of `at`, in a ring of `size`.
pub spec fn before(at: Int, size: Int) -> Int {
  if at == 0 { size - 1 } else { at - 1 }
}

pub spec fn after(at: Int, size: Int) -> Int {
  if at == size - 1 { 0 } else { at + 1 }
}

pub spec fn shoelace_terms(ring: [Point]) -> [Ratio] {
  claim result.size == ring.size
  claim every at in 0..ring.size {
    result[at] == shoelace_term(ring[at], ring[after(at, ring.size)])
  }

  range_list(0, ring.size).map(at => shoelace_term(ring[at], ring[after(at, ring.size)]))
}

// Twice the ring's signed area.
pub spec fn doubled_area(ring: [Point]) -> Ratio {
  claim result.bottom > 0

  total(shoelace_terms(ring))
}

// The area that a ring encloses, whichever way it runs.
pub spec fn enclosed_area(ring: [Point]) -> Ratio {
  claim result.bottom > 0

  doubled_area(ring).halved().abs()
}

// The area of the first ring, less those of the others.
pub spec fn net_area(rings: [List<Point>]) -> Ratio {
  claim result.bottom > 0

  last = rings.last() else return Ratio { top: 0, bottom: 1 }
  if rings.size == 1 { return enclosed_area(last) }
  net_area(rings[..rings.size - 1]).minus(enclosed_area(last))
}
