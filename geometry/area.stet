// What the package's claims mean by area. None of this is compiled.

import ./point { Point }
import ./ratio { Ratio }

// An edge's term in the shoelace formula, x1 * y2 - x2 * y1. A ring's terms add up to twice its
// signed area.
pub spec fn shoelace_term(from: Point, to: Point) -> Ratio {
  claim result.bottom > 0

  Ratio { top: scaled_term(from, to), bottom: from.scale.value() * to.scale.value() }
}

pub spec fn scaled_term(from: Point, to: Point) -> Int {
  from.scaled_x.value() * to.scaled_y.value() - to.scaled_x.value() * from.scaled_y.value()
}

// Twice a triangle's signed area, times its three points' scales.
pub spec fn scaled_triangle(a: Point, b: Point, c: Point) -> Int {
  scaled_term(a, b) * c.scale.value()
    + scaled_term(b, c) * a.scale.value()
    + scaled_term(c, a) * b.scale.value()
}

// Whether the triangles abc and acd add up to the triangle aed, so that the path a-e-d can stand in
// for a-b-c-d.
pub spec fn keeps_area(a: Point, b: Point, c: Point, d: Point, e: Point) -> Bool {
  before = scaled_triangle(a, b, c) * d.scale.value() + scaled_triangle(a, c, d) * b.scale.value()
  before * e.scale.value() == scaled_triangle(a, e, d) * b.scale.value() * c.scale.value()
}
