// What the package's claims mean by touching and by inside. None of this is compiled. It's written
// with the points of segments, and not with the turns that the code tests.

import ./point { Point }

// The point (x / scale, y / scale).
pub spec data Place { x: Int, y: Int, scale: Int }

pub spec fn place(point: Point) -> Place {
  claim result.scale > 0

  Place { x: point.scaled_x.value(), y: point.scaled_y.value(), scale: point.scale.value() }
}

// A weighted average of two places. With weights that aren't negative, these are just the points
// of the segment between them, each written at every scale.
pub spec fn blend(a: Place, a_weight: Int, b: Place, b_weight: Int) -> Place {
  Place {
    x: a_weight * a.x + b_weight * b.x,
    y: a_weight * a.y + b_weight * b.y,
    scale: a_weight * a.scale + b_weight * b.scale,
  }
}

pub spec data Weights { a: Int, b: Int, c: Int, d: Int }

// Whether the weights pick out one point on both ab and cd.
pub spec fn Weights.join(self, a: Place, b: Place, c: Place, d: Place) -> Bool {
  min(min(@a, @b), min(@c, @d)) >= 0
    and @a + @b > 0
    and @c + @d > 0
    and blend(a, @a, b, @b) == blend(c, @c, d, @d)
}

// Whether the segments ab and cd have any point in common, even an end.
pub spec fn meet(a: Point, b: Point, c: Point, d: Point) -> Bool {
  opaque

  any weights: Weights { weights.join(place(a), place(b), place(c), place(d)) }
}

// Whether the edges ab and bc have more than b in common, or one of them has no length.
pub spec fn doubles_back(a: Point, b: Point, c: Point) -> Bool {
  meet(a, b, c, c) or meet(b, c, a, a)
}

pub spec fn sign(number: Int) -> Int { Int(number > 0) - Int(number < 0) }
pub spec fn size(number: Int) -> Int { max(number, -number) }

// Twice a triangle's signed area, times its three scales.
pub spec fn triangle(a: Place, b: Place, c: Place) -> Int {
  (a.x * b.y - b.x * a.y) * c.scale
    + (b.x * c.y - c.x * b.y) * a.scale
    + (c.x * a.y - a.x * c.y) * b.scale
}

// These have the sign of the distance from a to b, to the right or upward.
pub spec fn run(a: Place, b: Place) -> Int { b.x * a.scale - a.x * b.scale }
pub spec fn rise(a: Place, b: Place) -> Int { b.y * a.scale - a.y * b.scale }

// 1 if an edge goes up across the ray to the right of `spot`, -1 if it goes down, and otherwise 0.
// An end that's level with the ray counts as below it.
pub spec fn crossing(from: Point, to: Point, spot: Point) -> Int {
  opaque

  Int(passes_upward(place(from), place(to), place(spot)))
    - Int(passes_upward(place(to), place(from), place(spot)))
}

pub spec fn passes_upward(low: Place, high: Place, spot: Place) -> Bool {
  level_with_spot = blend(low, rise(spot, high), high, rise(low, spot))
  rise(low, spot) >= 0 and rise(spot, high) > 0 and run(spot, level_with_spot) > 0
}

pub proof fn meeting_is_mutual(a: Point, b: Point, c: Point, d: Point) {
  claim if meet(a, b, c, d) { meet(c, d, a, b) }

  unfold meet(a, b, c, d)
  unfold meet(c, d, a, b)
  prove every weights: Weights {
    if weights.join(place(a), place(b), place(c), place(d)) { meet(c, d, a, b) }
  } by {
    spec swapped = Weights { a: weights.c, b: weights.d, c: weights.a, d: weights.b }
    prove swapped.join(place(c), place(d), place(a), place(b))
  }
}

pub proof fn meeting_has_no_direction(a: Point, b: Point, c: Point, d: Point) {
  spec (p, q, r, s) = (place(a), place(b), place(c), place(d))
  claim if meet(a, b, c, d) { meet(b, a, c, d) }

  prove every weights: Weights {
    if weights.join(p, q, r, s) { meet(b, a, c, d) }
  } by {
    prove Weights { ..weights, a: weights.b, b: weights.a }.join(q, p, r, s)
  }
}

pub proof fn shared_ends_meet(a: Point, b: Point, c: Point) {
  claim meet(a, b, b, c) and meet(b, c, b, b)

  prove Weights { a: 0, b: 1, c: 1, d: 0 }.join(place(a), place(b), place(b), place(c))
  prove Weights { a: 1, b: 0, c: 1, d: 0 }.join(place(b), place(c), place(b), place(b))
}

// A segment that meets a point meets any segment that starts or ends there.
pub proof fn ends_lead_on(a: Point, b: Point, end: Point, other: Point) {
  spec (p, q, r, s) = (place(a), place(b), place(end), place(other))
  claim if meet(a, b, end, end) { meet(a, b, end, other) and meet(a, b, other, end) }

  prove every weights: Weights {
    if weights.join(p, q, r, r) { meet(a, b, end, other) and meet(a, b, other, end) }
  } by {
    prove Weights { ..weights, c: weights.c + weights.d, d: 0 }.join(p, q, r, s)
    prove Weights { ..weights, c: 0, d: weights.c + weights.d }.join(p, q, s, r)
  }
}
