// What the package's claims mean by the ground that a move displaces. None of this is compiled.

part proofs/ground

import ./area { keeps_area }
import ./plane { Place, Weights, blend, place, sign, size, triangle }
import ./point { Point }
import ./ratio { Ratio, equality_chains }
import ./segments { signed_weights_join }

// Whether `ground` is the area between the paths a-b-c-d and a-e-d, counting both sides as
// positive. Where the paths run along one line they enclose nothing, so that corner is left out.
pub spec fn displaces(a: Point, b: Point, c: Point, d: Point, e: Point, ground: Ratio) -> Bool {
  opaque

  (p, q, r, s, new) = (place(a), place(b), place(c), place(d), place(e))
  (e == b and triangle(q, r, s) == 0 and ground.top == 0)
    or (triangle(p, q, new) == 0 and surrounds(new, q, r, s, ground))
    or (triangle(s, r, new) == 0 and surrounds(new, r, q, p, ground))
    or (triangle(p, new, s) == 0 and surrounds(p, q, r, s, ground))
}

// Whether the closed path p-q-r-s crosses itself, and so makes two triangles of this total area.
spec fn surrounds(p: Place, q: Place, r: Place, s: Place, ground: Ratio) -> Bool {
  is_bow_tie(p, q, r, s, ground) or is_bow_tie(s, p, q, r, ground)
}

spec fn is_bow_tie(p: Place, q: Place, r: Place, s: Place, ground: Ratio) -> Bool {
  any weights: Weights {
    knot = blend(q, weights.a, r, weights.b)
    weights.join(q, r, s, p) and ground.equals(area_of(p, q, knot).plus(area_of(knot, r, s)))
  }
}

spec fn area_of(a: Place, b: Place, c: Place) -> Ratio {
  Ratio { top: size(triangle(a, b, c)), bottom: 2 * a.scale * b.scale * c.scale }
}
