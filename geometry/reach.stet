// How far a move's new point may be from the vertices that it replaces.

import ./plane { place, rise, run }
import ./point { Point }
import ./ratio { Ratio }

// Whether e is farther from b, and also from c, than twice the longest edge of a-b-c-d.
pub spec fn is_too_far(a: Point, b: Point, c: Point, d: Point, e: Point) -> Bool {
  opaque

  every end in [b, c] {
    every edge in [squared_distance(a, b), squared_distance(b, c), squared_distance(c, d)] {
      edge.times(Ratio { top: 4, bottom: 1 }).is_below(squared_distance(end, e))
    }
  }
}

spec fn squared_distance(from: Point, to: Point) -> Ratio {
  (p, q) = (place(from), place(to))
  scale = p.scale * q.scale
  Ratio { top: run(p, q) * run(p, q) + rise(p, q) * rise(p, q), bottom: scale * scale }
}
