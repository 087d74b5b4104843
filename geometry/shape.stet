// What the package's claims mean by a polygon. None of this is compiled.

import ./area { after }
import ./plane { crossing, doubles_back, meet }
import ./point { Point }
import ./polygon { Position }

// No edges cross or touch, and each hole is inside the outer ring and outside the other holes.
pub spec fn is_polygon(rings: [List<Point>]) -> Bool {
  rings.size >= 1
    and (every ring in rings { ring.size >= 3 })
    and edges_are_apart(rings)
    and every hole in 1..rings.size {
      every vertex in rings[hole] { is_in_place(rings, hole, vertex) }
    }
}

// Each ring has three vertices or more, and a Position can name every one.
pub spec fn are_rings(rings: [List<Point>]) -> Bool {
  rings.size <= Size.largest() and every ring in rings { 3 <= ring.size <= Size.largest() }
}

pub spec fn has_vertex(rings: [List<Point>], at: Position) -> Bool {
  at.ring < rings.size and at.vertex < rings[at.ring].size
}

pub spec fn edges_are_apart(rings: [List<Point>]) -> Bool {
  every first: Position {
    every second: Position { not edges_clash(rings, first, second) }
  }
}

// Whether these are two edges that have a point in common, other than a vertex that joins them.
pub spec fn edges_clash(rings: [List<Point>], first: Position, second: Position) -> Bool {
  if first == second or not has_vertex(rings, first) or not has_vertex(rings, second) {
    return false
  }

  first_end = after(first.vertex, rings[first.ring].size)
  second_end = after(second.vertex, rings[second.ring].size)
  (a, b) = (rings[first.ring][first.vertex], rings[first.ring][first_end])
  (c, d) = (rings[second.ring][second.vertex], rings[second.ring][second_end])
  if first.ring == second.ring and first_end == second.vertex { return doubles_back(a, b, d) }
  if first.ring == second.ring and second_end == first.vertex { return doubles_back(c, a, b) }
  meet(a, b, c, d)
}

// Whether a spot on a hole is inside the outer ring, and isn't inside any other hole.
pub spec fn is_in_place(rings: [List<Point>], hole: Int, spot: Point) -> Bool {
  every at, ring in rings { at == hole or (windings(ring, spot) != 0) == (at == 0) }
}

// How many times a ring goes around a spot that isn't on it.
pub spec fn windings(ring: [Point], spot: Point) -> Int { crossings(ring, ring.size, spot) }

// The part of that which is from the ring's first few edges.
pub spec fn crossings(ring: [Point], edges: Int, spot: Point) -> Int {
  if edges <= 0 or edges > ring.size { return 0 }
  crossings(ring, edges - 1, spot)
    + crossing(ring[edges - 1], ring[after(edges - 1, ring.size)], spot)
}
