// What the package's claims mean by a corner, and by running along the same line. None of this is
// compiled.

part proofs/line

import ./area { after, before, collapse_keeps_area, doubled_area, keeps_area }
import ./moves { clear_means_safe, is_clear, moved, path_at, safe_moves_leave_a_polygon }
import ./plane { meet, meeting_has_no_direction, place, triangle }
import ./point { Point }
import ./polygon { Position }
import ./ratio { equality_chains }
import ./segments {
  runs_straight, straight_sides_are_covered, straight_sides_meet_alike, straight_sides_turn_alike,
  turns_show_between,
}
import ./shape { are_rings, edges_clash, has_vertex, is_polygon }

// Whether a vertex lies on the segment from the one before it to the one after it.
pub spec fn is_straight(ring: [Point], at: Int) -> Bool {
  require 0 <= at < ring.size

  meet(ring[before(at, ring.size)], ring[after(at, ring.size)], ring[at], ring[at])
}

pub spec fn has_corner(ring: [Point], vertex: Point) -> Bool {
  opaque

  any at in 0..ring.size { ring[at] == vertex and not is_straight(ring, at) }
}

pub spec fn is_corner(rings: [List<Point>], vertex: Point) -> Bool {
  any ring in rings { has_corner(ring, vertex) }
}

// Whether a spot is on any of a ring's edges.
pub spec fn passes_through(ring: [Point], spot: Point) -> Bool {
  opaque

  any at in 0..ring.size { meet(ring[at], ring[after(at, ring.size)], spot, spot) }
}

// Whether two rings pass through the same spots, have the same corners, and enclose the same area
// in the same direction.
pub spec fn is_same_line(ring: [Point], other: [Point]) -> Bool {
  (every spot: Point { passes_through(ring, spot) == passes_through(other, spot) })
    and (every vertex: Point { has_corner(ring, vertex) == has_corner(other, vertex) })
    and doubled_area(ring).equals(doubled_area(other))
}

// A polygon's edges never double back, so a vertex that's in line with its neighbors is between
// them.
pub proof fn straight_means_no_turn(rings: [List<Point>], at: Position) {
  spec path = path_at(rings[at.ring], at.vertex)

  require are_rings(rings), is_polygon(rings), has_vertex(rings, at)

  claim is_straight(rings[at.ring], at.vertex)
    == (triangle(place(path.a), place(path.b), place(path.c)) == 0)
  claim is_straight(rings[at.ring], at.vertex) == runs_straight(path.a, path.b, path.c)

  prove not edges_clash(
    rings,
    Position { ..at, vertex: before(at.vertex, rings[at.ring].size) },
    at,
  )
  turns_show_between(path.a, path.b, path.c)
}

pub proof fn dropping_keeps_the_line(rings: [List<Point>], at: Position) {
  spec ring = rings[at.ring]
  spec later = rings.with_item_at(at.ring, ring.without(at.vertex))

  require are_rings(rings), is_polygon(rings), has_vertex(rings, at), is_straight(ring, at.vertex)

  claim are_rings(later) and is_polygon(later)
  claim is_same_line(ring.without(at.vertex), ring)

  dropping_leaves_a_polygon(rings, at)
  straight_means_no_turn(rings, at)
  dropping_keeps_area(ring, at.vertex)
  prove every spot: Point {
    passes_through(ring.without(at.vertex), spot) == passes_through(ring, spot)
  } by {
    dropping_keeps_spots(ring, at.vertex, spot)
  }

  prove every vertex in 0..ring.size - 1 {
    is_straight(ring.without(at.vertex), vertex) == is_straight(ring, source(at.vertex, vertex))
  } by {
    dropping_keeps_turns(rings, at, vertex)
  }

  prove every vertex: Point {
    has_corner(ring.without(at.vertex), vertex) == has_corner(ring, vertex)
  } by {
    dropping_keeps_corners(ring, at.vertex, vertex)
  }
}
