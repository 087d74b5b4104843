// What the package's claims mean by making a move, and by a move that's safe. None of this is
// compiled. A move is named by the position of its b.

part proofs/moves

import ./area { after, before }
import ./plane {
  crossing, doubles_back, ends_lead_on, meet, meeting_has_no_direction, place, shared_ends_meet,
  triangle,
}
import ./point { Point }
import ./polygon { Position, clashing_is_mutual, ring_stays_on_one_side }
import ./segments { runs_straight, straight_sides_cross_alike, straight_sides_meet_alike }
import ./shape {
  are_rings, crossings, edges_are_apart, edges_clash, has_vertex, is_in_place, is_polygon, windings,
}

// Four consecutive vertices.
pub spec data Path { a: Point, b: Point, c: Point, d: Point }

pub spec fn path_at(ring: [Point], b: Int) -> Path {
  require 0 <= b < ring.size

  c = after(b, ring.size)
  Path { a: ring[before(b, ring.size)], b: ring[b], c: ring[c], d: ring[after(c, ring.size)] }
}

// Whether there's a vertex here, in a ring that has one to spare.
pub spec fn can_move(rings: [List<Point>], at: Position) -> Bool {
  has_vertex(rings, at) and rings[at.ring].size > 3
}

// The rings once e has taken the place of b, and c has gone.
pub spec fn moved(rings: [List<Point>], at: Position, e: Point) -> [List<Point>] {
  require has_vertex(rings, at)

  rings.with_item_at(at.ring, collapsed(rings[at.ring], at.vertex, e))
}

pub spec fn collapsed(ring: [Point], b: Int, e: Point) -> [Point] {
  require 0 <= b < ring.size

  ring.with_item_at(b, e).without(after(b, ring.size))
}

// Whether no edges would cross or touch after a move, and no vertex of another ring would have
// gone into its ring or out of it.
pub spec fn is_safe(rings: [List<Point>], at: Position, e: Point) -> Bool {
  opaque

  can_move(rings, at) and edges_are_apart(moved(rings, at, e)) and every other in 0..rings.size {
    other == at.ring or every vertex in rings[other] {
      windings(collapsed(rings[at.ring], at.vertex, e), vertex) == windings(rings[at.ring], vertex)
    }
  }
}

pub proof fn safe_moves_leave_a_polygon(rings: [List<Point>], at: Position, e: Point) {
  require are_rings(rings), is_polygon(rings), is_safe(rings, at, e)
  claim can_move(rings, at) and is_polygon(moved(rings, at, e))

  spec later = moved(rings, at, e)
  prove every hole in 1..rings.size {
    every vertex in 0..later[hole].size { is_in_place(later, hole, later[hole][vertex]) }
  } by {
    hole_stays_in_place(rings, at, e, hole, vertex)
  }
}

// The rest is how a move is judged, an edge at a time. It goes by where the vertices are, so it
// also suits the rings of a map, which share some.

// Whether a move just drops a vertex from a straight side, or else no edge is in its way.
pub spec fn is_clear(rings: [List<Point>], at: Position, e: Point) -> Bool {
  opaque

  can_move(rings, at)
    and (path_at(rings[at.ring], at.vertex).only_drops(e)
      or every edge: Position { not is_in_the_way(rings, at, e, edge) })
}

// In one polygon, that's the same as being safe.
pub proof fn clear_means_safe(rings: [List<Point>], at: Position, e: Point) {
  require are_rings(rings), can_move(rings, at), edges_are_apart(rings)
  claim is_clear(rings, at, e) == is_safe(rings, at, e)

  if path_at(rings[at.ring], at.vertex).only_drops(e) {
    dropping_is_safe(rings, at)
  } else if is_clear(rings, at, e) {
    clear_moves_are_safe(rings, at, e)
  } else {
    prove every edge: Position {
      if is_in_the_way(rings, at, e, edge) { not is_safe(rings, at, e) }
    } by {
      obstacles_are_unsafe(rings, at, e, edge)
    }
  }
}

pub spec fn Path.only_drops(self, e: Point) -> Bool {
  e == @b and triangle(place(@b), place(@c), place(@d)) == 0
}

// An edge that a move leaves alone, and whether it's in the move's ring.
pub spec data Edge { from: Point, to: Point, is_own: Bool }

// Whether it meets the new edge between `end` and `e`, except by sharing the vertex `end`.
pub spec fn Edge.clashes_with(self, end: Point, e: Point) -> Bool {
  if @to == end { return doubles_back(@from, end, e) }
  if @from == end { return doubles_back(e, end, @to) }
  meet(end, e, @from, @to)
}

// How much a move changes its ring's windings around a spot.
pub spec fn Path.sweep(self, e: Point, spot: Point) -> Int {
  crossing(@a, e, spot)
    + crossing(e, @d, spot)
    - (crossing(@a, @b, spot) + crossing(@b, @c, spot) + crossing(@c, @d, spot))
}

pub spec fn Edge.obstructs(self, path: Path, e: Point) -> Bool {
  opaque

  @clashes_with(path.a, e)
    or @clashes_with(path.d, e)
    or (not @is_own and @from != path.a and @from != path.d and path.sweep(e, @from) != 0)
}

// The edge from `from` to `to`, unless a move of this path would replace it.
pub spec fn Path.beside(self, from: Point, to: Point, is_own: Bool) -> Edge? {
  if from == @b or from == @c or to == @b or to == @c { return none }
  Edge { from, to, is_own }
}

// The edge that starts at `edge`, unless the move at `at` would replace it.
pub spec fn edge_beside(rings: [List<Point>], at: Position, edge: Position) -> Edge? {
  if not has_vertex(rings, at) or not has_vertex(rings, edge) { return none }
  (path, ring) = (path_at(rings[at.ring], at.vertex), rings[edge.ring])
  path.beside(ring[edge.vertex], ring[after(edge.vertex, ring.size)], edge.ring == at.ring)
}

pub spec fn is_in_the_way(rings: [List<Point>], at: Position, e: Point, edge: Position) -> Bool {
  has_vertex(rings, at)
    and edge_beside(rings, at, edge) is some(beside)
    and beside.obstructs(path_at(rings[at.ring], at.vertex), e)
}

proof fn obstacles_are_unsafe(rings: [List<Point>], at: Position, e: Point, edge: Position) {
  require are_rings(rings), can_move(rings, at), edges_are_apart(rings)
  require is_in_the_way(rings, at, e, edge)
  claim not is_safe(rings, at, e)

  what_is_in_the_way(rings, at, e, edge)
}

proof fn clear_moves_are_safe(rings: [List<Point>], at: Position, e: Point) {
  require are_rings(rings), can_move(rings, at), edges_are_apart(rings)
  require every edge: Position { not is_in_the_way(rings, at, e, edge) }
  claim is_safe(rings, at, e)

  prove every first: Position {
    every second: Position { not edges_clash(moved(rings, at, e), first, second) }
  } by {
    edges_stay_apart(rings, at, e, first, second)
  }

  prove every other in 0..rings.size {
    every vertex in 0..rings[other].size {
      other == at.ring
        or windings(collapsed(rings[at.ring], at.vertex, e), rings[other][vertex])
          == windings(rings[at.ring], rings[other][vertex])
    }
  } by {
    places_show_positions(rings, at, Position { ring: other, vertex })
    what_is_in_the_way(rings, at, e, Position { ring: other, vertex })
  }
}

// A vertex on a straight side can always be dropped.
proof fn dropping_is_safe(rings: [List<Point>], at: Position) {
  spec path = path_at(rings[at.ring], at.vertex)

  require are_rings(rings), can_move(rings, at), edges_are_apart(rings)
  require triangle(place(path.b), place(path.c), place(path.d)) == 0

  claim is_safe(rings, at, path.b)

  prove every edge: Position { not is_in_the_way(rings, at, path.b, edge) } by {
    nothing_is_in_the_way_of_dropping(rings, at, edge)
  }

  clear_moves_are_safe(rings, at, path.b)
}
