// Shows that a move is safe just when no edge is in its way, and that it then leaves a polygon.

part of moves

// Where a vertex other than c is after a move.
spec fn kept(rings: [List<Point>], at: Position, vertex: Position) -> Position {
  require has_vertex(rings, at)

  is_later = vertex.ring == at.ring and vertex.vertex > after(at.vertex, rings[at.ring].size)
  if is_later { Position { ring: vertex.ring, vertex: vertex.vertex - 1 } } else { vertex }
}

spec fn is_kept(rings: [List<Point>], at: Position, vertex: Position) -> Bool {
  has_vertex(rings, at)
    and has_vertex(rings, vertex)
    and not (vertex.ring == at.ring and vertex.vertex == after(at.vertex, rings[at.ring].size))
}

spec fn position_of_a(rings: [List<Point>], at: Position) -> Position {
  require has_vertex(rings, at), are_rings(rings)

  Position { ring: at.ring, vertex: before(at.vertex, rings[at.ring].size) }
}

pub proof fn vertices_differ(rings: [List<Point>], first: Position, second: Position) {
  require are_rings(rings),
    edges_are_apart(rings),
    has_vertex(rings, first),
    has_vertex(rings, second)
  claim (rings[first.ring][first.vertex] == rings[second.ring][second.vertex]) == (first == second)

  spec (one, other) =
    (path_at(rings[first.ring], first.vertex), path_at(rings[second.ring], second.vertex))
  shared_ends_meet(one.c, one.b, other.c)
  meeting_has_no_direction(one.c, one.b, other.b, other.c)
}

// In one polygon, an edge has a vertex of the path only if it's next to it in the ring.
proof fn places_show_positions(rings: [List<Point>], at: Position, edge: Position) {
  spec (path, ring) = (path_at(rings[at.ring], at.vertex), rings[edge.ring])
  spec (is_own, end) = (edge.ring == at.ring, after(edge.vertex, ring.size))
  spec (a, c) = (before(at.vertex, ring.size), after(at.vertex, ring.size))

  require are_rings(rings), edges_are_apart(rings), can_move(rings, at), has_vertex(rings, edge)

  claim (edge_beside(rings, at, edge) is none)
    == (is_own and (edge.vertex == a or edge.vertex == at.vertex or edge.vertex == c))
  claim (ring[edge.vertex] == path.a) == (is_own and edge.vertex == a)
    and (ring[end] == path.a) == (is_own and end == a)
  claim (ring[edge.vertex] == path.d) == (is_own and edge.vertex == after(c, ring.size))
    and (ring[end] == path.d) == (is_own and end == after(c, ring.size))

  prove every vertex in 0..rings[at.ring].size {
    (rings[at.ring][vertex] == ring[edge.vertex]) == (is_own and vertex == edge.vertex)
      and (rings[at.ring][vertex] == ring[end]) == (is_own and vertex == end)
  } by {
    vertices_differ(rings, Position { ring: at.ring, vertex }, edge)
    vertices_differ(
      rings,
      Position { ring: at.ring, vertex },
      Position { ring: edge.ring, vertex: end },
    )
  }
}

proof fn what_is_in_the_way(rings: [List<Point>], at: Position, e: Point, edge: Position) {
  spec (later, now) = (moved(rings, at, e), kept(rings, at, edge))
  spec (ring, path) = (rings[at.ring], path_at(rings[at.ring], at.vertex))
  spec from = rings[edge.ring][edge.vertex]

  require are_rings(rings), can_move(rings, at), edges_are_apart(rings)
  require edge_beside(rings, at, edge) is not none

  claim is_in_the_way(rings, at, e, edge)
    == (edges_clash(later, kept(rings, at, position_of_a(rings, at)), now)
      or edges_clash(later, kept(rings, at, at), now)
      or (edge.ring != at.ring
        and windings(collapsed(ring, at.vertex, e), from) != windings(ring, from)))

  windings_after_move(ring, at.vertex, e, from)
  places_show_positions(rings, at, edge)
  if edge_beside(rings, at, edge) is some(beside) {
    meeting_has_no_direction(e, path.d, beside.from, beside.to)
  }
}

// If ae and ed ran over each other, one of them would reach the edge before a or the one after d.
proof fn new_edges_are_apart(rings: [List<Point>], at: Position, e: Point) {
  require are_rings(rings), can_move(rings, at), edges_are_apart(rings)
  require every edge: Position { not is_in_the_way(rings, at, e, edge) }
  claim not edges_clash(
    moved(rings, at, e),
    kept(rings, at, position_of_a(rings, at)),
    kept(rings, at, at),
  )

  spec (size, path) = (rings[at.ring].size, path_at(rings[at.ring], at.vertex))
  spec into_a = Position { ring: at.ring, vertex: before(before(at.vertex, size), size) }
  spec from_d = Position { ring: at.ring, vertex: after(after(at.vertex, size), size) }
  prove not is_in_the_way(rings, at, e, into_a) and not is_in_the_way(rings, at, e, from_d)
  places_show_positions(rings, at, into_a)
  places_show_positions(rings, at, from_d)
  if edge_beside(rings, at, into_a) is some(leading)
      and edge_beside(rings, at, from_d) is some(trailing) {
    ends_lead_on(path.a, e, path.d, trailing.to)
    ends_lead_on(e, path.d, path.a, leading.from)
    meeting_has_no_direction(e, path.d, leading.from, leading.to)
  }

  prove not doubles_back(path.a, e, path.d)
}

// Where a vertex was before a move.
spec fn source(rings: [List<Point>], at: Position, vertex: Position) -> Position {
  require has_vertex(rings, at), are_rings(rings)

  size = rings[at.ring].size
  is_later = vertex.ring == at.ring and after(at.vertex, size) <= vertex.vertex < size
  if is_later { Position { ring: vertex.ring, vertex: vertex.vertex + 1 } } else { vertex }
}

proof fn edges_stay_apart(
  rings: [List<Point>],
  at: Position,
  e: Point,
  first: Position,
  second: Position,
) {
  spec later = moved(rings, at, e)

  require are_rings(rings), can_move(rings, at), edges_are_apart(rings)
  require every edge: Position { not is_in_the_way(rings, at, e, edge) }

  claim not edges_clash(later, first, second)

  if has_vertex(later, first) and has_vertex(later, second) and first != second {
    spec (one, other) = (source(rings, at, first), source(rings, at, second))
    prove is_kept(rings, at, one) and kept(rings, at, one) == first
    clashing_is_mutual(later, first, second)
    places_show_positions(rings, at, one)
    places_show_positions(rings, at, other)
    if edge_beside(rings, at, one) is none and edge_beside(rings, at, other) is none {
      new_edges_are_apart(rings, at, e)
    } else if edge_beside(rings, at, one) is none {
      what_is_in_the_way(rings, at, e, other)
    } else if edge_beside(rings, at, other) is none {
      what_is_in_the_way(rings, at, e, one)
    }
  }
}

proof fn windings_after_move(ring: [Point], b: Int, e: Point, spot: Point) {
  require ring.size >= 4, 0 <= b < ring.size
  claim windings(collapsed(ring, b, e), spot)
    == windings(ring, spot) + path_at(ring, b).sweep(e, spot)

  spec (later, last) = (collapsed(ring, b, e), ring.size - 1)
  if b == 0 {
    same_crossings(later, 1, ring, 2, last - 2, spot)
  } else if b == last {
    same_crossings(later, 0, ring, 1, last - 2, spot)
  } else {
    same_crossings(later, 0, ring, 0, b - 1, spot)
    same_crossings(later, b + 1, ring, b + 2, last - b - 1, spot)
  }
}

// A run of edges that two rings share adds the same to each.
proof fn same_crossings(
  ring: [Point],
  from: Int,
  other: [Point],
  other_from: Int,
  count: Int,
  spot: Point,
) {
  require from >= 0,
    other_from >= 0,
    count >= 0,
    from + count <= ring.size,
    other_from + count <= other.size
  require every at in from..from + count {
    ring[at] == other[at - from + other_from]
      and ring[after(at, ring.size)] == other[after(at - from + other_from, other.size)]
  }

  claim crossings(ring, from + count, spot) - crossings(ring, from, spot)
    == crossings(other, other_from + count, spot) - crossings(other, other_from, spot)
  decreases count

  if count > 0 {
    same_crossings(ring, from, other, other_from, count - 1, spot)
  }
}

// The moved ring still has the vertex a, and all its vertices are on the same side as that.
proof fn hole_stays_in_place(
  rings: [List<Point>],
  at: Position,
  e: Point,
  hole: Size,
  vertex: Size,
) {
  spec later = moved(rings, at, e)

  require are_rings(rings), is_polygon(rings), can_move(rings, at), is_safe(rings, at, e)
  require 1 <= hole < rings.size, vertex < later[hole].size

  claim is_in_place(later, hole, later[hole][vertex])

  if hole == at.ring {
    spec a = position_of_a(rings, at)
    prove every other in 0..rings.size {
      other == hole
        or windings(rings[other], later[hole][vertex])
          == windings(rings[other], rings[hole][a.vertex])
    } by {
      ring_stays_on_one_side(later, hole, vertex, other)
      ring_stays_on_one_side(later, hole, kept(rings, at, a).vertex, other)
    }
  }
}

// Whatever bd would meet, bc or cd meets already.
proof fn nothing_is_in_the_way_of_dropping(rings: [List<Point>], at: Position, edge: Position) {
  spec path = path_at(rings[at.ring], at.vertex)
  spec c = Position { ring: at.ring, vertex: after(at.vertex, rings[at.ring].size) }

  require are_rings(rings), can_move(rings, at), edges_are_apart(rings)
  require triangle(place(path.b), place(path.c), place(path.d)) == 0

  claim not is_in_the_way(rings, at, path.b, edge)

  if edge_beside(rings, at, edge) is some(beside) {
    prove not edges_clash(rings, position_of_a(rings, at), edge)
    prove not edges_clash(rings, c, edge)
    places_show_positions(rings, at, edge)
    meeting_has_no_direction(path.d, path.b, beside.from, beside.to)
    straight_sides_cross_alike(path.b, path.c, path.d, beside.from)
    straight_sides_meet_alike(path.b, path.c, path.d, beside.from, beside.to)

    // The edge after d can't double back along bd either.
    straight_sides_meet_alike(path.b, path.c, path.d, beside.to, beside.to)
    ends_lead_on(path.b, path.c, beside.to, path.d)
  }
}
