// Shows that dropping one vertex from a straight side changes nothing else about its ring.

part of line

// Where a vertex was before the one at `dropped` went.
spec fn source(dropped: Int, vertex: Int) -> Int {
  if vertex < dropped { vertex } else { vertex + 1 }
}

// Where a vertex is afterward.
spec fn kept(dropped: Int, vertex: Int) -> Int {
  if vertex < dropped { vertex } else { vertex - 1 }
}

spec fn runs_straight_at(ring: [Point], at: Int) -> Bool {
  ring.size > 3
    and 0 <= at < ring.size
    and runs_straight(ring[before(at, ring.size)], ring[at], ring[after(at, ring.size)])
}

// It's a move that `simplify` could make. A triangle has no such vertex, or it would double back.
proof fn dropping_leaves_a_polygon(rings: [List<Point>], at: Position) {
  spec ring = rings[at.ring]
  spec later = rings.with_item_at(at.ring, ring.without(at.vertex))

  require are_rings(rings), is_polygon(rings), has_vertex(rings, at), is_straight(ring, at.vertex)

  claim ring.size > 3 and are_rings(later) and is_polygon(later)

  spec previous = Position { ..at, vertex: before(at.vertex, ring.size) }
  spec next = Position { ..at, vertex: after(at.vertex, ring.size) }
  spec path = path_at(ring, at.vertex)
  prove not edges_clash(rings, next, previous)
  meeting_has_no_direction(path.a, path.c, path.b, path.b)
  straight_means_no_turn(rings, at)
  prove is_clear(rings, previous, path.a)
  clear_means_safe(rings, previous, path.a)
  safe_moves_leave_a_polygon(rings, previous, path.a)  // This is the proof that `simplify` uses.
  prove moved(rings, previous, path.a) == later
}

proof fn dropping_keeps_area(ring: [Point], at: Int) {
  require runs_straight_at(ring, at)
  claim doubled_area(ring.without(at)).equals(doubled_area(ring))

  spec b = before(at, ring.size)
  spec path = path_at(ring, b)
  straight_sides_add_no_area(path.a, path.b, path.c, path.d)
  collapse_keeps_area(ring, b, path.b)
}

proof fn straight_sides_add_no_area(a: Point, b: Point, c: Point, d: Point) {
  require triangle(place(b), place(c), place(d)) == 0
  claim keeps_area(a, b, c, d, b)
}

spec fn edge_has(ring: [Point], at: Int, spot: Point) -> Bool {
  0 <= at < ring.size and meet(ring[at], ring[after(at, ring.size)], spot, spot)
}

proof fn dropping_keeps_spots(ring: [Point], at: Int, spot: Point) {
  require runs_straight_at(ring, at)
  claim passes_through(ring.without(at), spot) == passes_through(ring, spot)

  spec (later, previous, path) = (ring.without(at), before(at, ring.size), path_at(ring, at))
  straight_sides_meet_alike(path.a, path.b, path.c, spot, spot)
  straight_sides_are_covered(path.a, path.b, path.c, spot, spot)
  prove every edge in 0..ring.size {
    if edge_has(ring, edge, spot) { passes_through(later, spot) }
  } by {
    prove edge_has(later, kept(at, if edge == at { previous } else { edge }), spot)
  }

  prove every edge in 0..later.size {
    if edge_has(later, edge, spot) { passes_through(ring, spot) }
  } by {
    prove edge_has(ring, source(at, edge), spot) or edge_has(ring, at, spot)
  }
}

// Only the two neighbors have a new edge, and it points the way that the old one did.
proof fn dropping_keeps_turns(rings: [List<Point>], at: Position, vertex: Size) {
  spec ring = rings[at.ring]
  spec later = rings.with_item_at(at.ring, ring.without(at.vertex))

  require are_rings(rings), is_polygon(rings), has_vertex(rings, at)
  require runs_straight_at(ring, at.vertex), vertex < ring.size - 1
  require are_rings(later), is_polygon(later)

  claim is_straight(ring.without(at.vertex), vertex) == is_straight(ring, source(at.vertex, vertex))

  spec was = source(at.vertex, vertex)
  spec (path, own) = (path_at(ring, at.vertex), path_at(ring, was))
  straight_means_no_turn(rings, Position { ..at, vertex: was })
  straight_means_no_turn(later, Position { ..at, vertex })
  if after(was, ring.size) == at.vertex {
    straight_sides_turn_alike(path.a, path.b, path.c, own.a)
  } else if before(was, ring.size) == at.vertex {
    straight_sides_turn_alike(path.a, path.b, path.c, own.c)
  }
}

proof fn dropping_keeps_corners(ring: [Point], at: Int, vertex: Point) {
  spec later = ring.without(at)

  require 0 <= at < ring.size, is_straight(ring, at)
  require every each in 0..later.size {
    is_straight(later, each) == is_straight(ring, source(at, each))
  }

  claim has_corner(later, vertex) == has_corner(ring, vertex)
}
