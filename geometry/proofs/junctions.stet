// Shows that a vertex is a junction just when two rings give it different neighbors.

part of junctions

spec fn is_at(rings: [List<Point>], at: Position, vertex: Point) -> Bool {
  has_vertex(rings, at) and rings[at.ring][at.vertex] == vertex
}

spec fn are_alike(rings: [List<Point>], first: Position, second: Position) -> Bool {
  if not has_vertex(rings, first) or not has_vertex(rings, second) { return false }
  one = path_at(rings[first.ring], first.vertex)
  other = path_at(rings[second.ring], second.vertex)
  (one.a == other.a and one.c == other.c) or (one.a == other.c and one.c == other.a)
}

// Whether a vertex is known to be a junction, or has the neighbors that it was first seen with.
spec fn is_settled(
  rings: [List<Point>],
  at: Position,
  found: Set<Point>,
  first_seen: Map<Point, Position>,
) -> Bool {
  if not has_vertex(rings, at) { return false }
  vertex = rings[at.ring][at.vertex]
  first_seen.get(vertex) is some(first) and (found.has(vertex) or are_alike(rings, first, at))
}

proof fn forks_are_junctions(
  rings: [List<Point>],
  first: Position,
  second: Position,
  vertex: Point,
) {
  require is_at(rings, first, vertex),
    is_at(rings, second, vertex),
    not are_alike(rings, first, second)
  require has_two_edges_each(rings[first.ring]), has_two_edges_each(rings[second.ring])
  claim is_junction(rings, vertex)

  spec one = path_at(rings[first.ring], first.vertex)
  spec other = path_at(rings[second.ring], second.vertex)
  spec third = if other.a == one.a or other.a == one.c { other.c } else { other.a }
  prove Spokes { first: one.a, second: one.c, third }.meet_at(rings, vertex)
}

proof fn the_rest_have_two_edges(
  rings: [List<Point>],
  found: Set<Point>,
  first_seen: Map<Point, Position>,
  vertex: Point,
) {
  require not found.has(vertex)
  require every at: Position {
    if has_vertex(rings, at) { is_settled(rings, at, found, first_seen) }
  }

  claim not is_junction(rings, vertex)
}
