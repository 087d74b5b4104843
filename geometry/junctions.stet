// The vertices where three or more different edges of a map end.

part proofs/junctions

import ./around { following, preceding }
import ./moves { Path, path_at }
import ./point { Point }
import ./polygon { Position, index_of, positions }
import ./shape { are_rings, has_vertex }

pub spec data Spokes { first: Point, second: Point, third: Point }

pub spec fn is_junction(rings: [List<Point>], vertex: Point) -> Bool {
  opaque

  any spokes: Spokes { spokes.meet_at(rings, vertex) }
}

pub spec fn Spokes.meet_at(self, rings: [List<Point>], vertex: Point) -> Bool {
  @first != @second
    and @first != @third
    and @second != @third
    and has_edge(rings, vertex, @first)
    and has_edge(rings, vertex, @second)
    and has_edge(rings, vertex, @third)
}

// In either direction.
pub spec fn has_edge(rings: [List<Point>], from: Point, to: Point) -> Bool {
  any at: Position { has_edge_at(rings, at, from, to) }
}

spec fn has_edge_at(rings: [List<Point>], at: Position, from: Point, to: Point) -> Bool {
  if not has_vertex(rings, at) { return false }
  path = path_at(rings[at.ring], at.vertex)
  path.b == from and (path.a == to or path.c == to)
}

// Whether each vertex of a ring has two different edges, as a polygon's do.
pub spec fn has_two_edges_each(ring: [Point]) -> Bool {
  every at in 0..ring.size { path_at(ring, at).a != path_at(ring, at).c }
}

pub fn junctions(rings: [List<Point>]) -> Set<Point> {
  proved require every ring in rings { has_two_edges_each(ring) }
  claim every vertex: Point { result.has(vertex) == is_junction(rings, vertex) }

  all = positions(rings)
  var found = Set<Point>(), first_seen = Map<Point, Position>()
  for done, at in all {
    invariant every vertex, first in first_seen { is_at(rings, first, vertex) }
    invariant every vertex in found { is_junction(rings, vertex) }
    invariant every each in all[..done] { is_settled(rings, each, found, first_seen) }

    vertex = rings[at.ring][at.vertex]
    first = first_seen.get_or_insert(vertex, at)
    if not have_same_neighbors(rings, first, at) {
      proof forks_are_junctions(rings, first, at, vertex)
      found.add(vertex)
    }
  }

  prove every vertex: Point {
    if not found.has(vertex) { not is_junction(rings, vertex) }
  } by {
    the_rest_have_two_edges(rings, found, first_seen, vertex)
  }

  found
}

fn have_same_neighbors(rings: [List<Point>], first: Position, second: Position) -> Bool {
  proved require has_vertex(rings, first) and has_vertex(rings, second)
  claim result == are_alike(rings, first, second)

  (one, other) = (rings[first.ring], rings[second.ring])
  (a, b) = (preceding(first.vertex, one.size), following(first.vertex, one.size))
  (c, d) = (preceding(second.vertex, other.size), following(second.vertex, other.size))
  (one[a] == other[c] and one[b] == other[d]) or (one[a] == other[d] and one[b] == other[c])
}
