// Shows that the pairs of edges and the spots that a polygon's check passes over don't matter.

part of polygon

spec fn lists_vertices_before(
  rings: [List<Point>],
  all: [Position],
  ring: Int,
  vertex: Int,
) -> Bool {
  (every index, at in all { has_vertex(rings, at) and index == index_of(rings, at) })
    and every at: Position {
      if has_vertex(rings, at) and (at.ring < ring or (at.ring == ring and at.vertex < vertex)) {
        all.get(index_of(rings, at)) == at
      }
    }
}

proof fn repeats_clash(rings: [List<Point>], edge: Position) {
  spec ring = rings[edge.ring]
  spec next = after(edge.vertex, ring.size)

  require has_vertex(rings, edge),
    ring.size >= 3,
    ring.size <= Size.largest(),
    ring[edge.vertex] == ring[next]

  claim not edges_are_apart(rings)

  shared_ends_meet(ring[next], ring[next], ring[after(next, ring.size)])
  prove edges_clash(rings, edge, Position { ring: edge.ring, vertex: next })
}

proof fn clashing_boxes_overlap(rings: [List<Point>], first: Position, second: Position) {
  claim if edges_clash(rings, first, second) {
    box_of_edge(rings, second).overlaps(box_of_edge(rings, first))
  }

  if edges_clash(rings, first, second) {
    spec (one, other) = (rings[first.ring], rings[second.ring])
    boxes_show_meeting(
      one[first.vertex],
      one[after(first.vertex, one.size)],
      other[second.vertex],
      other[after(second.vertex, other.size)],
    )
  }
}

pub proof fn clashing_is_mutual(rings: [List<Point>], first: Position, second: Position) {
  require every ring in rings { ring.size >= 3 }
  claim if edges_clash(rings, first, second) { edges_clash(rings, second, first) }

  if edges_clash(rings, first, second) {
    spec (one, other) = (rings[first.ring], rings[second.ring])
    meeting_is_mutual(
      one[first.vertex],
      one[after(first.vertex, one.size)],
      other[second.vertex],
      other[after(second.vertex, other.size)],
    )
  }
}

proof fn later_edges_are_enough(rings: [List<Point>], edges: [Position]) {
  require lists_every_vertex(rings, edges), every ring in rings { ring.size >= 3 }
  require every first in 0..edges.size {
    every second in first + 1..edges.size { not edges_clash(rings, edges[first], edges[second]) }
  }

  claim edges_are_apart(rings)

  prove every first: Position {
    every second: Position { not edges_clash(rings, first, second) }
  } by {
    clashing_is_mutual(rings, first, second)
  }
}

proof fn first_vertices_are_enough(rings: [List<Point>]) {
  require edges_are_apart(rings), rings.size <= Size.largest()
  require every ring in rings { 3 <= ring.size <= Size.largest() }
  require every hole in 1..rings.size { is_in_place(rings, hole, rings[hole][0]) }

  claim every hole in 1..rings.size {
    every at in 0..rings[hole].size { is_in_place(rings, hole, rings[hole][at]) }
  } by {
    prove every other in 0..rings.size {
      other == hole
        or windings(rings[other], rings[hole][at]) == windings(rings[other], rings[hole][0])
    } by {
      ring_stays_on_one_side(rings, hole, at, other)
    }
  }
}

pub proof fn ring_stays_on_one_side(rings: [List<Point>], ring: Size, at: Size, other: Size) {
  require edges_are_apart(rings), ring < rings.size, other < rings.size, other != ring
  require at < rings[ring].size, 1 <= rings[other].size <= Size.largest()
  claim windings(rings[other], rings[ring][at]) == windings(rings[other], rings[ring][0])
  decreases at

  if at > 0 {
    spec (edges, p, q) = (rings[other], rings[ring][at - 1], rings[ring][at])
    ring_stays_on_one_side(rings, ring, at - 1, other)
    prove every edge in 0..edges.size {
      not meet(edges[edge], edges[after(edge, edges.size)], p, q)
    } by {
      prove not edges_clash(
        rings,
        Position { ring: other, vertex: edge },
        Position { ring, vertex: at - 1 },
      )
    }

    crossings_differ(edges, edges.size, p, q)
  }
}

proof fn crossings_differ(ring: [Point], edges: Int, p: Point, q: Point) {
  require 1 <= edges <= ring.size
  require every edge in 0..ring.size { not meet(ring[edge], ring[after(edge, ring.size)], p, q) }
  claim crossings(ring, edges, p) - crossings(ring, edges, q)
    == beside(p, q, ring[after(edges - 1, ring.size)]) - beside(p, q, ring[0])

  crossings_differ_by_sides(ring[edges - 1], ring[after(edges - 1, ring.size)], p, q)
  if edges > 1 { crossings_differ(ring, edges - 1, p, q) }
}
