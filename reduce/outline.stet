// A polygon partway through being simplified, which knows what stands in the way of a move.
//
// A Position here is a ring and one of its slots. A move is named by the Position of its b.

import ../geometry/bounds { Bounds, BoundsTree, nowhere }
import ../geometry/point { Point }
import ../geometry/polygon { Polygon, Position, edge_bounds, positions }
import ../geometry/segments { folds_back, touches, winding }
import ./ring { Ring }

pub type Outline {
  pub readonly rings: List<Ring>,
  // The tree has an item for each of these, which is the edge that starts there.
  pub readonly edges: List<Position>,
  first_edge_of_ring: List<Size>,
  tree: BoundsTree,
}

pub fn Outline.new(polygon: Polygon) -> Outline {
  claim result.rings.size == polygon.rings.size
  claim every at, ring in result.rings { ring.vertices == polygon.rings[at] }

  edges = positions(polygon.rings)
  var first_edge_of_ring = List<Size>()
  for item, edge in edges {
    if edge.vertex == 0 { first_edge_of_ring.push(item) }
  }

  Outline {
    rings: polygon.rings.map(points => Ring(points)),
    tree: BoundsTree(edge_bounds(polygon.rings, edges)),
    edges,
    first_edge_of_ring,
  }
}

// Returns an edge that rules out a move, if there is one. The move stays ruled out for as long as
// that edge and the move's own four vertices are unchanged.
pub fn Outline.obstacle(self, at: Position, e: Point) -> Position? {
  ring = @rings[at.ring]
  (a_slot, c_slot) = (ring.previous(at.vertex), ring.next(at.vertex))
  d_slot = ring.next(c_slot)
  a = ring.point(a_slot)
  b = ring.point(at.vertex)
  c = ring.point(c_slot)
  d = ring.point(d_slot)

  region = @bounds(at.ring, a_slot).union(@bounds(at.ring, c_slot)).union(Bounds.at(e))
  for item in @tree.near(region) {
    edge = @edges[item]
    is_own = edge.ring == at.ring
    if is_own and [a_slot, at.vertex, c_slot].has(edge.vertex) { continue }
    end = @rings[edge.ring].next(edge.vertex)
    from = @rings[edge.ring].point(edge.vertex)
    to = @rings[edge.ring].point(end)

    ends_at_a = is_own and end == a_slot
    starts_at_d = is_own and edge.vertex == d_slot
    meets_ae = if ends_at_a { folds_back(from, a, e) } else { touches(a, e, from, to) }
    meets_ed = if starts_at_d { folds_back(e, d, to) } else { touches(e, d, from, to) }
    if meets_ae or meets_ed { return edge }

    // The new edges can miss a whole ring by jumping over it.
    if not is_own and changes_sides(a, b, c, d, e, from) { return edge }
  }

  none
}

// Whether a spot is in the ground between the old edges and the new ones.
fn changes_sides(a: Point, b: Point, c: Point, d: Point, e: Point, spot: Point) -> Bool {
  before = winding(a, b, spot) + winding(b, c, spot) + winding(c, d, spot)
  before != winding(a, e, spot) + winding(e, d, spot)
}

// Makes a move, which has to be one that has no obstacle.
pub fn Outline.collapse(edit self, at: Position, e: Point) {
  proved require at.ring < @rings.size and @rings[at.ring].keeps_area_with(at.vertex, e)
  claim @rings.size == old @rings.size
  claim identical(@rings, (old @rings).with_item_at(at.ring, @rings[at.ring]))
  claim @rings[at.ring].is_collapse_of((old @rings)[at.ring], at.vertex, e)

  a = @rings[at.ring].previous(at.vertex)
  c = @rings[at.ring].next(at.vertex)
  @rings[at.ring].collapse(at.vertex, e)
  for slot in [a, at.vertex, c] {
    @tree.set(@first_edge_of_ring[at.ring] + slot, bounds_of_edge(@rings[at.ring], slot))
  }
}

fn Outline.bounds(self, ring: Size, slot: Size) -> Bounds {
  @tree.get(@first_edge_of_ring[ring] + slot)
}

fn bounds_of_edge(ring: Ring, slot: Size) -> Bounds {
  if not ring.has(slot) { return nowhere }
  Bounds.at(ring.point(slot)).union(Bounds.at(ring.point(ring.next(slot))))
}
