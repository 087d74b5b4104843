// The rings of a polygon or of a map, partway through being simplified. It knows what stands in the
// way of a move.
//
// A Position here is a ring and one of its slots. A move is named by the Position of its b.

part banks, proofs/banks, proofs/outline

import ../geometry/bounds {
  Bounds, box_at, box_of, boxes_show_crossing, boxes_show_meeting, nowhere,
}
import ../geometry/moves {
  Edge, Path, can_move, edge_beside, is_clear, is_in_the_way, moved, path_at,
}
import ../geometry/plane { Place, crossing }
import ../geometry/point { Point }
import ../geometry/polygon { Polygon, Position, edge_bounds, index_of, positions, vertices_before }
import ../geometry/segments { folds_back, touches, turn, winding }
import ../geometry/shape { are_rings, has_vertex, is_polygon }
import ../geometry/slabs {
  Cells, Grid, Slab, Slope, are_apart, is_in_cells, slabs_show_meeting, slabs_show_winding,
  slope_between,
}
import ../geometry/tree { BoundsTree }
import ./ring { Ring }

pub type Outline {
  pub readonly rings: List<Ring>,
  // The tree has an item for each of these, which is the edge that starts there.
  pub readonly edges: List<Position>,
  first_edge_of_ring: List<Size>,
  tree: BoundsTree,
  grid: Grid,
  // Only the groups that a long move has passed have these. banks.stet explains them.
  banks_of_group: Map<Size, Banks>,
  // The rings as plain lists.
  pub readonly shape: ProofOnly<List<List<Point>>>,
}
  claim @shape.size == @rings.size and every at, ring in @rings { ring.vertices == @shape[at] }
  claim are_rings(@shape)
  claim @first_edge_of_ring.size == @rings.size and @tree.boxes.size == @edges.size
  claim every item, edge in @edges {
    has_slot(@rings, edge)
      and item == @first_edge_of_ring[edge.ring] + edge.vertex
      and @tree.boxes[item] == box_of_slot(@rings[edge.ring], edge.vertex)
  }
  claim every edge: Position {
    if has_slot(@rings, edge) {
      @edges.get(@first_edge_of_ring[edge.ring] + edge.vertex) == edge
    }
  }
  claim are_fitted(@banks_of_group, @grid, @tree, @rings, @edges)

spec fn has_slot(rings: [Ring], at: Position) -> Bool {
  at.ring < rings.size and at.vertex < rings[at.ring].slots.size
}

spec fn box_of_slot(ring: Ring, slot: Size) -> Bounds {
  if not ring.has(slot) { return nowhere }
  box_of(ring.slot(slot).point, ring.slot(ring.slot(slot).next).point)
}

pub fn Outline.new(rings: [List<Point>]) -> Outline {
  proved require are_rings(rings)
  claim result.rings.size == rings.size
  claim every at, ring in result.rings { ring.vertices == rings[at] }
  claim result.shape == rings

  var first_edge_of_ring = List<Size>(), count: Size = 0
  for at, ring in rings {
    invariant first_edge_of_ring.size == at and count == vertices_before(rings, at)
    invariant every done, first in first_edge_of_ring { first == vertices_before(rings, done) }

    first_edge_of_ring.push(count)
    count += ring.size
  }

  edges = positions(rings)
  tree = BoundsTree(edge_bounds(rings, edges))
  Outline {
    rings: rings.map(points => Ring(points)),
    grid: Grid(tree.bounds()),
    banks_of_group: Map(),
    tree,
    edges,
    first_edge_of_ring,
    shape: proof_only(rings),
  }
}

// Returns an edge that rules out a move, if there is one. The move stays ruled out for as long as
// that edge and the move's own four vertices are unchanged.
pub fn Outline.obstacle(self, at: Position, e: Point) -> Position? {
  proved require @can_collapse(at)
  claim (result is none) == is_clear(@shape, @in_shape(at), e)
  claim if result is some(edge) { @blocks(edge, at, e) }

  (_, b, c, d) = @rings[at.ring].move_vertices(at.vertex)

  // Dropping a vertex from a straight side leaves the ring where it was, so it's always safe. Such
  // moves come one after another along the side, and a search for each would cover all of it again.
  if e == b and turn(b, c, d) == 0 {
    proof @slots_have_vertices(at)
    return none
  }

  region = @region(at, e)
  var seen = 0, fan: Fan? = none
  proof @obstacles_are_not_skipped(at, e)

  // A large move in a crowded place has many edges in reach, and is usually blocked by a close one.
  var search = @tree.search_from(@first_edge_of_ring[at.ring] + at.vertex)
  while @tree.next_near(edit search, region, group => not @can_skip(group, fan)) is some(item) {
    invariant if fan is some(known) { known.is_around(@grid, @path(at), e) }
    invariant every each in 0..@edges.size {
      if @tree.boxes[each].overlaps_any(region) and @blocks(@edges[each], at, e) {
        @tree.visits_left(search, each) == 1
      }
    }

    edge = @edges[item]
    if @is_blocked_by(edge, at, e) {
      proof @blocked_moves_are_refused(edge, at, e)
      return edge
    }

    seen += 1
    if seen == crowd_size { fan = @fan(at, e) }
  }

  prove every edge: Position { not @blocks(edge, at, e) } by { @obstacles_are_near(edge, at, e) }

  proof @unblocked_moves_are_clear(at, e)
  none
}

// Boxes that cover the triangles from e to each old edge. One box around a move at a corner would
// take in every ring that's nested there.
fn Outline.region(self, at: Position, e: Point) -> List<Bounds> {
  proved require @has(at)
  claim result == region_of(@path(at), e) and not nowhere.overlaps_any(result)

  tip = Bounds.at(e)
  slots = @rings[at.ring].move_edges(at.vertex)
  region = slots.map(slot => @bounds(at.ring, slot).union(tip))
  proof @region_of_move(at, e, region)
  region
}

fn Outline.is_blocked_by(self, edge: Position, at: Position, e: Point) -> Bool {
  proved require @has(at) and @has(edge) and not @path(at).only_drops(e)
  claim result == @blocks(edge, at, e)

  (a, b, c, d) = @rings[at.ring].move_vertices(at.vertex)
  from = @rings[edge.ring].point(edge.vertex)
  to = @rings[edge.ring].point(@rings[edge.ring].next(edge.vertex))

  // Vertices are compared by place, since a neighbor's ring may have them too.
  if from == b or from == c or to == b or to == c { return false }
  if runs_into(a, e, from, to) or runs_into(d, e, from, to) { return true }

  // The new edges can miss a whole ring by jumping over it.
  edge.ring != at.ring and from != a and from != d and changes_sides(a, b, c, d, e, from)
}

// Whether the new edge between `end` and `e` meets another, except by sharing the vertex `end`.
fn runs_into(end: Point, e: Point, from: Point, to: Point) -> Bool {
  claim result == Edge { from, to, is_own: false }.clashes_with(end, e)

  if to == end { return folds_back(from, end, e) }
  if from == end { return folds_back(e, end, to) }
  touches(end, e, from, to)
}

// Whether a spot is in the ground between the old edges and the new ones.
fn changes_sides(a: Point, b: Point, c: Point, d: Point, e: Point, spot: Point) -> Bool {
  claim result == (Path { a, b, c, d }.sweep(e, spot) != 0)

  earlier = winding(a, b, spot) + winding(b, c, spot) + winding(c, d, spot)
  earlier != winding(a, e, spot) + winding(e, d, spot)
}

// Returns a slot that has this vertex, if any ring does.
pub fn Outline.find(self, vertex: Point) -> Position? {
  claim if result is some(at) {
    @has(at) and @path(at).b == vertex
  } else {
    every ring in @shape { not ring.has(vertex) }
  }

  nearby = @tree.near([Bounds.at(vertex)])
  for done, item in nearby {
    invariant every each in nearby[..done] { @path(@edges[each]).b != vertex }

    edge = @edges[item]
    if @rings[edge.ring].point(edge.vertex) == vertex { return edge }
  }

  prove every ring in 0..@shape.size {
    every at in 0..@shape[ring].size { @shape[ring][at] != vertex }
  } by {
    @vertices_are_near(Position { ring, vertex: at })
  }

  none
}

// Makes a move in one ring.
pub fn Outline.collapse(edit self, at: Position, e: Point) {
  proved require at.ring < @rings.size and @rings[at.ring].keeps_area_with(at.vertex, e)
  proved require @can_collapse(at)
  claim @shape == moved(old @shape, (old self).in_shape(at), e)
  claim @rings.size == old @rings.size
  claim identical(@rings, (old @rings).with_item_at(at.ring, @rings[at.ring]))
  claim @rings[at.ring].is_collapse_of((old @rings)[at.ring], at.vertex, e)
  claim @rings[at.ring].is_relinked_from((old @rings)[at.ring], at.vertex, e)

  // Fitting goes by the move's old edges, so it comes before they change. The groups that it fits
  // may have ab or cd in them, so dropping comes after it. The other banks serve the next move.
  @fit_banks(at, e)
  first = @first_edge_of_ring[at.ring]
  [a, b, c] = @rings[at.ring].move_edges(at.vertex)
  @drop_banks([first + a, first + b, first + c])
  proof @rings[at.ring].links_follow_vertices(at.vertex)
  spec earlier = self
  spec later = moved(@shape, @in_shape(at), e)
  @rings[at.ring].collapse(at.vertex, e)
  @shape = proof_only(later)
  proof other_boxes_stay(earlier.rings[at.ring], @rings[at.ring], at.vertex, e)
  @tree.set(first + a, bounds_of_edge(@rings[at.ring], a))
  @tree.set(first + b, bounds_of_edge(@rings[at.ring], b))
  @tree.set(first + c, nowhere)
  prove every item, edge in @edges {
    @tree.boxes[item] == box_of_slot(@rings[edge.ring], edge.vertex)
  } by {
    earlier.item_of(Position { ring: at.ring, vertex: a })
    earlier.item_of(at)
    earlier.item_of(Position { ring: at.ring, vertex: c })
    cases item == first + a, item == first + b, item == first + c, edge.ring == at.ring
  }

  proof earlier.other_banks_stay(@tree, @rings, at, e)
}

fn Outline.bounds(self, ring: Size, slot: Size) -> Bounds {
  @tree.get(@first_edge_of_ring[ring] + slot)
}

fn bounds_of_edge(ring: Ring, slot: Size) -> Bounds {
  claim if ring.has(slot) { result == box_of_slot(ring, slot) }

  Bounds.at(ring.point(slot)).union(Bounds.at(ring.point(ring.next(slot))))
}

pub spec fn Outline.has(self, at: Position) -> Bool {
  at.ring < @rings.size and @rings[at.ring].has(at.vertex)
}

pub spec fn Outline.can_collapse(self, at: Position) -> Bool {
  @has(at) and @rings[at.ring].size > 3
}

// Where a slot's vertex is in `shape`.
pub spec fn Outline.in_shape(self, at: Position) -> Position {
  ring = @rings.get(at.ring) else return at
  Position { ring: at.ring, vertex: ring.index_of(at.vertex) }
}

pub spec fn Outline.path(self, at: Position) -> Path {
  (@rings.get(at.ring) else @rings[0]).path(at.vertex)
}

// This is `edge_beside`, by slots.
pub spec fn Outline.beside(self, edge: Position, at: Position) -> Edge? {
  if not @has(at) or not @has(edge) { return none }
  (ring, start) = (@rings[edge.ring], @rings[edge.ring].slot(edge.vertex))
  @path(at).beside(start.point, ring.slot(start.next).point, edge.ring == at.ring)
}

pub spec fn Outline.blocks(self, edge: Position, at: Position, e: Point) -> Bool {
  @beside(edge, at) is some(beside)
    and beside.obstructs(@path(at), e)
    and not @path(at).only_drops(e)
}
