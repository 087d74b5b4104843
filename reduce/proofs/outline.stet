// Shows that what the outline finds by slots and boxes is true of its plain rings.

part of outline

// The slot of a vertex of `shape`.
pub spec fn Outline.in_slots(self, at: Position) -> Position {
  ring = @rings.get(at.ring) else return at
  Position { ring: at.ring, vertex: ring.slot_of(at.vertex) }
}

pub proof fn Outline.vertices_have_slots(self, at: Position) {
  require has_vertex(@shape, at)
  claim @has(@in_slots(at)) and @in_shape(@in_slots(at)) == at
}

pub proof fn Outline.slots_have_vertices(self, at: Position) {
  require @has(at)
  claim has_vertex(@shape, @in_shape(at)) and @can_collapse(at) == can_move(@shape, @in_shape(at))
  claim @path(at) == path_at(@shape[at.ring], @in_shape(at).vertex)
}

proof fn Outline.edges_agree(self, edge: Position, at: Position) {
  require @has(at), @has(edge)
  claim @beside(edge, at) == edge_beside(@shape, @in_shape(at), @in_shape(edge))

  @slots_have_vertices(at)
}

pub proof fn Outline.blocked_moves_are_refused(self, edge: Position, at: Position, e: Point) {
  require @can_collapse(at), @blocks(edge, at, e)
  claim not is_clear(@shape, @in_shape(at), e)

  @edges_agree(edge, at)
  @slots_have_vertices(at)
}

proof fn Outline.unblocked_moves_are_clear(self, at: Position, e: Point) {
  require @can_collapse(at), not @path(at).only_drops(e)
  require every edge: Position { not @blocks(edge, at, e) }
  claim is_clear(@shape, @in_shape(at), e)

  @slots_have_vertices(at)
  prove every edge: Position { not is_in_the_way(@shape, @in_shape(at), e, edge) } by {
    prove not @blocks(@in_slots(edge), at, e)
  }
}

spec fn region_of(path: Path, e: Point) -> [Bounds] {
  tip = box_at(e)
  [
    box_of(path.a, path.b).union(tip),
    box_of(path.b, path.c).union(tip),
    box_of(path.c, path.d).union(tip),
  ]
}

proof fn Outline.region_of_move(self, at: Position, e: Point, region: [Bounds]) {
  spec (links, first) = (@rings[at.ring].slot(at.vertex), @first_edge_of_ring[at.ring])

  require @has(at)
  require @tree.boxes.get(first + links.previous) is some(ab)
    and @tree.boxes.get(first + at.vertex) is some(bc)
    and @tree.boxes.get(first + links.next) is some(cd)
    and region == [ab.union(box_at(e)), bc.union(box_at(e)), cd.union(box_at(e))]

  claim region == region_of(@path(at), e) and not nowhere.overlaps_any(region)

  @item_of(at)
  @rings[at.ring].links_follow_vertices(at.vertex)
  @item_of(Position { ring: at.ring, vertex: links.previous })
  @item_of(Position { ring: at.ring, vertex: links.next })
}

pub proof fn Outline.item_of(self, edge: Position) {
  spec item = @first_edge_of_ring[edge.ring] + edge.vertex

  require @has(edge)

  claim @edges.get(item) == edge
    and @tree.boxes.get(item) == box_of_slot(@rings[edge.ring], edge.vertex)
}

proof fn Outline.obstacles_are_near(self, edge: Position, at: Position, e: Point) {
  spec item = @first_edge_of_ring[edge.ring] + edge.vertex

  require @blocks(edge, at, e)

  claim @edges.get(item) == edge and @tree.boxes[item].overlaps_any(region_of(@path(at), e))

  if @beside(edge, at) is some(beside) { obstructions_are_near(beside, @path(at), e) }
}

proof fn Outline.vertices_are_near(self, at: Position) {
  spec (vertex, edge) = (@shape[at.ring][at.vertex], @in_slots(at))
  spec item = @first_edge_of_ring[edge.ring] + edge.vertex

  require has_vertex(@shape, at)

  claim @edges.get(item) == edge and @path(edge).b == vertex
  claim @tree.boxes[item].overlaps_any([box_at(vertex)])
}

proof fn obstructions_are_near(edge: Edge, path: Path, e: Point) {
  require edge.obstructs(path, e)
  claim box_of(edge.from, edge.to).overlaps_any(region_of(path, e))

  unfold edge.obstructs(path, e)
  boxes_show_meeting(path.a, e, edge.from, edge.to)
  boxes_show_meeting(path.d, e, edge.from, edge.to)
  sweeps_are_near(path, e, edge.from)
}

proof fn sweeps_are_near(path: Path, e: Point, spot: Point) {
  claim if path.sweep(e, spot) != 0 { box_at(spot).overlaps_any(region_of(path, e)) }

  boxes_show_crossing(path.a, path.b, spot)
  boxes_show_crossing(path.b, path.c, spot)
  boxes_show_crossing(path.c, path.d, spot)
  boxes_show_crossing(path.a, e, spot)
  boxes_show_crossing(path.b, e, spot)
  boxes_show_crossing(path.c, e, spot)
  boxes_show_crossing(e, path.d, spot)
}

proof fn other_boxes_stay(earlier: Ring, later: Ring, b: Size, e: Point) {
  spec (a, c) = (earlier.slot(b).previous, earlier.slot(b).next)

  require earlier.has(b), later.is_relinked_from(earlier, b, e)

  claim later.has(a) and later.has(b) and not later.has(c) by { earlier.links_follow_vertices(b) }

  claim every slot: Size {
    slot == a or slot == b or slot == c or box_of_slot(later, slot) == box_of_slot(earlier, slot)
  } by {
    if earlier.has(slot) { earlier.links_follow_vertices(slot) }
  }
}

// The moves whose four vertices a collapse changes, and the edges that it changes.
pub spec fn Outline.is_near_move(self, at: Position, other: Position) -> Bool {
  ring = @rings.get(at.ring) else return false
  links = ring.slot(at.vertex)
  @is_replaced(at, other)
    or (other.ring == at.ring
      and (other.vertex == ring.slot(links.previous).previous
        or other.vertex == ring.slot(links.next).next))
}

pub spec fn Outline.is_replaced(self, at: Position, edge: Position) -> Bool {
  ring = @rings.get(at.ring) else return false
  links = ring.slot(at.vertex)
  edge.ring == at.ring
    and (edge.vertex == links.previous or edge.vertex == at.vertex or edge.vertex == links.next)
}

pub spec fn Outline.has_collapsed_to(self, later: Outline, at: Position, e: Point) -> Bool {
  @can_collapse(at)
    and later.rings.size == @rings.size
    and identical(later.rings, @rings.with_item_at(at.ring, later.rings[at.ring]))
    and later.rings[at.ring].is_relinked_from(@rings[at.ring], at.vertex, e)
    and later.rings[at.ring].size == @rings[at.ring].size - 1
}

pub proof fn Outline.what_collapsing_leaves(self, later: Outline, at: Position, e: Point) {
  require @has_collapsed_to(later, at, e)

  claim every other: Position {
    if not @is_near_move(at, other) {
      later.can_collapse(other) == @can_collapse(other)
        and (not @has(other) or later.path(other) == @path(other))
    }
  } by {
    @far_moves_stay(later, at, e, other)
  }

  claim every other: Position {
    every edge: Position {
      @is_near_move(at, other)
        or @is_replaced(at, edge)
        or later.beside(edge, other) == @beside(edge, other)
    }
  } by {
    @far_edges_stay(later, at, e, other, edge)
  }
}

proof fn Outline.far_edges_stay(
  self,
  later: Outline,
  at: Position,
  e: Point,
  other: Position,
  edge: Position,
) {
  require @has_collapsed_to(later, at, e), not @is_near_move(at, other), not @is_replaced(at, edge)
  claim later.beside(edge, other) == @beside(edge, other)

  spec ring = @rings[at.ring]
  ring.links_follow_vertices(at.vertex)
  if edge.ring == at.ring and @has(edge) { ring.links_follow_vertices(edge.vertex) }
  if other.ring == at.ring and @has(other) {
    ring.links_follow_vertices(other.vertex)
    ring.links_follow_vertices(ring.slot(other.vertex).next)
  }
}

proof fn Outline.far_moves_stay(self, later: Outline, at: Position, e: Point, other: Position) {
  require @has_collapsed_to(later, at, e), not @is_near_move(at, other)
  claim later.has(other) == @has(other) and later.can_collapse(other) == @can_collapse(other)
  claim if @has(other) { later.path(other) == @path(other) }

  spec ring = @rings[at.ring]
  spec (links, far) = (ring.slot(at.vertex), ring.slot(other.vertex))
  if other.ring == at.ring and @has(other) {
    ring.links_follow_vertices(at.vertex)
    ring.links_follow_vertices(links.previous)
    ring.links_follow_vertices(links.next)
    ring.links_follow_vertices(other.vertex)
    ring.links_follow_vertices(far.next)
    ring.links_follow_vertices(far.previous)
    prove ring.size > 4
  }
}
