// Shows that the banks stay around their edges, and that no obstacle is skipped because of them.

part of outline

spec fn are_fitted(
  fitted: Map<Size, Banks>,
  grid: Grid,
  tree: BoundsTree,
  rings: [Ring],
  edges: [Position],
) -> Bool {
  every group, banks in fitted { encloses(banks, group, grid, tree, rings, edges) }
}

spec fn encloses(
  banks: Banks,
  group: Size,
  grid: Grid,
  tree: BoundsTree,
  rings: [Ring],
  edges: [Position],
) -> Bool {
  opaque

  every item, edge in edges {
    if tree.is_in(item, group) {
      has_edge(banks.lower, grid, rings, edge) or has_edge(banks.upper, grid, rings, edge)
    }
  }
}

// Whether a slab has both ends of the edge from a slot, if that's in use.
spec fn has_edge(slab: Slab, grid: Grid, rings: [Ring], edge: Position) -> Bool {
  ring = rings.get(edge.ring) else return true
  start = ring.slot(edge.vertex)
  not ring.has(edge.vertex)
    or (grid.has(slab, start.point) and grid.has(slab, ring.slot(start.next).point))
}

spec fn Banks.runs_along(self, line: Slab) -> Bool {
  @lower.slope == line.slope and @upper.slope == line.slope
}

spec fn Banks.hold(self, other: Banks) -> Bool {
  (@lower.holds(other.lower) or @upper.holds(other.lower))
    and (@lower.holds(other.upper) or @upper.holds(other.upper))
}

spec fn Fan.is_around(self, grid: Grid, path: Path, e: Point) -> Bool {
  have_triangle(@triangles[0], grid, path.a, path.b, e)
    and have_triangle(@triangles[1], grid, path.b, path.c, e)
    and have_triangle(@triangles[2], grid, path.c, path.d, e)
}

spec fn have_triangle(sides: [Slab], grid: Grid, p: Point, q: Point, r: Point) -> Bool {
  every side in sides {
    grid.has(side, p) and grid.has(side, q) and grid.has(side, r)
  }
}

spec fn Fan.is_apart_from(self, slab: Slab) -> Bool {
  every sides in @triangles {
    any side in sides { are_apart(side, slab) }
  }
}

proof fn Outline.obstacles_are_not_skipped(self, at: Position, e: Point) {
  claim every fan: Fan {
    every group, banks in @banks_of_group {
      every item, edge in @edges {
        if fan.is_around(@grid, @path(at), e)
            and @tree.is_in(item, group)
            and @blocks(edge, at, e) {
          not (fan.is_apart_from(banks.lower) and fan.is_apart_from(banks.upper))
        }
      }
    }
  } by {
    if @beside(edge, at) is some(beside) {
      obstructions_are_not_apart(beside, @path(at), e, @grid, fan, banks.lower)
      obstructions_are_not_apart(beside, @path(at), e, @grid, fan, banks.upper)
    }
  }
}

proof fn obstructions_are_not_apart(
  edge: Edge,
  path: Path,
  e: Point,
  grid: Grid,
  fan: Fan,
  slab: Slab,
) {
  require fan.is_around(grid, path, e), fan.is_apart_from(slab)
  require grid.has(slab, edge.from), grid.has(slab, edge.to)
  claim not edge.obstructs(path, e)

  unfold edge.obstructs(path, e)
  triangle_is_clear(fan.triangles[0], grid, slab, edge, path.a, path.b, e)
  triangle_is_clear(fan.triangles[1], grid, slab, edge, path.b, path.c, e)
  triangle_is_clear(fan.triangles[2], grid, slab, edge, path.c, path.d, e)
}

proof fn triangle_is_clear(
  sides: [Slab],
  grid: Grid,
  slab: Slab,
  edge: Edge,
  p: Point,
  q: Point,
  e: Point,
) {
  require have_triangle(sides, grid, p, q, e), any side in sides { are_apart(side, slab) }
  require grid.has(slab, edge.from), grid.has(slab, edge.to)
  claim not edge.clashes_with(p, e) and not edge.clashes_with(q, e)
  claim crossing(p, q, edge.from) + crossing(q, e, edge.from) + crossing(e, p, edge.from) == 0

  if sides.first_where(side => are_apart(side, slab)) is some(side) {
    slabs_show_meeting(grid, side, slab, p, e, edge.from, edge.to)
    slabs_show_meeting(grid, side, slab, q, e, edge.from, edge.to)
    slabs_show_winding(grid, side, slab, p, q, e, edge.from)
  }
}

proof fn Outline.other_banks_stay(self, tree: BoundsTree, rings: [Ring], at: Position, e: Point) {
  require @has(at), rings.size == @rings.size
  require identical(rings, @rings.with_item_at(at.ring, rings[at.ring]))
  require rings[at.ring].is_relinked_from(@rings[at.ring], at.vertex, e)
  require every item: Int {
    every group: Int { tree.is_in(item, group) == @tree.is_in(item, group) }
  }

  require every group, _ in @banks_of_group {
    every item, edge in @edges {
      if @is_replaced(at, edge) { not @tree.is_in(item, group) }
    }
  }

  claim are_fitted(@banks_of_group, @grid, tree, rings, @edges)

  prove every group, banks in @banks_of_group {
    encloses(banks, group, @grid, tree, rings, @edges)
  } by {
    prove every item, edge in @edges {
      if tree.is_in(item, group) {
        has_edge(banks.lower, @grid, rings, edge) or has_edge(banks.upper, @grid, rings, edge)
      }
    } by {
      if @has(edge) { @rings[edge.ring].links_follow_vertices(edge.vertex) }
    }
  }
}
