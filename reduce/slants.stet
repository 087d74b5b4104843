// Keeps slabs around the groups of edges that long moves pass, so that the next such move can skip
// them. An edge that swallows a toothed side may turn a little at every tooth, and its box holds
// all that it has passed.

part of outline

// A move with this many edges in its boxes is worth using slabs for.
const crowd = 16

// The triangles from a move's new point to each of its old edges. Each has a slab around it along
// each of its sides. `slope` is that of the longer new edge.
type Fan { triangles: [[Slab; 3]; 3], slope: Slope }

fn Outline.fan(self, at: Position, e: Point) -> Fan? {
  proved require @has(at)
  claim if result is some(fan) { fan.is_around(@grid, @path(at), e) }

  proof @rings[at.ring].links_follow_vertices(at.vertex)
  ring = @rings[at.ring]
  c_slot = ring.next(at.vertex)
  a = try @grid.cell(ring.point(ring.previous(at.vertex)))
  b = try @grid.cell(ring.point(at.vertex))
  c = try @grid.cell(ring.point(c_slot))
  d = try @grid.cell(ring.point(ring.next(c_slot)))
  tip = try @grid.cell(e)
  end = if extent(a.union(tip)) > extent(d.union(tip)) { a } else { d }
  Fan {
    triangles: [around_triangle(a, b, tip), around_triangle(b, c, tip), around_triangle(c, d, tip)],
    slope: slope_between(end, tip),
  }
}

fn extent(cells: Bounds) -> Int { max(cells.right - cells.left, cells.top - cells.bottom) }

fn around_triangle(p: Bounds, q: Bounds, r: Bounds) -> [Slab; 3] {
  claim every side in result {
    every at: Place {
      if at.scale > 0 and (is_in_cells(at, p) or is_in_cells(at, q) or is_in_cells(at, r)) {
        side.has(at)
      }
    }
  }

  arrays.map([slope_between(p, q), slope_between(q, r), slope_between(r, p)], slope => {
    Slab(p, slope).union(Slab(q, slope)).union(Slab(r, slope))
  })
}

fn Fan.misses(self, slab: Slab) -> Bool {
  claim if result { @is_apart_from(slab) }

  @triangles.all(sides => sides.any(side => side.misses(slab)))
}

fn Outline.can_skip(self, group: Size, fan: Fan?) -> Bool {
  fan is some(move) and @slabs.get(group) is some(slab) and move.misses(slab)
}

// If a move has a crowd of edges in its boxes, fits slabs to the groups that it couldn't skip.
fn Outline.fit_slabs(edit self, at: Position, e: Point) {
  proved require @has(at)

  if e == @rings[at.ring].point(at.vertex) { return }
  (item, region) = (@first_edge_of_ring[at.ring] + at.vertex, @region(at, e))
  var search = @tree.search_from(item)
  for _ in 0..crowd {
    if @tree.next_near(edit search, region, _ => true) is none { return }
  }

  fan = @fan(at, e) else return
  var slabs = replace(edit @slabs, Map())
  for group in @tree.groups_beside(item, region) {
    invariant are_fitted(slabs, @grid, @tree, @rings, @edges)

    _ = @fit(edit slabs, group, fan)
  }

  @slabs = slabs
}

// Returns a slab around a group's edges, unless one is off the grid.
fn Outline.fit(self, edit slabs: Map<Size, Slab>, group: Size, fan: Fan) -> Slab? {
  proved require are_fitted(slabs, @grid, @tree, @rings, @edges)
  claim are_fitted(slabs, @grid, @tree, @rings, @edges)
  claim if result is some(slab) {
    slab.slope == fan.slope and encloses(slab, group, @grid, @tree, @rings, @edges)
  }

  claim terminates
  decreases max(@tree.group_count() - group, 0)

  if slabs.get(group) is some(known) and fan.misses(known) { return known.turned(fan.slope) }
  slab = match @tree.contents(group) {
    :nothing => return Slab.empty(fan.slope)
    :one(item) => try @slab_of_edge(@edges[item], fan.slope)
    :halves(first, second) => {
      // allow(deep-input): it goes down one level of the tree, which is balanced.
      (one, other) = (@fit(edit slabs, first, fan), @fit(edit slabs, second, fan))
      (try one).union(try other)
    }
  }

  slabs[group] = slab
  slab
}

fn Outline.slab_of_edge(self, edge: Position, slope: Slope) -> Slab? {
  claim if result is some(slab) { slab.slope == slope and has_edge(slab, @grid, @rings, edge) }

  ring = @rings[edge.ring]
  from = try @grid.cell(ring.point(edge.vertex))
  to = try @grid.cell(ring.point(ring.next(edge.vertex)))
  Slab(from, slope).union(Slab(to, slope))
}

// Forgets the slabs around edges that are about to change.
fn Outline.drop_slabs(edit self, items: [Size]) {
  claim every group, _ in @slabs {
    every item in items { not @tree.is_in(item, group) }
  }

  if @slabs.is_empty() { return }
  for item in items {
    for group in @tree.groups_of(item) { _ = @slabs.swap_remove(group) }
  }
}
