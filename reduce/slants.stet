// Keeps slabs around the groups of edges that long moves pass, so that the next such move can skip
// them. An edge that swallows a toothed side may turn a little at every tooth, and its box holds
// all that it has passed.

part of outline

// A move with this many edges in its boxes is worth using slabs for.
const crowd = 16

// The triangles from a move's new point to each of its old edges. Each has a slab around it along
// each of its sides. `line` runs along the longer new edge.
type Fan { triangles: [List<Slab>; 3], line: Slab }

// Each of a group's edges is in one of two slabs, so that a move can pass between two rows.
type Banks { lower: Slab, upper: Slab }

fn Banks.new(line: Slab) -> Banks {
  claim result.runs_along(line)

  Banks { lower: Slab.empty(line.slope), upper: Slab.empty(line.slope) }
}

// Adds a slab to the bank that's on its side of `line`.
fn Banks.add(edit self, slab: Slab, line: Slab) {
  proved require @runs_along(line)
  claim @runs_along(line) and @lower.holds((old self).lower) and @upper.holds((old self).upper)
  claim @lower.holds(slab) or @upper.holds(slab)

  alike = slab.turned(line.slope)
  if alike.is_above(line) { @upper = @upper.union(alike) } else { @lower = @lower.union(alike) }
}

fn Banks.along(self, line: Slab) -> Banks {
  claim result.runs_along(line) and result.hold(self)

  var banks = Banks(line)
  banks.add(@lower, line)
  banks.add(@upper, line)
  banks
}

fn Banks.union(self, other: Banks) -> Banks {
  proved require @lower.slope == other.lower.slope and @upper.slope == other.upper.slope
  claim result.lower.slope == @lower.slope and result.upper.slope == @upper.slope
  claim result.hold(self) and result.hold(other)

  Banks { lower: @lower.union(other.lower), upper: @upper.union(other.upper) }
}

fn Outline.fan(self, at: Position, e: Point) -> Fan? {
  proved require @has(at)
  claim if result is some(fan) { fan.is_around(@grid, @path(at), e) }

  vertices = @rings[at.ring].move_vertices(at.vertex)
  a = try @grid.cell(vertices.0)
  b = try @grid.cell(vertices.1)
  c = try @grid.cell(vertices.2)
  d = try @grid.cell(vertices.3)
  tip = try @grid.cell(e)
  end = if a.union(tip).length() > d.union(tip).length() { a } else { d }
  Fan {
    triangles: [around_triangle(a, b, tip), around_triangle(b, c, tip), around_triangle(c, d, tip)],
    line: Slab(tip, slope_between(end, tip)),
  }
}

fn around_triangle(p: Cells, q: Cells, r: Cells) -> List<Slab> {
  claim every side in result {
    every at: Place {
      if at.scale > 0 and (is_in_cells(at, p) or is_in_cells(at, q) or is_in_cells(at, r)) {
        side.has(at)
      }
    }
  }

  slopes = [slope_between(p, q), slope_between(q, r), slope_between(r, p)]
  slopes.map(slope => Slab(p, slope).union(Slab(q, slope)).union(Slab(r, slope)))
}

fn Fan.misses(self, banks: Banks) -> Bool {
  claim if result { @is_apart_from(banks.lower) and @is_apart_from(banks.upper) }

  @triangles.all(sides => {
    sides.any(side => side.misses(banks.lower)) and sides.any(side => side.misses(banks.upper))
  })
}

fn Outline.can_skip(self, group: Size, fan: Fan?) -> Bool {
  fan is some(move) and @slabs.get(group) is some(banks) and move.misses(banks)
}

// Whether one of a move's edges is far longer than both the others. Only such an edge can swallow
// many others without growing much, and so pass the same groups again and again.
fn Outline.is_lopsided(self, at: Position) -> Bool {
  slots = @rings[at.ring].move_edges(at.vertex)
  var lengths = slots.map(slot => @bounds(at.ring, slot).length())
  lengths.sort_by(length => length)
  lengths[2] > F64(crowd) * lengths[1]
}

// If a lopsided move has a crowd of edges in its boxes, fits slabs to the groups that it couldn't
// skip.
fn Outline.fit_slabs(edit self, at: Position, e: Point) {
  proved require @has(at)

  if e == @rings[at.ring].point(at.vertex) or not @is_lopsided(at) { return }
  (item, region) = (@first_edge_of_ring[at.ring] + at.vertex, @region(at, e))
  var search = @tree.search_from(item)
  for _ in 0..crowd {
    if @tree.next_near(edit search, region, _ => true) is none { return }
  }

  fan = @fan(at, e) else return
  var slabs = replace(edit @slabs, Map())
  for group in @tree.groups_beside(item, region) { _ = @fit(edit slabs, group, fan) }

  @slabs = slabs
}

// Returns banks that have a group's edges, unless one is off the grid.
fn Outline.fit(self, edit slabs: Map<Size, Banks>, group: Size, fan: Fan) -> Banks? {
  proved require are_fitted(slabs, @grid, @tree, @rings, @edges)
  claim are_fitted(slabs, @grid, @tree, @rings, @edges)
  claim if result is some(banks) {
    banks.runs_along(fan.line) and encloses(banks, group, @grid, @tree, @rings, @edges)
  }

  claim terminates
  decreases max(@tree.group_count() - group, 0)

  if slabs.get(group) is some(known) and fan.misses(known) { return known.along(fan.line) }
  var banks = Banks(fan.line)
  match @tree.contents(group) {
    :nothing => return banks
    :one(item) => banks.add(try @slab_of_edge(@edges[item], fan.line.slope), fan.line)
    :halves(first, second) => {
      // allow(deep-input): it goes down one level of the tree, which is balanced.
      (one, other) = (@fit(edit slabs, first, fan), @fit(edit slabs, second, fan))
      banks = (try one).union(try other)
    }
  }

  slabs[group] = banks
  banks
}

fn Outline.slab_of_edge(self, edge: Position, slope: Slope) -> Slab? {
  claim if result is some(slab) { has_edge(slab, @grid, @rings, edge) }

  ring = @rings[edge.ring]
  from = try @grid.cell(ring.point(edge.vertex))
  to = try @grid.cell(ring.point(ring.next(edge.vertex)))
  Slab(from, slope).union(Slab(to, slope))
}

// Forgets the slabs around edges that are about to change.
fn Outline.drop_slabs(edit self, items: [Size]) {
  claim every group, _ in @slabs {
    every item in items { not @tree.is_in(item, group) }
  }

  if @slabs.is_empty() { return }
  for item in items {
    for group in @tree.groups_of(item) { _ = @slabs.swap_remove(group) }
  }
}
