// Lets a long, slanted move skip the groups of edges that are inside its boxes but beside it. An
// edge that swallows a toothed side may turn a little at every tooth, and its box holds all that it
// has passed, so each step would otherwise test all of that again.
//
// - A group is the edges under one node of the outline's tree.
// - A `Slab` is the part of a box that's between two parallel lines, so it can be long, thin and
//   slanted. Its geometry is in geometry/slabs.stet.
// - `Banks` are two slabs that hold one group, with each of its edges in one or the other.
// - A `Fan` is the slabs around the ground that one move sweeps.
//
// `Outline.obstacle` skips a group if the move's fan misses both its banks. `Outline.collapse` fits
// banks to the groups beside a move that it makes, since the next move there will have much the
// same slant, and drops those of each group whose edges change. Banks never change an answer.

part of outline

// A move with this many edges in its boxes is worth making a fan and banks for.
const crowd_size = 16

// A move is lopsided if its longest edge is over this many times as long as the next.
const lopsided_ratio = 16.0

// The triangles from a move's new point to each of its old edges. Each has a slab around it along
// each of its sides. `line` runs along the longer new edge.
type Fan { triangles: [List<Slab>; 3], line: Slab }

// A group has two slabs, and not one, so that a move can pass between two rows.
type Banks { lower: Slab, upper: Slab }

fn Banks.new(line: Slab) -> Banks {
  claim result.runs_along(line)

  Banks { lower: Slab.empty(line.slope), upper: Slab.empty(line.slope) }
}

// Adds a slab to the bank that's on its side of `line`.
fn Banks.add(edit self, slab: Slab, line: Slab) {
  proved require @runs_along(line)
  claim @runs_along(line) and @lower.holds((old self).lower) and @upper.holds((old self).upper)
  claim @lower.holds(slab) or @upper.holds(slab)

  alike = slab.turned(line.slope)
  if alike.is_above(line) { @upper = @upper.union(alike) } else { @lower = @lower.union(alike) }
}

fn Banks.along(self, line: Slab) -> Banks {
  claim result.runs_along(line) and result.hold(self)

  var banks = Banks(line)
  banks.add(@lower, line)
  banks.add(@upper, line)
  banks
}

fn Banks.union(self, other: Banks) -> Banks {
  proved require @lower.slope == other.lower.slope and @upper.slope == other.upper.slope
  claim result.lower.slope == @lower.slope and result.upper.slope == @upper.slope
  claim result.hold(self) and result.hold(other)

  Banks { lower: @lower.union(other.lower), upper: @upper.union(other.upper) }
}

fn Outline.fan(self, at: Position, e: Point) -> Fan? {
  proved require @has(at)
  claim if result is some(fan) { fan.is_around(@grid, @path(at), e) }

  vertices = @rings[at.ring].move_vertices(at.vertex)
  a = try @grid.cell(vertices.0)
  b = try @grid.cell(vertices.1)
  c = try @grid.cell(vertices.2)
  d = try @grid.cell(vertices.3)
  tip = try @grid.cell(e)
  end = if a.union(tip).length() > d.union(tip).length() { a } else { d }
  Fan {
    triangles: [around_triangle(a, b, tip), around_triangle(b, c, tip), around_triangle(c, d, tip)],
    line: Slab(tip, slope_between(end, tip)),
  }
}

fn around_triangle(p: Cells, q: Cells, r: Cells) -> List<Slab> {
  claim every side in result {
    every at: Place {
      if at.scale > 0 and (is_in_cells(at, p) or is_in_cells(at, q) or is_in_cells(at, r)) {
        side.has(at)
      }
    }
  }

  slopes = [slope_between(p, q), slope_between(q, r), slope_between(r, p)]
  slopes.map(slope => Slab(p, slope).union(Slab(q, slope)).union(Slab(r, slope)))
}

fn Fan.misses(self, banks: Banks) -> Bool {
  claim if result { @is_apart_from(banks.lower) and @is_apart_from(banks.upper) }

  @triangles.all(sides => {
    sides.any(side => side.misses(banks.lower)) and sides.any(side => side.misses(banks.upper))
  })
}

fn Outline.can_skip(self, group: Size, fan: Fan?) -> Bool {
  fan is some(move) and @banks_of_group.get(group) is some(banks) and move.misses(banks)
}

// Whether one of a move's edges is far longer than both the others. Only such an edge can swallow
// many others without growing much, and so pass the same groups again and again.
fn Outline.is_lopsided(self, at: Position) -> Bool {
  slots = @rings[at.ring].move_edges(at.vertex)
  var lengths = slots.map(slot => @bounds(at.ring, slot).length())
  lengths.sort_by(length => length)
  lengths[2] > lopsided_ratio * lengths[1]
}

// If a lopsided move has a crowd of edges in its boxes, fits banks to the groups that it couldn't
// skip.
fn Outline.fit_banks(edit self, at: Position, e: Point) {
  proved require @has(at)

  if e == @rings[at.ring].point(at.vertex) or not @is_lopsided(at) { return }
  (item, region) = (@first_edge_of_ring[at.ring] + at.vertex, @region(at, e))
  var search = @tree.search_from(item)
  for _ in 0..crowd_size {
    if @tree.next_near(edit search, region, _ => true) is none { return }
  }

  fan = @fan(at, e) else return
  var fitted = replace(edit @banks_of_group, Map())
  for group in @tree.groups_beside(item, region) { _ = @fit(edit fitted, group, fan) }

  @banks_of_group = fitted
}

// Returns banks that have a group's edges, unless one is off the grid.
fn Outline.fit(self, edit fitted: Map<Size, Banks>, group: Size, fan: Fan) -> Banks? {
  proved require are_fitted(fitted, @grid, @tree, @rings, @edges)
  claim are_fitted(fitted, @grid, @tree, @rings, @edges)
  claim if result is some(banks) {
    banks.runs_along(fan.line) and encloses(banks, group, @grid, @tree, @rings, @edges)
  }

  claim terminates
  decreases max(@tree.group_count() - group, 0)

  if fitted.get(group) is some(known) and fan.misses(known) { return known.along(fan.line) }
  var banks = Banks(fan.line)
  match @tree.contents(group) {
    :nothing => return banks
    :one(item) => banks.add(try @slab_of_edge(@edges[item], fan.line.slope), fan.line)
    :halves(first, second) => {
      // allow(deep-input): it goes down one level of the tree, which is balanced.
      (one, other) = (@fit(edit fitted, first, fan), @fit(edit fitted, second, fan))
      banks = (try one).union(try other)
    }
  }

  fitted[group] = banks
  banks
}

fn Outline.slab_of_edge(self, edge: Position, slope: Slope) -> Slab? {
  claim if result is some(slab) { has_edge(slab, @grid, @rings, edge) }

  ring = @rings[edge.ring]
  from = try @grid.cell(ring.point(edge.vertex))
  to = try @grid.cell(ring.point(ring.next(edge.vertex)))
  Slab(from, slope).union(Slab(to, slope))
}

// Forgets the banks around edges that are about to change.
fn Outline.drop_banks(edit self, items: [Size]) {
  claim every group, _ in @banks_of_group {
    every item in items { not @tree.is_in(item, group) }
  }

  if @banks_of_group.is_empty() { return }
  for item in items {
    for group in @tree.groups_of(item) { _ = @banks_of_group.swap_remove(group) }
  }
}
