// Shows that a test which is skipped because of slabs would have found nothing.

part of slabs

// An edge in one slab doesn't meet a segment in another that's apart from it.
pub proof fn slabs_show_meeting(
  grid: Grid,
  one: Slab,
  other: Slab,
  a: Point,
  b: Point,
  c: Point,
  d: Point,
) {
  spec (p, q, r, s) = (place(a), place(b), place(c), place(d))

  require are_apart(one, other), grid.has(one, a), grid.has(one, b)
  require grid.has(other, c), grid.has(other, d)

  claim not meet(a, b, c, d)

  prove every weights: Weights { not weights.join(p, q, r, s) } by {
    if weights.join(p, q, r, s) {
      blends_stay_inside(grid, one, p, weights.a, q, weights.b)
      blends_stay_inside(grid, other, r, weights.c, s, weights.d)
      prove grid.scaled(blend(p, weights.a, q, weights.b)).scale > 0
    }
  }
}

// A triangle in one slab doesn't wind around a spot in another that's apart from it.
pub proof fn slabs_show_winding(
  grid: Grid,
  one: Slab,
  other: Slab,
  a: Point,
  b: Point,
  c: Point,
  spot: Point,
) {
  spec (p, q, r, s) = (place(a), place(b), place(c), place(spot))

  require are_apart(one, other), grid.has(one, a), grid.has(one, b), grid.has(one, c)
  require grid.has(other, spot)

  claim crossing(a, b, spot) + crossing(b, c, spot) + crossing(c, a, spot) == 0

  if crossing(a, b, spot) + crossing(b, c, spot) + crossing(c, a, spot) != 0 {
    windings_are_inside(a, b, c, spot)
    spec (u, v, w) = (triangle(q, r, s), triangle(r, p, s), triangle(p, q, s))
    spec whole = triangle(p, q, r)
    if u + v + w > 0 {
      averages_are_shared(grid, one, other, p, u, q, v, r, w, s, whole)
    } else {
      averages_are_shared(grid, one, other, p, -u, q, -v, r, -w, s, -whole)
    }
  }
}

// A triangle only winds around a spot that's on the same side of all its edges.
proof fn windings_are_inside(a: Point, b: Point, c: Point, spot: Point) {
  spec (p, q, r, s) = (place(a), place(b), place(c), place(spot))
  spec (u, v, w) = (triangle(q, r, s), triangle(r, p, s), triangle(p, q, s))

  require crossing(a, b, spot) + crossing(b, c, spot) + crossing(c, a, spot) != 0

  claim (min(min(u, v), w) >= 0 or max(max(u, v), w) <= 0) and u + v + w != 0

  turn_shows_crossing(a, b, spot)
  turn_shows_crossing(b, c, spot)
  turn_shows_crossing(c, a, spot)
  windings_by_signs(u, v, w, rise(s, p), rise(s, q), rise(s, r))
}

spec fn passing(turn: Int, from: Int, to: Int) -> Int {
  direction = Int(to > 0) - Int(from > 0)
  if sign(turn) == direction { direction } else { 0 }
}

proof fn windings_by_signs(u: Int, v: Int, w: Int, p: Int, q: Int, r: Int) {
  require u * p + v * q + w * r == 0
  require passing(w, p, q) + passing(u, q, r) + passing(v, r, p) != 0
  claim (min(min(u, v), w) >= 0 or max(max(u, v), w) <= 0) and u + v + w != 0
}

// An average of three places in one slab isn't in another that's apart from it.
proof fn averages_are_shared(
  grid: Grid,
  one: Slab,
  other: Slab,
  p: Place,
  u: Int,
  q: Place,
  v: Int,
  r: Place,
  w: Int,
  s: Place,
  whole: Int,
) {
  spec average = blend(blend(p, u, q, v), 1, r, w)

  require u >= 0, v >= 0, w >= 0, u + v + w > 0, p.scale > 0, q.scale > 0, r.scale > 0, s.scale > 0
  require average == blend(s, whole, s, 0)
  require one.has(grid.scaled(p)), one.has(grid.scaled(q)), one.has(grid.scaled(r))
  require other.has(grid.scaled(s))

  claim not are_apart(one, other)

  prove average.scale > 0 and whole > 0
  blends_stay_inside(grid, one, p, u, q, v)
  blends_stay_inside(grid, one, blend(p, u, q, v), 1, r, w)
  blends_stay_inside(grid, other, s, whole, s, 0)
}

proof fn blends_stay_inside(grid: Grid, slab: Slab, a: Place, p: Int, b: Place, q: Int) {
  require p >= 0, q >= 0, slab.has(grid.scaled(a)), slab.has(grid.scaled(b))
  claim slab.has(grid.scaled(blend(a, p, b, q)))

  slabs_are_convex(slab, grid.scaled(a), p, grid.scaled(b), q)
}

proof fn slabs_are_convex(slab: Slab, a: Place, p: Int, b: Place, q: Int) {
  require p >= 0, q >= 0, slab.has(a), slab.has(b)
  claim slab.has(blend(a, p, b, q))
}
