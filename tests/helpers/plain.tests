// Slow, plain geometry in fractions, for the tests to compare with. It uses none of the package's
// geometry, and shouldn't be merged with it.

import samearea { Fraction, Point, PolygonMap }

pub data Spot { x: Fraction, y: Fraction }

// A polygon's outer ring, and then its holes.
pub type Rings = List<List<Spot>>

pub fn spot(point: Point) -> Spot { Spot { x: point.x(), y: point.y() } }
pub fn Spot.point(self) -> Point { Point.of(@x, @y) }

pub fn spots(map: PolygonMap) -> List<Rings> {
  map.polygons.map(polygon => polygon.rings.map(ring => ring.map(spot)))
}

pub fn sign(number: Fraction) -> Int { number.numerator.sign() }
pub fn over(top: Fraction, bottom: Fraction) -> Fraction { top.div(bottom) else panic("by zero") }

// The spot that's `share` of the way from a to b.
pub fn along(a: Spot, b: Spot, share: Fraction) -> Spot {
  Spot { x: a.x.add(b.x.sub(a.x).mul(share)), y: a.y.add(b.y.sub(a.y).mul(share)) }
}

pub fn squared_length(a: Spot, b: Spot) -> Fraction {
  (across, up) = (b.x.sub(a.x), b.y.sub(a.y))
  across.mul(across).add(up.mul(up))
}

pub fn edges(ring: [Spot]) -> List<(Spot, Spot)> {
  List.filled_by(ring.size, at => (ring[at], ring[(at + 1) % ring.size]))
}

// The signed area, as a sum of trapezoids.
pub fn area(ring: [Spot]) -> Fraction {
  var doubled = Fraction(0)
  for (a, b) in edges(ring) { doubled = doubled.add(a.x.sub(b.x).mul(a.y.add(b.y))) }
  doubled.mul(Fraction(1, 2))
}

// The area that a closed path surrounds, counting both directions as positive. It cuts the plane
// into upright strips in which no edges cross, and adds up the trapezoids in each.
pub fn surrounded(path: [Spot]) -> Fraction {
  sides = edges(path)
  var cuts = path.map(corner => corner.x)
  for at, (a, b) in sides {
    for (c, d) in sides[..at] {
      (from, to) = (area([c, d, a]), area([c, d, b]))
      if sign(from) * sign(to) < 0 { cuts.push(along(a, b, over(from, from.sub(to))).x) }
    }
  }

  cuts.sort_with((a, b) => a.compare(b) < 0)
  cuts.dedup()
  var total = Fraction(0)
  for at in 1..cuts.size {
    heights = heights_at(sides, cuts[at - 1].add(cuts[at]).mul(Fraction(1, 2)))
    var turns = 0
    for level in 1..heights.size {
      turns += heights[level - 1].1
      trapezoid = heights[level].0.sub(heights[level - 1].0).mul(cuts[at].sub(cuts[at - 1]))
      total = total.add(trapezoid.mul(Fraction(turns.abs())))
    }
  }

  total
}

// Where each edge passes x, from the lowest up, with 1 for one that goes right and -1 for left.
pub fn heights_at(sides: [(Spot, Spot)], x: Fraction) -> List<(Fraction, Int)> {
  var heights = List<(Fraction, Int)>()
  for (a, b) in sides {
    if (a.x.compare(x) > 0) == (b.x.compare(x) > 0) { continue }
    heights.push((along(a, b, over(x.sub(a.x), b.x.sub(a.x))).y, b.x.compare(a.x)))
  }

  heights.sort_with((a, b) => a.0.compare(b.0) < 0)
  heights
}

// Whether two segments have a point in common, found by solving for where their lines meet.
pub fn meet(a: Spot, b: Spot, c: Spot, d: Spot) -> Bool {
  if is_apart([a.x, b.x], [c.x, d.x]) or is_apart([a.y, b.y], [c.y, d.y]) { return false }
  (from, to) = (area([c, d, a]), area([c, d, b]))
  if from == to { return sign(from) == 0 }
  crossing = along(a, b, over(from, from.sub(to)))
  is_within(a, b, crossing) and is_within(c, d, crossing)
}

fn is_apart(these: [Fraction], those: [Fraction]) -> Bool {
  [-1, 1].any(side => these.all(one => those.all(other => one.compare(other) == side)))
}

fn is_within(a: Spot, b: Spot, middle: Spot) -> Bool {
  not is_apart([a.x, b.x], [middle.x]) and not is_apart([a.y, b.y], [middle.y])
}

pub fn is_on(a: Spot, b: Spot, middle: Spot) -> Bool {
  is_within(a, b, middle) and sign(area([a, b, middle])) == 0
}

fn is_inside(ring: [Spot], place: Spot) -> Bool {
  heights_at(edges(ring), place.x).count(height => height.0.compare(place.y) < 0) % 2 == 1
}

fn is_simple(ring: [Spot]) -> Bool {
  sides = edges(ring)
  for at, (a, b) in sides {
    after = sides[(at + 1) % ring.size].1
    if is_on(a, b, after) or is_on(b, after, a) { return false }
    for other in at + 2..ring.size - Int(at == 0) {
      if meet(a, b, sides[other].0, sides[other].1) { return false }
    }
  }

  ring.size >= 3
}

// Whether an outer ring and its holes are a polygon, by trying every pair of edges.
pub fn is_polygon(rings: [List<Spot>]) -> Bool {
  if not rings.all(ring => is_simple(ring)) { return false }
  for at, ring in rings {
    for earlier, other in rings[..at] {
      if is_inside(other, ring[0]) != (earlier == 0) or is_inside(ring, other[0]) { return false }
      sides = edges(other)
      if edges(ring).any(((a, b)) => sides.any(((c, d)) => meet(a, b, c, d))) { return false }
    }
  }

  true
}

// Whether two polygons can't be in one map.
pub fn clash(one: [List<Spot>], other: [List<Spot>]) -> Bool {
  (these, those) = (one.flat_map(ring => edges(ring)), other.flat_map(ring => edges(ring)))
  these.any(((a, b)) => those.any(((c, d)) => meet_badly(a, b, c, d))) or overlap(these, those)
}

// Whether two different edges have a point in common that isn't an end of both.
fn meet_badly(a: Spot, b: Spot, c: Spot, d: Spot) -> Bool {
  if not [a, b].has(c) and not [a, b].has(d) { return meet(a, b, c, d) }
  [c, d].any(end => not [a, b].has(end) and is_on(a, b, end))
    or [a, b].any(end => not [c, d].has(end) and is_on(c, d, end))
}

// Whether any ground is inside two sets of edges that don't cross. It looks up the middle of each
// upright strip between their vertices.
fn overlap(these: [(Spot, Spot)], those: [(Spot, Spot)]) -> Bool {
  var cuts = (these + those).map(((from, _)) => from.x)
  cuts.sort_with((a, b) => a.compare(b) < 0)
  cuts.dedup()
  for at in 1..cuts.size {
    x = cuts[at - 1].add(cuts[at]).mul(Fraction(1, 2))
    (own, others) = (heights_at(these, x), heights_at(those, x))
    for one in own.chunks(2) {
      for other in others.chunks(2) {
        if one[0].0.compare(other[1].0) < 0 and other[0].0.compare(one[1].0) < 0 { return true }
      }
    }
  }

  false
}

pub fn junctions(map: [Rings]) -> Set<Spot> {
  var ends = Map<Spot, Set<Spot>>()
  for (from, to) in map.join([]).flat_map(ring => edges(ring)) {
    ends.get_or_insert(from, Set()).add(to)
    ends.get_or_insert(to, Set()).add(from)
  }

  Set.of(ends.keys().filter(vertex => ends[vertex].size >= 3))
}

// For each pair of rings, whether they touch, and how many separate pieces their border has. That's
// their shared vertices less their shared edges, so a gap or a new contact would change it.
pub fn contacts(map: [Rings]) -> List<(Bool, Int)> {
  rings = map.join([])
  rings.flat_map(one => {
    sides = Set.of(edges(one) + edges(one.reversed()))
    rings.map(other => {
      shared = other.count(vertex => one.has(vertex))
      (shared > 0, shared - edges(other).count(edge => sides.has(edge)))
    })
  })
}

pub fn areas(map: [Rings]) -> List<Fraction> { map.join([]).map(ring => area(ring)) }
