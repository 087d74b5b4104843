// Polygons with holes, which are checked as they're made.

import ./area { doubled_area, enclosed_area, enclosed_areas_agree, net_area, net_areas_agree }
import ./bounds { Bounds, BoundsTree }
import ./fraction { Fraction }
import ./point { Point, signed_area }
import ./ratio { equality_chains, equals_of_equals, sizes_of_equals, sums_of_equals }
import ./segments { folds_back, touches, winding }

// Ring 0 is the outer ring, and the rest are holes. No two edges touch, apart from neighbors at
// their shared vertex, and each hole is inside the outer ring and outside the other holes.
pub type Polygon { pub readonly rings: List<List<Point>> }
  claim @rings.size >= 1
  claim every ring in @rings { ring.size >= 3 }

Polygon is Equal

// A vertex, or the edge that starts there.
pub data Position { ring: Size, vertex: Size }

pub Position is Shown {
  fn text(self) -> Text { "vertex {@vertex} of ring {@ring}" }
}

// Why some rings aren't a polygon. Each number is a ring's.
pub type Flaw =
  | too_few_vertices(Size)
  | repeated_vertex(Position)
  | edges_touch(Position, Position)
  | hole_outside(Size)
  | hole_in_hole(Size, Size)

pub Flaw is Shown {
  fn text(self) -> Text {
    match self {
      :too_few_vertices(ring) => "ring {ring} has fewer than three vertices"
      :repeated_vertex(at) => "{at} is the same as the next one around the ring"
      :edges_touch(first, second) => "the edges from {first} and from {second} cross or touch"
      :hole_outside(hole) => "ring {hole} is a hole, but isn't inside the outer ring"
      :hole_in_hole(inner, outer) => "ring {inner} is a hole inside another, ring {outer}"
    }
  }
}

// A ring may run in either direction, and doesn't repeat its first vertex at the end.
pub fn Polygon.new(take outer: List<Point>, take holes: List<List<Point>> = []) -> Polygon
    fails Flaw {
  from_rings([outer] + holes)
}

pub fn from_rings(take rings: List<List<Point>>) -> Polygon fails Flaw {
  require rings.size >= 1
  claim if succeeds { result.rings == old rings }

  if rings.find_where(ring => ring.size < 3) is some(ring) { fail :too_few_vertices(ring) }
  check_edges(rings)
  check_holes(rings)
  Polygon { rings }
}

pub fn Polygon.outer(self) -> [Point] { @rings[0] }
pub fn Polygon.holes(self) -> [List<Point>] { @rings[1..] }

// The number of vertices in all the rings.
pub fn Polygon.vertex_count(self) -> Int {
  claim result == @exact_count()

  @rings.sum(ring => ring.size)
}

pub spec fn Polygon.exact_count(self) -> Int { @rings.sum(ring => ring.size) }

// The area that one ring encloses, whichever way it runs.
pub fn Polygon.ring_area(self, ring: Size) -> Fraction {
  require ring < @rings.size
  claim result.value().equals(enclosed_area(@rings[ring]))

  signed = signed_area(@rings[ring])
  proof sizes_of_equals(signed.value(), doubled_area(@rings[ring]).halved())
  signed.abs()
}

// The area inside the outer ring and outside the holes.
pub fn Polygon.area(self) -> Fraction {
  claim result.value().equals(net_area(@rings))

  var area = @ring_area(0)
  for hole in 1..@rings.size {
    invariant area.value().equals(net_area(@rings[..hole]))

    hole_area = @ring_area(hole)
    spec (so_far, exact) = (area.value(), enclosed_area(@rings[hole]))
    area = area.sub(hole_area)
    proof sums_of_equals(
      so_far,
      hole_area.value().negated(),
      net_area(@rings[..hole]),
      exact.negated(),
    )
    proof equality_chains(
      area.value(),
      so_far.minus(hole_area.value()),
      net_area(@rings[..hole + 1]),
    )
  }

  area
}

// Polygons whose rings have the same areas give a caller the same measurements.
pub proof fn measurements_agree(polygon: Polygon, other: Polygon) {
  require polygon.rings.size == other.rings.size
  require every at, ring in polygon.rings {
    doubled_area(ring).equals(doubled_area(other.rings[at]))
  }

  claim every at in 0..polygon.rings.size {
    if polygon.ring_area(at) returns one and other.ring_area(at) returns two {
      one.value().equals(two.value())
    }
  } by {
    enclosed_areas_agree(polygon.rings[at], other.rings[at])
    if polygon.ring_area(at) returns one and other.ring_area(at) returns two {
      equals_of_equals(
        one.value(),
        enclosed_area(polygon.rings[at]),
        enclosed_area(other.rings[at]),
        two.value(),
      )
    }
  }

  claim if polygon.area() returns one and other.area() returns two {
    one.value().equals(two.value())
  } by {
    net_areas_agree(polygon.rings, other.rings)
    if polygon.area() returns one and other.area() returns two {
      equals_of_equals(one.value(), net_area(polygon.rings), net_area(other.rings), two.value())
    }
  }
}

// Lists every vertex, a ring at a time.
pub fn positions(rings: [List<Point>]) -> List<Position> {
  var all = List<Position>()
  for ring, points in rings {
    for vertex in 0..points.size { all.push(Position { ring, vertex }) }
  }

  all
}

// Returns the box of each edge, in the order of `positions`.
pub fn edge_bounds(rings: [List<Point>]) -> List<Bounds> {
  rings.flat_map(ring => {
    spots = ring.map(point => Bounds.at(point))
    List.filled_by(ring.size, at => spots[at].union(spots[(at + 1) % ring.size]))
  })
}

fn check_edges(rings: [List<Point>]) fails Flaw {
  edges = positions(rings)
  for edge in edges {
    ring = rings[edge.ring]
    if ring[edge.vertex] == ring[(edge.vertex + 1) % ring.size] { fail :repeated_vertex(edge) }
  }

  tree = BoundsTree(edge_bounds(rings))
  for at, edge in edges {
    for other in tree.near(tree.get(at)) {
      if other > at and clash(rings, edge, edges[other]) { fail :edges_touch(edge, edges[other]) }
    }
  }
}

fn clash(rings: [List<Point>], first: Position, second: Position) -> Bool {
  first_end = (first.vertex + 1) % rings[first.ring].size
  second_end = (second.vertex + 1) % rings[second.ring].size
  a = rings[first.ring][first.vertex]
  b = rings[first.ring][first_end]
  c = rings[second.ring][second.vertex]
  d = rings[second.ring][second_end]
  if first.ring == second.ring and first_end == second.vertex { return folds_back(a, b, d) }
  if first.ring == second.ring and second_end == first.vertex { return folds_back(c, a, b) }
  touches(a, b, c, d)
}

// No edges touch by now, so a hole is wherever its first vertex is.
fn check_holes(rings: [List<Point>]) fails Flaw {
  if rings.size == 1 { return }
  starts = BoundsTree(rings.map(ring => Bounds.at(ring[0])))
  in_outer = rings_inside(rings, 0, starts)
  for hole in 1..rings.size {
    if not in_outer.has(hole) { fail :hole_outside(hole) }
    inside = rings_inside(rings, hole, starts)
    if inside.keys().filter(ring => ring > 0).min() is some(inner) {
      fail :hole_in_hole(inner, hole)
    }
  }
}

// Each edge adds to the windings of the first vertices that are on its left.
fn rings_inside(rings: [List<Point>], container: Size, starts: BoundsTree) -> Set<Size> {
  ring = rings[container]
  left = Bounds.of(ring).left
  var windings = Map<Size, Int>()
  for at, from in ring {
    to = ring[(at + 1) % ring.size]
    strip = Bounds { ..Bounds.at(from).union(Bounds.at(to)), left }
    for other in starts.near(strip) {
      if other == container { continue }
      windings.get_or_insert(other, 0) += winding(from, to, rings[other][0])
    }
  }

  Set.of(windings.filter_map((other, total) => if total != 0 { some(other) } else { none }))
}
