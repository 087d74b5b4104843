// Polygons with holes, which are checked as they're made.

part proofs/polygon

import ./area { after, doubled_area, enclosed_area, net_area, net_areas_agree }
import ./around { following }
import ./bounds { Bounds, box_at, box_of, boxes_show_meeting, nowhere }
import ./fraction { Fraction }
import ./plane { meet, meeting_is_mutual, shared_ends_meet }
import ./point { Point, signed_area }
import ./ratio { sums_of_equals }
import ./runs { no_windings_outside, windings_around }
import ./segments { beside, crossings_differ_by_sides, folds_back, touches }
import ./shape {
  crossings, edges_are_apart, edges_clash, has_vertex, is_in_place, is_polygon, windings,
}
import ./tree { BoundsTree }

// Ring 0 is the outer ring, and the rest are holes. No two edges touch, apart from neighbors at
// their shared vertex, and each hole is inside the outer ring and outside the other holes.
pub type Polygon { pub readonly rings: List<List<Point>> }
  claim @rings.size >= 1
  claim every ring in @rings { ring.size >= 3 }
  claim is_polygon(@rings)

Polygon is Equal

// A vertex, or the edge that starts there.
pub data Position { ring: Size, vertex: Size }

pub Position is Shown {
  fn text(self) -> Text { "vertex {@vertex} of ring {@ring}" }
}

// Why some rings aren't a polygon. Each number is a ring's.
pub type Flaw =
  | too_few_vertices(Size)
  | repeated_vertex(Position)
  | edges_touch(Position, Position)
  | hole_outside(Size)
  | hole_in_hole(Size, Size)

pub Flaw is Shown {
  fn text(self) -> Text {
    match self {
      :too_few_vertices(ring) => "ring {ring} has fewer than three vertices"
      :repeated_vertex(at) => "{at} is the same as the next one around the ring"
      :edges_touch(first, second) => "the edges from {first} and from {second} cross or touch"
      :hole_outside(hole) => "ring {hole} is a hole, but isn't inside the outer ring"
      :hole_in_hole(inner, outer) => "ring {inner} is a hole inside another, ring {outer}"
    }
  }
}

// Whether the rings really have a flaw, in the place that it names.
pub spec fn Flaw.is_true_of(self, rings: [List<Point>]) -> Bool {
  match self {
    :too_few_vertices(at) => rings.get(at) is some(ring) and ring.size < 3
    :repeated_vertex(at) => has_vertex(rings, at)
      and rings[at.ring][at.vertex] == rings[at.ring][after(at.vertex, rings[at.ring].size)]
    :edges_touch(first, second) => edges_clash(rings, first, second)
    :hole_outside(hole) => hole > 0 and starts_inside(rings, hole, 0) == false
    :hole_in_hole(inner, outer) =>
      inner > 0 and outer > 0 and inner != outer and starts_inside(rings, inner, outer) == true
  }
}

spec fn starts_inside(rings: [List<Point>], ring: Int, container: Int) -> Bool? {
  windings(try rings.get(container), try (try rings.get(ring)).first()) != 0
}

// A ring may run in either direction, and doesn't repeat its first vertex at the end.
pub fn Polygon.new(take outer: List<Point>, take holes: List<List<Point>> = []) -> Polygon
    fails Flaw {
  claim succeeds == is_polygon([outer] + holes)
  claim if succeeds { result.rings == [outer] + holes }
  claim if fails flaw { flaw.is_true_of([outer] + holes) }

  from_rings([outer] + holes)
}

pub fn from_rings(take rings: List<List<Point>>) -> Polygon fails Flaw {
  require rings.size >= 1
  claim succeeds == is_polygon(rings)
  claim if succeeds { result.rings == old rings }
  claim if fails flaw { flaw.is_true_of(rings) }

  if rings.find_where(ring => ring.size < 3) is some(ring) { fail :too_few_vertices(ring) }
  check_edges(rings)
  check_holes(rings)
  proof first_vertices_are_enough(rings)
  Polygon { rings }
}

// Skips the check, which is slow where long, slanted edges lie close together.
pub fn from_proved_rings(take rings: List<List<Point>>) -> Polygon {
  proved require is_polygon(rings)
  claim result.rings == old rings

  Polygon { rings }
}

pub fn Polygon.outer(self) -> [Point] { @rings[0] }

pub fn Polygon.holes(self) -> [List<Point>] {
  // With `outer`, this gives a caller every ring, in order.
  claim @rings == [@outer()] + result

  @rings[1..]
}

// The number of vertices in all the rings.
pub fn Polygon.vertex_count(self) -> Int {
  claim result == @exact_count()

  @rings.sum(ring => ring.size)
}

pub spec fn Polygon.exact_count(self) -> Int { @rings.sum(ring => ring.size) }

// The area that one ring encloses, whichever way it runs.
pub fn Polygon.ring_area(self, ring: Size) -> Fraction {
  require ring < @rings.size
  claim result.value().equals(enclosed_area(@rings[ring]))

  signed = signed_area(@rings[ring])
  signed.abs()
}

// The area inside the outer ring and outside the holes.
pub fn Polygon.area(self) -> Fraction {
  claim result.value().equals(net_area(@rings))

  var area = @ring_area(0)
  for hole in 1..@rings.size {
    invariant area.value().equals(net_area(@rings[..hole]))

    hole_area = @ring_area(hole)
    spec (so_far, exact) = (area.value(), enclosed_area(@rings[hole]))
    area = area.sub(hole_area)
    proof sums_of_equals(
      so_far,
      hole_area.value().negated(),
      net_area(@rings[..hole]),
      exact.negated(),
    )
  }

  area
}

// Polygons whose rings have the same areas give a caller the same measurements.
pub proof fn measurements_agree(polygon: Polygon, other: Polygon) {
  require polygon.rings.size == other.rings.size
  require every at, ring in polygon.rings {
    doubled_area(ring).equals(doubled_area(other.rings[at]))
  }

  claim every at in 0..polygon.rings.size {
    if polygon.ring_area(at) returns one and other.ring_area(at) returns two {
      one.value().equals(two.value())
    }
  }

  claim if polygon.area() returns one and other.area() returns two {
    one.value().equals(two.value())
  } by {
    net_areas_agree(polygon.rings, other.rings)
  }
}

// Lists every vertex, a ring at a time.
pub fn positions(rings: [List<Point>]) -> List<Position> {
  claim lists_every_vertex(rings, result)

  var all = List<Position>()
  for ring, points in rings {
    invariant all.size == vertices_before(rings, ring)
    invariant lists_vertices_before(rings, all, ring, 0)

    for vertex in 0..points.size { all.push(Position { ring, vertex }) }
  }

  all
}

pub spec fn vertices_before(rings: [List<Point>], ring: Int) -> Int {
  claim result >= 0

  if ring <= 0 or ring > rings.size {
    0
  } else {
    vertices_before(rings, ring - 1) + rings[ring - 1].size
  }
}

pub spec fn index_of(rings: [List<Point>], at: Position) -> Int {
  vertices_before(rings, at.ring) + at.vertex
}

pub spec fn lists_every_vertex(rings: [List<Point>], all: [Position]) -> Bool {
  (every index, at in all { has_vertex(rings, at) and index == index_of(rings, at) })
    and every at: Position {
      if has_vertex(rings, at) { all.get(index_of(rings, at)) == at }
    }
}

pub fn edge_bounds(rings: [List<Point>], edges: [Position]) -> List<Bounds> {
  claim result.size == edges.size
  claim every index, edge in edges { result[index] == box_of_edge(rings, edge) }

  spots = rings.map(ring => ring.map(point => Bounds.at(point)))
  edges.map(edge => {
    ring = spots[edge.ring]
    ring[edge.vertex].union(ring[following(edge.vertex, ring.size)])
  })
}

pub spec fn box_of_edge(rings: [List<Point>], edge: Position) -> Bounds {
  if not has_vertex(rings, edge) { return nowhere }
  ring = rings[edge.ring]
  box_of(ring[edge.vertex], ring[after(edge.vertex, ring.size)])
}

fn check_edges(rings: [List<Point>]) fails Flaw {
  proved require every ring in rings { ring.size >= 3 }
  claim succeeds == edges_are_apart(rings)
  claim if fails flaw { flaw.is_true_of(rings) }

  edges = positions(rings)
  for edge in edges {
    ring = rings[edge.ring]
    if ring[edge.vertex] == ring[following(edge.vertex, ring.size)] {
      proof repeats_clash(rings, edge)
      fail :repeated_vertex(edge)
    }
  }

  tree = BoundsTree(edge_bounds(rings, edges))
  for at, edge in edges {
    // Each pair is tried from its earlier edge.
    invariant every first in 0..at {
      every second in first + 1..edges.size { not edges_clash(rings, edges[first], edges[second]) }
    }

    nearby = tree.near([tree.get(at)])
    for done, other in nearby {
      invariant every second in nearby[..done] {
        second <= at or not edges_clash(rings, edge, edges[second])
      }

      if other > at and clash(rings, edge, edges[other]) { fail :edges_touch(edge, edges[other]) }
    }

    prove every second in at + 1..edges.size { not edges_clash(rings, edge, edges[second]) } by {
      clashing_boxes_overlap(rings, edge, edges[second])
    }
  }

  proof later_edges_are_enough(rings, edges)
}

fn clash(rings: [List<Point>], first: Position, second: Position) -> Bool {
  claim if first != second { result == edges_clash(rings, first, second) }

  first_end = following(first.vertex, rings[first.ring].size)
  second_end = following(second.vertex, rings[second.ring].size)
  a = rings[first.ring][first.vertex]
  b = rings[first.ring][first_end]
  c = rings[second.ring][second.vertex]
  d = rings[second.ring][second_end]
  if first.ring == second.ring and first_end == second.vertex { return folds_back(a, b, d) }
  if first.ring == second.ring and second_end == first.vertex { return folds_back(c, a, b) }
  touches(a, b, c, d)
}

// No edges touch by now, so a hole is wherever its first vertex is.
fn check_holes(rings: [List<Point>]) fails Flaw {
  proved require rings.size >= 1 and every ring in rings { ring.size >= 3 }
  claim succeeds == every hole in 1..rings.size { is_in_place(rings, hole, rings[hole][0]) }
  claim if fails flaw { flaw.is_true_of(rings) }

  if rings.size == 1 { return }
  starts = BoundsTree(rings.map(ring => Bounds.at(ring[0])))
  in_outer = rings_inside(rings, 0, starts)
  for hole in 1..rings.size {
    invariant every done in 1..hole {
      windings(rings[0], rings[done][0]) != 0 and every other in 1..rings.size {
        other == done or windings(rings[done], rings[other][0]) == 0
      }
    }

    if not in_outer.has(hole) { fail :hole_outside(hole) }
    inside = rings_inside(rings, hole, starts)
    if inside.keys().filter(ring => ring > 0).min() is some(inner) {
      prove inside.has(inner) and inner > 0
      prove not is_in_place(rings, inner, rings[inner][0])
      fail :hole_in_hole(inner, hole)
    }
  }
}

// The other rings whose first vertices are inside one.
fn rings_inside(rings: [List<Point>], container: Size, starts: BoundsTree) -> Set<Size> {
  proved require container < rings.size and starts.boxes.size == rings.size
  proved require every at, ring in rings { ring.size >= 3 and starts.boxes[at] == box_at(ring[0]) }
  claim every other in result { other < rings.size }
  claim every other in 0..rings.size {
    result.has(other) == (other != container and windings(rings[container], rings[other][0]) != 0)
  }

  ring = rings[container]
  bounds = Bounds.of(ring)
  nearby = starts.near([bounds]).filter(other => other != container)
  prove every other in 0..rings.size {
    other == container or nearby.has(other) or windings(ring, rings[other][0]) == 0
  } by {
    no_windings_outside(ring, bounds, rings[other][0])
  }

  var inside = Set<Size>()
  for at, total in windings_around(ring, nearby.map(other => rings[other][0])) {
    invariant every other: Size {
      inside.has(other) == (nearby[..at].has(other) and windings(ring, rings[other][0]) != 0)
    }

    if total != 0 { inside.add(nearby[at]) }
  }

  inside
}
