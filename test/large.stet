// Reduces a polygon of 30,000 vertices and 500 holes, and a map of 2,500 districts, and checks the
// promises on the results.

import samearea { Point, Polygon, PolygonMap, simplify, simplify_map }
import ../bench/shapes/districts
import ../bench/shapes/island

fn check(is_kept: Bool, promise: Str) {
  if not is_kept { panic("not true: {promise}") }
}

fn check_polygon() {
  polygon = Polygon(island.coast(20_000), island.lakes(500))
  pins = List.filled_by(100, at => polygon.outer()[200 * at])
  result = simplify(polygon, target: 5_000, max_bits: 512, pins: pins)
  reduced = result.polygon

  check(result.stop == :target_reached and reduced.vertex_count() == 5_000, "the target is reached")
  check(result.steps.size == 25_000, "each step removes one vertex")
  check(Polygon(reduced.outer(), reduced.holes()) == reduced, "it passes the check of an input")
  check(pins.all(pin => reduced.outer().has(pin)), "the pins stay")
  for at, ring in reduced.rings {
    check(reduced.ring_area(at) == polygon.ring_area(at), "each ring keeps its area")
    check(ring.all(vertex => vertex.fits(512)), "the fractions are within the limit")
  }
}

// The number of districts that have each vertex.
fn owners(map: PolygonMap) -> Map<Point, Int> {
  var counts = Map<Point, Int>()
  for polygon in map.polygons {
    for vertex in polygon.outer() { counts.increment(vertex) }
  }

  counts
}

// The edges that only one district has. They all run the same way, so the others come in pairs.
fn coast(map: PolygonMap) -> List<(Point, Point)> {
  var edges = Set<(Point, Point)>()
  for ring in map.rings() {
    for at, from in ring { edges.add((from, ring[(at + 1) % ring.size])) }
  }

  edges.keys().filter(((from, to)) => not edges.has((to, from)))
}

fn is_one_loop(edges: [(Point, Point)]) -> Bool {
  var next = Map.of_pairs(edges), at = edges[0].0, length = 0
  while next.swap_remove(at) is some(to) {
    at = to
    length += 1
  }

  length == edges.size
}

fn check_map() {
  map = PolygonMap(districts.polygons(:grid, 2_500))
  result = simplify_map(map, target: 49_750, max_bits: 512)
  reduced = result.map

  check(result.stop == :target_reached and reduced.vertex_count() == 49_750, "the map is halved")
  check(result.steps.size == 99_501 - 49_750, "each step removes one vertex")
  check(is_one_loop(coast(reduced)), "no gap opens")
  after = owners(reduced)
  check(
    owners(map).all((vertex, count) => count < 3 or after.get(vertex) == count),
    "the junctions stay",
  )
  for at, polygon in reduced.polygons {
    check(polygon.area() == map.polygons[at].area(), "each district keeps its area")
  }
}

fn main() {
  check_polygon()
  check_map()
}
