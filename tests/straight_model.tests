// Compares dropping the vertices on straight sides with a slow model, and with simplifying.

import random
import samearea {
  Point, Polygon, PolygonMap, drop_straight_vertices, drop_straight_vertices_in_map, simplify,
  simplify_map,
}
import ./helpers/drawn { patchwork, some_pins, subdivided, tangle }
import ./helpers/plain { Rings, Spot, areas, contacts, is_on, junctions, spot, spots }

fn without_straight(ring: [Spot], spared: [Spot]) -> List<Spot> {
  var left = List<Spot>()
  for at, vertex in ring {
    is_straight = is_on(ring[(at - 1).floor_mod(ring.size)], ring[(at + 1) % ring.size], vertex)
    if spared.has(vertex) or not is_straight { left.push(vertex) }
  }

  left
}

fn modeled(map: [Rings], spared: [Spot]) -> List<Rings> {
  map.map(rings => rings.map(ring => without_straight(ring, spared)))
}

fn check_polygon(polygon: Polygon, pins: [Point]) {
  result = drop_straight_vertices(polygon, pins)
  expect spots(PolygonMap([result])) == modeled(spots(PolygonMap([polygon])), pins.map(spot))
  expect drop_straight_vertices(result, pins) == result
  expect simplify(polygon, result.vertex_count(), 999, pins).polygon == result
  expect drop_straight_vertices_in_map(PolygonMap([polygon]), pins).polygons == [result]
}

fn check_map(map: PolygonMap, pins: [Point]) {
  result = drop_straight_vertices_in_map(map, pins)
  (before, after) = (spots(map), spots(result))
  expect after == modeled(before, pins.map(spot) + junctions(before).keys())
  expect (areas(after), junctions(after), contacts(after))
    == (areas(before), junctions(before), contacts(before))
  expect drop_straight_vertices_in_map(result, pins) == result
  expect simplify_map(map, result.vertex_count(), 999, pins).map == result
}

test "a polygon loses just the unpinned vertices on its straight sides" (seed: u64) {
  set_time_limit(120s)
  var rng = random.new(seed)
  for polygon in subdivided(edit rng, PolygonMap([tangle(edit rng)])).polygons {
    check_polygon(polygon, some_pins(edit rng, polygon.rings, odds: rng.below(3)))
  }
}

test "a map loses those too, apart from junctions, and keeps its borders" (seed: u64) {
  set_time_limit(120s)
  var rng = random.new(seed)
  map = subdivided(edit rng, patchwork(edit rng))
  check_map(map, some_pins(edit rng, map.rings(), odds: rng.below(3)))
}

test "junctions on straight sides are common in those maps" {
  var rng = random.new(1)
  maps = List.filled_by(20, _ => spots(subdivided(edit rng, patchwork(edit rng))))
  expect maps.count(map => modeled(map, []) != modeled(map, junctions(map).keys())) >= 10
}
