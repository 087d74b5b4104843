// Replays a map's result a step at a time, and judges every step by trying all the moves there
// were.

import random
import samearea { MapRing, MapStep, Point, PolygonMap, Stop, simplify, simplify_map }
import ./helpers/drawn { battlements, patchwork, restarted, some_pins, tangle }
import ./helpers/moves { Measured, Move, all_moves }
import ./helpers/plain {
  Rings, Spot, areas, clash, contacts, edges, is_polygon, junctions, spot, spots,
}

fn vertices(map: [Rings]) -> Set<Spot> { Set.of(map.join([]).join([])) }

// Of the vertices that go, the first in the ring's own order gives its place to a new point.
fn applied_to_ring(move: Move, ring: [Spot]) -> List<Spot> {
  gone = move.path[1..3].filter(vertex => vertex != move.added)
  edges(ring).filter_map(((vertex, next)) => {
    if not gone.has(vertex) {
      some(vertex)
    } else if gone.has(next) {
      some(move.added)
    } else {
      none
    }
  })
}

fn applied(move: Move, map: [Rings]) -> List<Rings> {
  map.map(rings => rings.map(ring => applied_to_ring(move, ring)))
}

fn leaves_a_map(move: Move, map: [Rings]) -> Bool {
  if move.added != move.path[1] and vertices(map).has(move.added) { return false }
  after = applied(move, map)
  for at, rings in after {
    if rings == map[at] { continue }
    if not is_polygon(rings) { return false }
    if (after[..at] + after[at + 1..]).any(other => clash(rings, other)) { return false }
  }

  true
}

fn best_move(map: [Rings], moves: [Move], max_bits: Size) -> Move? {
  var left = moves.filter(move => move.fits(max_bits))
  left.sort_with((a, b) => a.displacement.compare(b.displacement) < 0)
  left.first_where(move => not move.is_too_far() and leaves_a_map(move, map))
}

fn step_of(move: Move, map: [Rings]) -> MapStep {
  var rings = List<MapRing>()
  for polygon, after in applied(move, map) {
    for ring, spots in after {
      if spots != map[polygon][ring] { rings.push(MapRing { polygon, ring }) }
    }
  }

  removed = (move.path[1].point(), move.path[2].point())
  MapStep { rings, removed, added: move.added.point(), displacement: move.displacement }
}

fn true_reason(map: [Rings], free: [Move], target: Int) -> Stop {
  if vertices(map).size <= target { return :target_reached }
  if map.join([]).all(ring => ring.size == 3) { return :only_triangles }
  if free.is_empty() { return :all_pinned }
  if not free.any(move => leaves_a_map(move, map)) { return :would_cross }
  near = free.filter(move => not move.is_too_far())
  if near.any(move => leaves_a_map(move, map)) { :fraction_limit } else { :too_far }
}

fn check(input: PolygonMap, target: Size, max_bits: Size, pinned: [Point]) {
  result = simplify_map(input, target, max_bits, pinned)
  var map = spots(input), measured = Measured()
  kept = (areas(map), junctions(map), contacts(map))
  pins = pinned.map(spot) + junctions(map).keys()
  for done, step in result.steps {
    expect vertices(map).size == input.vertex_count() - done and vertices(map).size > target
    free = all_moves(map.join([]), edit measured).filter(move => move.keeps(pins))
    best = best_move(map, free, max_bits) else panic("no move was allowed")
    expect step == step_of(best, map)

    map = applied(best, map)
    expect (areas(map), junctions(map), contacts(map)) == kept
  }

  expect spots(result.map) == map and vertices(map).has_all(Set.of(pins))
  left = all_moves(map.join([]), edit measured).filter(move => move.keeps(pins))
  expect result.stop == true_reason(map, left, target)
  if result.stop != :target_reached { expect best_move(map, left, max_bits) is none }
}

test "every step is the cheapest allowed move in the map, and the reason is true" (seed: u64) {
  set_time_limit(120s)
  var rng = random.new(seed)
  map = patchwork(edit rng)
  pins = some_pins(edit rng, map.rings(), odds: [0, 0, 0, 2][rng.below(4)])
  check(map, target: rng.below(16), max_bits: [6, 8, 16, 60][rng.below(4)], pinned: pins)
}

test "long runs on large maps agree with the model" {
  set_time_limit(120s)
  var rng = random.new(u64(each(0..6)))
  map = patchwork(edit rng, 70)
  expect map.vertex_count() >= 70 and map.polygons.size > 5
  check(map, target: 0, max_bits: [12, 60][rng.below(2)], pinned: [])
}

test "a map of one polygon is simplified just as the polygon is" (seed: u64) {
  set_time_limit(120s)
  var rng = random.new(seed)
  shape = if rng.below(2) == 0 { battlements(edit rng, 3) } else { tangle(edit rng) }
  polygon = restarted(edit rng, shape)
  (target, max_bits) = (rng.below(14), [6, 8, 16, 60][rng.below(4)])
  pins = some_pins(edit rng, polygon.rings, odds: 1)
  alone = simplify(polygon, target, max_bits, pins)
  in_map = simplify_map(PolygonMap([polygon]), target, max_bits, pins)
  expect in_map.map.polygons == [alone.polygon] and in_map.stop == alone.stop
  expect in_map.steps == alone.steps.map(step => MapStep {
    rings: [MapRing { polygon: 0, ring: step.ring }],
    removed: step.removed,
    added: step.added,
    displacement: step.displacement,
  })
}
