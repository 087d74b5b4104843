// Replays each result a step at a time, and judges every step by trying all the moves there were.

import random
import samearea { Point, Polygon, Step, Stop, simplify }
import ../bench/shapes/crowded
import ../bench/shapes/drawing { placed, turned }
import ./helpers/drawn { battlements, restarted, some_pins, tangle }
import ./helpers/moves { Measured, Move, all_moves }
import ./helpers/plain { Rings, Spot, area, edges, is_polygon, meet, spot }
import ./helpers/written

fn Move.applied(self, rings: Rings) -> Rings {
  var after = copy rings
  after[@ring][@at] = @added
  after[@ring].remove((@at + 1) % rings[@ring].size)
  after
}

// Most refused moves are settled by their new edges, which saves trying every pair.
fn Move.leaves_a_polygon(self, rings: Rings) -> Bool {
  is_crossed = rings.any(ring => edges(ring).any(((from, to)) => {
    not (@path.has(from) or @path.has(to))
      and (meet(@path[0], @added, from, to) or meet(@added, @path[3], from, to))
  }))

  not is_crossed and is_polygon(@applied(rings))
}

fn Move.step(self) -> Step {
  removed = (@path[1].point(), @path[2].point())
  Step { ring: @ring, removed, added: @added.point(), displacement: @displacement }
}

// The sort is stable, so ties stay in the order of `all_moves`.
fn best_move(rings: Rings, moves: [Move], pins: [Spot], max_bits: Size) -> Move? {
  var left = moves.filter(move => move.keeps(pins) and move.fits(max_bits))
  left.sort_with((a, b) => a.displacement.compare(b.displacement) < 0)
  left.first_where(move => not move.is_too_far() and move.leaves_a_polygon(rings))
}

fn true_reason(rings: Rings, moves: [Move], target: Int, pins: [Spot]) -> Stop {
  if rings.sum(ring => ring.size) <= target { return :target_reached }
  if rings.all(ring => ring.size == 3) { return :only_triangles }
  free = moves.filter(move => move.keeps(pins))
  if free.is_empty() { return :all_pinned }
  if not free.any(move => move.leaves_a_polygon(rings)) { return :would_cross }
  near = free.filter(move => not move.is_too_far())
  if near.any(move => move.leaves_a_polygon(rings)) { :fraction_limit } else { :too_far }
}

fn check(polygon: Polygon, target: Size, max_bits: Size, pinned: [Point]) {
  result = simplify(polygon, target, max_bits, pinned)
  pins = pinned.map(spot)
  var rings = polygon.rings.map(ring => ring.map(spot)), measured = Measured()
  areas = rings.map(ring => area(ring))
  for step in result.steps {
    expect rings.sum(ring => ring.size) > target
    moves = all_moves(rings, edit measured)
    best = best_move(rings, moves, pins, max_bits) else panic("no move was allowed")
    expect step == best.step()

    rings = best.applied(rings)
    expect rings.map(ring => area(ring)) == areas
  }

  expect result.polygon.rings == rings.map(ring => ring.map(each => each.point()))
  expect pins.all(pin => rings.any(ring => ring.has(pin)))
  left = all_moves(rings, edit measured)
  expect result.stop == true_reason(rings, left, target, pins)
  if result.stop != :target_reached { expect best_move(rings, left, pins, max_bits) is none }
}

// The odds in eight of pinning a vertex, one of which is drawn for each polygon.
const pin_odds: List<Size> = [0, 0, 1, 4]

test "every step is the cheapest allowed move, and the reason for stopping is true" (seed: u64) {
  set_time_limit(120s)
  var rng = random.new(seed)
  polygon = tangle(edit rng)
  pins = some_pins(edit rng, polygon.rings, pin_odds[rng.below(4)])
  check(polygon, target: rng.below(14), max_bits: [6, 8, 16, 60][rng.below(4)], pinned: pins)
}

test "ties are settled in order, wherever the rings start and whichever way they run" (seed: u64) {
  set_time_limit(120s)
  var rng = random.new(seed)
  polygon = restarted(edit rng, battlements(edit rng, 2))
  pins = some_pins(edit rng, polygon.rings, pin_odds[rng.below(4)])
  check(polygon, target: 0, max_bits: 24, pinned: pins)
}

test "long runs on large polygons agree with the model" {
  set_time_limit(120s)
  var rng = random.new(u64(each(0..4)))
  shape = if each(false, true) { battlements(edit rng, 14) } else { tangle(edit rng, 100) }
  polygon = restarted(edit rng, shape)
  expect polygon.vertex_count() >= 100
  pins = some_pins(edit rng, polygon.rings, odds: 1, out_of: 20)
  check(polygon, target: 0, max_bits: [12, 60][rng.below(2)], pinned: pins)
}

// Few random polygons depend on this. In each of these, a step changes an edge that another move
// is waiting for, or moves it into another move's way.
test "moves are judged by where the edges are now" {
  text = each(
    "0,0 1,0 2,2 7,2 13,0 13,10 13,13 3,8 8,10 1,1 2,7 6,12 0,13 | 9.5,6.5 9,5 10.5,5",
    "2,9 0,0 7,7 9,6 17,0 14,15 17,17 0,17 0,8 11,16 15,16 | 2.5,13.5 2,13.5 1.5,13 | 6,9 5.5,8 6.5,9",
    "4,4 1,7 0,0 11,0 9,8 11,7 11,11 0,11 2,7 9,6 9,2 | 5.5,2.5 6.5,2.5 5,2 1,1 | 2,8 2.5,8 2,7.5",
  )

  check(written.polygon(text), target: 0, max_bits: 60, pinned: [])
}

// The long edge comes to have more holes in its box than are searched one by one.
test "a long edge that swallows tooth after tooth agrees with the model" {
  set_time_limit(120s)
  rings = placed(turned(crowded.shape(:sawtooth, 18)[0], each((1, 0), (3, -7))))
  check(Polygon(rings[0], rings[1..]), target: 0, max_bits: 256, pinned: [])
}
