// Replays each result a step at a time, and judges every step by trying all the moves there were.

import random
import samearea { Fraction, Point, Polygon, Step, Stop, simplify }
import ./plain { Spot, along, area, is_polygon, over, sign, spot, surrounded }
import ./shapes { points, tangle }

type Rings = List<List<Spot>>

data Move { ring: Size, at: Size, path: List<Spot>, added: Spot }

// The points on the lines ab and cd that keep the area, and the middle of ad if that does.
fn new_spots(a: Spot, b: Spot, c: Spot, d: Spot) -> List<Spot> {
  wanted = area([a, b, c, d])
  if sign(area([b, c, d])) == 0 { return [b] }
  if sign(area([a, b, c])) == 0 { return [c] }
  if sign(wanted) == 0 { return [along(a, d, Fraction(1, 2))] }
  [(a, b), (d, c)].filter_map(((end, toward)) => {
    whole = area([a, toward, d])
    if sign(whole) == 0 { none } else { some(along(end, toward, over(wanted, whole))) }
  })
}

fn all_moves(rings: Rings) -> List<Move> {
  var moves = List<Move>()
  for ring, spots in rings {
    if spots.size == 3 { continue }
    for at in 0..spots.size {
      path = List.filled_by(4, k => spots[(at + k - 1).floor_mod(spots.size)])
      for added in new_spots(path[0], path[1], path[2], path[3]) {
        moves.push(Move { ring, at, path, added })
      }
    }
  }

  moves
}

fn Move.applied(self, rings: Rings) -> Rings {
  var after = copy rings
  after[@ring][@at] = @added
  after[@ring].remove((@at + 1) % rings[@ring].size)
  after
}

fn Move.displacement(self) -> Fraction { surrounded(@path + [@added]) }

fn Move.keeps(self, pins: [Spot]) -> Bool {
  @path[1..3].all(gone => gone == @added or not pins.has(gone))
}

fn Move.fits(self, max_bits: Int) -> Bool {
  parts = [@added.x.numerator, @added.x.denominator, @added.y.numerator, @added.y.denominator]
  parts.all(part => part.magnitude.shr(max_bits).is_zero())
}

fn Move.matches(self, step: Step) -> Bool {
  @ring == step.ring
    and (@path[1].point(), @path[2].point()) == step.removed
    and @added.point() == step.added
}

fn true_reason(rings: Rings, target: Int, pins: [Spot]) -> Stop {
  if rings.sum(ring => ring.size) <= target { return :target_reached }
  if rings.all(ring => ring.size == 3) { return :only_triangles }
  moves = all_moves(rings).filter(move => move.keeps(pins))
  if moves.is_empty() { return :all_pinned }
  if moves.any(move => is_polygon(move.applied(rings))) { :fraction_limit } else { :would_cross }
}

fn check(polygon: Polygon, target: Size, max_bits: Size, pinned: [Point]) {
  result = simplify(polygon, target, max_bits, pinned)
  pins = pinned.map(spot)
  var rings = polygon.rings.map(ring => ring.map(spot))
  areas = rings.map(ring => area(ring))
  for step in result.steps {
    expect rings.sum(ring => ring.size) > target
    moves = all_moves(rings).filter(move => move.keeps(pins) and move.fits(max_bits))
    made =
      moves.first_where(move => move.matches(step)) else panic("the step isn't an allowed move")
    expect made.displacement() == step.displacement
    cheaper = moves.filter(move => move.displacement().compare(step.displacement) < 0)
    expect not cheaper.any(move => is_polygon(move.applied(rings)))

    rings = made.applied(rings)
    expect is_polygon(rings)
    expect rings.map(ring => area(ring)) == areas
  }

  expect result.polygon.rings == rings.map(ring => ring.map(each => each.point()))
  expect pins.all(pin => rings.any(ring => ring.has(pin)))
  expect result.stop == true_reason(rings, target, pins)
  if result.stop != :target_reached {
    left = all_moves(rings).filter(move => move.keeps(pins) and move.fits(max_bits))
    expect not left.any(move => is_polygon(move.applied(rings)))
  }
}

test "every step is the cheapest allowed move, and the reason for stopping is true" (seed: u64) {
  set_time_limit(120s)
  var rng = random.new(seed)
  polygon = tangle(edit rng)
  pin_odds = [0, 0, 1, 4][rng.below(4)]
  pins = polygon.rings.join([]).filter(_ => rng.below(8) < pin_odds)
  check(polygon, target: rng.below(14), max_bits: [6, 8, 16, 60][rng.below(4)], pinned: pins)
}

// Few random polygons depend on this. In each of these, a step changes an edge that another move
// is waiting for, or moves it into another move's way.
test "moves are judged by where the edges are now" {
  text = each(
    "0,0 1,0 2,2 7,2 13,0 13,10 13,13 3,8 8,10 1,1 2,7 6,12 0,13 | 9.5,6.5 9,5 10.5,5",
    "2,9 0,0 7,7 9,6 17,0 14,15 17,17 0,17 0,8 11,16 15,16 | 2.5,13.5 2,13.5 1.5,13 | 6,9 5.5,8 6.5,9",
    "4,4 1,7 0,0 11,0 9,8 11,7 11,11 0,11 2,7 9,6 9,2 | 5.5,2.5 6.5,2.5 5,2 1,1 | 2,8 2.5,8 2,7.5",
  )

  rings = text.split('|').map(points)
  check(Polygon(rings[0], rings[1..]), target: 0, max_bits: 60, pinned: [])
}
