// A new point has to stay near the vertices that it replaces.

import math { tau }
import random
import samearea {
  Fraction, Point, Polygon, PolygonMap, Simplified, SimplifiedMap, Stop, simplify, simplify_map,
}
import ../bench/shapes/drawing { whole }
import ./helpers/plain { spot, squared_length }
import ./helpers/written { points, square }

// It's 23 m wide, in metres on a survey grid.
const house = """
  499978.033,5399998.802 500000,5400000 500000.708,5399987.019 499992.72,5399986.584
  499992.774,5399985.585 499990.777,5399985.476 499990.723,5399986.475 499984.732,5399986.148
  499984.459,5399991.14 499978.468,5399990.814
  """

test "a house doesn't grow a needle when the limit rules out its cheaper moves" {
  polygon = Polygon(points(house))
  result = simplify(polygon, target: 7, max_bits: 64)
  last = result.steps[2]
  expect last.removed == (polygon.outer()[8], polygon.outer()[9])
  expect last.added == points("137945484266429/275903000,21603188117932039/4000593500")[0]
  expect last.displacement == Fraction(23995815136371, 1600084000000)
  expect result.stop == :target_reached

  in_map = simplify_map(PolygonMap([polygon]), target: 7, max_bits: 64)
  expect in_map.map.polygons == [result.polygon] and in_map.stop == :target_reached
}

test "the house's steps that aren't too far are still made" {
  (tight, loose) =
    (simplify(Polygon(points(house)), 7, 64), simplify(Polygon(points(house)), 7, 256))
  expect tight.steps[..2] == loose.steps[..2]
  expect loose.steps.map(step => step.added) == points("""
    1000676800767153/2001374750,43229588068612131/8005499000
    10004739506722303/20009753500,216104785778119153/40019507000
    2132635116617255211699/4265355678960500,46065723475321721344089/8530711357921000
    """)
}

// Reduces a ring whose first and last vertices are pinned to a triangle, if it can.
fn capped(text: Str, max_bits: Size = 64) -> Simplified {
  ring = points(text)
  simplify(Polygon(ring), target: 3, max_bits: max_bits, pins: [ring[0], ring[3]])
}

test "exactly twice the longest edge isn't too far" {
  result = capped("0,0 0,4 5,4 2,0")
  expect result.polygon.outer() == points("0,0 0,14 2,0")
  expect result.steps[0].displacement == Fraction(100, 7) and result.stop == :target_reached
}

test "the longest edge counts even if it isn't the middle one" {
  (ring, reduced) =
    each(("0,0 0,10 2,10 1,0", "0,0 0,30 1,0"), ("1,0 2,10 0,10 0,0", "1,0 4,30 0,0"))

  result = capped(ring)
  expect result.polygon.outer() == points(reduced)
  expect result.steps.map(step => step.displacement) == [Fraction(40, 3)]
}

test "a point can be too far for a longest edge that isn't the middle one" {
  result = capped("0,0 0,10 3,10 1,0")
  expect result.steps.is_empty() and result.stop == :too_far
}

test "the pair's other point is used if the first is too far" {
  expect capped("2,0 5,4 0,4 0,0").polygon.outer() == points("2,0 0,14 0,0")
}

test "the limit is the reason only if a higher one would allow a step" {
  (ring, max_bits, stop) = each(
    ("0,0 0,4 5,4 2,0", 3, Stop.fraction_limit),
    ("0,0 0,4 5,4 19/10,0", 64, Stop.too_far),
    ("0,0 0,4 5,4 1,0", 3, Stop.too_far),
  )

  result = capped(ring, max_bits)
  expect result.steps.is_empty() and result.stop == stop
}

test "a point is too far by however little, even where floats can't tell" {
  expect capped("0,0 0,4 5,4 1.{"9".repeat(40)},0", max_bits: 999).stop == :too_far
}

const funnel = "0,0 0,4 5,4 1,0"

test "a move that would cross is refused for that, even if it's too far as well" {
  (side, stop) = each((100, Stop.too_far), (8, Stop.would_cross))
  frame = square(-side, -side, 2 * side)
  (polygon, pins) = (Polygon(frame, [points(funnel)]), frame + points("0,0 1,0"))
  expect simplify(polygon, 7, 64, pins) == Simplified { polygon, steps: [], stop }

  map = PolygonMap([polygon, Polygon(points(funnel))])
  expect simplify_map(map, 7, 64, pins) == SimplifiedMap { map, steps: [], stop }
}

test "a move that's too far doesn't hide one that's only over the limit" {
  frame = square(-100, -100, 200)
  polygon = Polygon(frame, [points(funnel), points("20,0 20,20 45,20 33,0")])
  pins = frame + points("0,0 1,0 20,0 33,0")
  expect simplify(polygon, 7, 7, pins) == Simplified { polygon, steps: [], stop: :fraction_limit }

  result = simplify(polygon, 7, 64, pins)
  expect result.polygon.holes() == [points(funnel), points("20,0 20,760/13 33,0")]
  expect result.stop == :too_far
}

// Walls that are square, but for being rounded to millimetres, so opposite ones are nearly
// parallel.
fn surveyed_house(edit rng: random.Rng) -> List<Point> {
  var corners: List<(Int, Int)> = [(0, 0)], x = 0
  for _ in 0..4 {
    depth = 5_000 + rng.below(9_000)
    corners.push((x, depth))
    x += 2_000 + rng.below(6_000)
    corners.push((x, depth))
  }

  corners.push((x, 0))
  angle = rng.float() * tau
  corners.map(((along, back)) => {
    east = whole(F64(along) * angle.cos() - F64(back) * angle.sin())
    north = whole(F64(along) * angle.sin() + F64(back) * angle.cos())
    Point.of(Fraction(500_000_000 + east, 1_000), Fraction(5_400_000_000 + north, 1_000))
  })
}

test "no house gets a vertex that's off its plan" {
  set_time_limit(120s)
  var rng = random.new(1)
  for _ in 0..2_000 {
    polygon = Polygon(surveyed_house(edit rng)) catch _ { continue }
    corner = spot(polygon.outer()[0])
    for step in simplify(polygon, target: 5, max_bits: 64).steps {
      // A house is up to 35 m across.
      expect squared_length(corner, spot(step.added)).compare(Fraction(150 * 150)) < 0
    }
  }
}
