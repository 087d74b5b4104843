// A new point has to stay near the vertices that it replaces.

import math { tau }
import random
import samearea { Fraction, Point, Polygon, PolygonMap, simplify, simplify_map }
import ../bench/island { whole }
import ./plain { spot, squared_length }
import ./shapes { points }

// It's 23 m wide, in metres on a survey grid.
const house = """
  499978.033,5399998.802 500000,5400000 500000.708,5399987.019 499992.72,5399986.584
  499992.774,5399985.585 499990.777,5399985.476 499990.723,5399986.475 499984.732,5399986.148
  499984.459,5399991.14 499978.468,5399990.814
  """

test "a house doesn't grow a needle when the limit rules out its cheaper moves" {
  polygon = Polygon(points(house))
  result = simplify(polygon, target: 7, max_bits: 64)
  last = result.steps[2]
  expect last.removed == (polygon.outer()[8], polygon.outer()[9])
  expect last.added == points("137945484266429/275903000,21603188117932039/4000593500")[0]
  expect last.displacement == Fraction(23995815136371, 1600084000000)
  expect result.stop == :target_reached

  in_map = simplify_map(PolygonMap([polygon]), target: 7, max_bits: 64)
  expect in_map.map.polygons == [result.polygon] and in_map.stop == :target_reached
}

// Walls that are square, but for being rounded to millimetres, so opposite ones are nearly
// parallel.
fn surveyed_house(edit rng: random.Rng) -> List<Point> {
  var corners: List<(Int, Int)> = [(0, 0)], x = 0
  for _ in 0..4 {
    depth = 5_000 + rng.below(9_000)
    corners.push((x, depth))
    x += 2_000 + rng.below(6_000)
    corners.push((x, depth))
  }

  corners.push((x, 0))
  angle = rng.float() * tau
  corners.map(((along, back)) => {
    east = whole(F64(along) * angle.cos() - F64(back) * angle.sin())
    north = whole(F64(along) * angle.sin() + F64(back) * angle.cos())
    Point.of(Fraction(500_000_000 + east, 1_000), Fraction(5_400_000_000 + north, 1_000))
  })
}

test "no house gets a vertex that's off its plan" {
  set_time_limit(120s)
  var rng = random.new(1)
  for _ in 0..2_000 {
    polygon = Polygon(surveyed_house(edit rng)) catch _ { continue }
    corner = spot(polygon.outer()[0])
    for step in simplify(polygon, target: 5, max_bits: 64).steps {
      // A house is up to 35 m across.
      expect squared_length(corner, spot(step.added)).compare(Fraction(150 * 150)) < 0
    }
  }
}
