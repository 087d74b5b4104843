import ../tests/helpers/plain { Spot, area, spot, surrounded }
import ../tests/helpers/written { points }
import ./segments { folds_back, touches }

// Describes each move as its new point and its displacement.
fn moves(path: Str) -> Text {
  [a, b, c, d] = points(path) else panic("a window has four points")
  window = Window(a, b, c, d)
  offered = Placement.all.filter(placement => window.offers(placement))
  offered.map(at => "{window.new_point(at)} {window.displacement(at).fraction()}").join(", ")
}

test moves {
  "0,0 1,1 2,1 3,0" => "(4/3, 4/3) 1/4, (5/3, 4/3) 1/4"
  "0,0 1,0 1,1 2,1" => "(1, 1/2) 1/2"
  "0,0 1,1 2,1 5,1" => "(1, 1) 0"
  "0,0 1,0 2,0 3,0" => "(1, 0) 0"
  "0,0 1,1 2,2 3,0" => ""
  "0,0 2,0 3,2 4,0" => "(7/2, 1) 4/3"
}

// Small numbers, so that parallel and collinear edges are common.
type Coordinate = Int where -6 <= it <= 6
type Denominator = Int where 1 <= it <= 3
data Sample { x: Coordinate, y: Coordinate, denominator: Denominator }

fn Sample.point(self) -> Point {
  Point.of(Fraction(@x, @denominator), Fraction(@y, @denominator))
}

// Whether the path could be part of a polygon.
fn is_simple(a: Point, b: Point, c: Point, d: Point) -> Bool {
  a != b and c != d and not (touches(a, b, c, d) or folds_back(a, b, c) or folds_back(b, c, d))
}

test "a move keeps the area, and displaces what it says" (samples: [Sample; 4]) {
  [a, b, c, d] = samples.map(sample => sample.point()) else panic("there are four")
  if not is_simple(a, b, c, d) { return }
  window = Window(a, b, c, d)
  path = [a, b, c, d].map(spot)
  for placement in Placement.all.filter(placement => window.offers(placement)) {
    e = spot(window.new_point(placement))
    expect area([path[0], e, path[3]]) == area(path)
    expect window.displacement(placement).fraction() == surrounded(path + [e])
  }
}

test "no other point that keeps the area displaces less" (samples: [Sample; 4], shift: i8) {
  [a, b, c, d] = samples.map(sample => sample.point()) else panic("there are four")
  if not is_simple(a, b, c, d) { return }
  window = Window(a, b, c, d)
  offered = Placement.all.filter(placement => window.offers(placement))
  first = offered.first() else return
  e = spot(window.new_point(first))
  share = Fraction(shift, 32)
  other = Spot { x: e.x.add(d.x().sub(a.x()).mul(share)), y: e.y.add(d.y().sub(a.y()).mul(share)) }
  ground = surrounded([a, b, c, d].map(spot) + [other])
  expect offered.any(placement => window.displacement(placement).fraction().compare(ground) <= 0)
}

test "displacements that round to one float are still told apart" {
  huge = Integer.from_int(10).pow(each(30, 400))
  one = Integer.from_int(1)
  expect Displacement(huge, one).compare(Displacement(huge.add_int(1), one)) == -1
  expect Displacement(one, huge).compare(Displacement(one, huge.add_int(1))) == 1
  expect Displacement(huge, huge).compare(Displacement(one, one)) == 0
}
