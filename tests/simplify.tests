import samearea { BadRequest, Fraction, Point, Polygon, Position, Simplified, Step, simplify }
import ./helpers/written { points, square }

const hill = "0,0 12,12 24,12 36,0 18,-30"
const fence = "0,0 6,-1 12,0 13,5 12,9 7,10 3,9 -1,6"
const pond = "4,3 7,3 8,5 6,6 4,5"

test "the move that displaces the least is made, and reported" {
  result = simplify(Polygon(points(hill)), target: 4, max_bits: 64)
  expect result.polygon.outer() == points("0,0 16,16 36,0 18,-30")
  removed = (Point(12, 12), Point(24, 12))
  expect result.steps
    == [Step { ring: 0, removed, added: Point(16, 16), displacement: Fraction(36) }]
  expect result.stop == :target_reached
}

test "a polygon that's already within the target is left alone" {
  polygon = Polygon(points(hill))
  expect simplify(polygon, target: each(5, 99), max_bits: 64)
    == Simplified { polygon, steps: [], stop: :target_reached }
}

test "vertices on straight sides go first, and cost nothing" {
  result = simplify(Polygon(points("1,0 2,0 3,0 3,1 3,3 0,3 0,0")), target: 4, max_bits: 64)
  expect result.polygon.outer() == points("3,0 3,3 0,3 0,0")
  expect result.steps.all(step => step.displacement == Fraction(0))
}

test "a Z with equal halves becomes the point midway between its ends" {
  polygon = Polygon(points("0,0 2,0 2,2 4,2 4,9 0,9"))
  result = simplify(polygon, target: 5, max_bits: 64, pins: points("0,0 4,2 4,9 0,9"))
  removed = (Point(2, 0), Point(2, 2))
  expect result.steps == [Step { ring: 0, removed, added: Point(2, 1), displacement: Fraction(2) }]
  expect result.stop == :target_reached
}

test "simplifying in stages gives the same steps as doing it at once" {
  (field, pins) = (Polygon(points(fence), [points(pond)]), points("0,0"))
  first = simplify(field, 11, 64, pins)
  second = simplify(first.polygon, 9, 64, pins)
  at_once = simplify(field, 9, 64, pins)
  expect at_once.steps.size == 4 and first.steps + second.steps == at_once.steps
  expect second.polygon == at_once.polygon
}

test "a ring never has fewer than three vertices" {
  polygon = Polygon(square(0, 0, 90), [square(40, 40, 2)])
  result = simplify(polygon, target: 0, max_bits: 64)
  expect result.polygon.rings.map(ring => ring.size) == [3, 3]
  expect result.polygon.ring_area(0) == Fraction(8100)
    and result.polygon.ring_area(1) == Fraction(4)
  expect result.stop == :only_triangles
  expect simplify(polygon, target: 6, max_bits: 64).stop == :target_reached
}

test "the other point is used if the best one would leave a hole outside" {
  result = simplify(Polygon(points(hill), [points("23,11 24,11 23,11.5")]), target: 7, max_bits: 64)
  expect result.polygon.outer() == points("0,0 20,16 36,0 18,-30")
}

test "a thin frame can't be simplified" {
  polygon = Polygon(square(0, 0, 20), [square(1, 1, 18)])
  expect simplify(polygon, target: 6, max_bits: 64)
    == Simplified { polygon, steps: [], stop: :would_cross }
}

test "a pinned vertex stays, so a dearer move is made" {
  result = simplify(Polygon(points(hill)), target: 4, max_bits: 64, pins: points("12,12 12,12"))
  expect result.polygon.outer().has(Point(12, 12)) and result.stop == :target_reached
  expect result.steps[0].displacement.compare(Fraction(36)) > 0
}

test "a vertex between two pins is dropped only if it's on a straight side" {
  pins = square(0, 0, 4)
  result = simplify(Polygon(points("0,0 2,0 4,0 5,2 4,4 0,4")), target: 0, max_bits: 64, pins: pins)
  expect result.polygon.outer() == points("0,0 4,0 5,2 4,4 0,4")
  expect result.stop == :all_pinned
}

test "a pin on a straight side is kept" {
  result =
    simplify(Polygon(points("0,0 2,0 4,0 0,4")), target: 3, max_bits: 64, pins: points("2,0"))
  expect result.polygon.outer().has(Point(2, 0))
}

test "a pin on a hole is kept" {
  field = Polygon(points(fence), [points(pond)])
  result = simplify(field, target: 12, max_bits: 64, pins: points("6,6"))
  removed = (Point(4, 5), Point(4, 3))
  added = Point.of(Fraction(8, 3), Fraction(3))
  expect result.steps == [Step { ring: 1, removed, added, displacement: Fraction(8, 5) }]
  expect result.polygon.holes() == [points("7,3 8,5 6,6 8/3,3")]
}

test "a pin has to be a vertex" {
  expect simplify(
    Polygon(points(hill)),
    target: 9,
    max_bits: 64,
    pins: points("0,0 6,6"),
  ) fails :pin_is_not_a_vertex(_)
}

test "a move whose point is over the limit is passed over for one that fits" {
  polygon = Polygon(points("0,0 1,1 2,1 3,0 3,-2 0,-2"))
  expect simplify(polygon, target: 5, max_bits: 3).steps[0].added == points("4/3,4/3")[0]
  expect simplify(polygon, target: 5, max_bits: 2).steps[0].added == points("0,1/2")[0]
}

test "the limit is named as the reason only if a higher one would help" {
  polygon = Polygon(square(-3, -3, 6))
  expect simplify(polygon, target: 3, max_bits: 3).stop == :fraction_limit
  expect simplify(polygon, target: 3, max_bits: 4).stop == :target_reached
  frame = Polygon(square(-7, -7, 14), [square(-6, -6, 12)])
  expect simplify(frame, target: 6, max_bits: 3).stop == :would_cross
}

test "a polygon that's already over the limit is refused" {
  polygon = Polygon(square(0, 0, 7), [points("1,1 2,1 1,9/8")])
  expect simplify(polygon, target: 99, max_bits: 3) fails :vertex_over_limit(Position {
    ring: 1,
    vertex: 2,
  })
}

test "of several faults, the first vertex over the limit is named, or else the first stray pin" {
  polygon = Polygon(square(0, 0, 7), [points("1,1 2,1 1,9/8"), points("4,4 41/8,4 4,41/8")])
  pins = points("0,0 5,5 3,3")
  expect simplify(polygon, 99, 3, pins) fails :vertex_over_limit(Position { ring: 1, vertex: 2 })
  expect simplify(polygon, 99, 6, pins) fails BadRequest.pin_is_not_a_vertex(Point(5, 5))
}

test "of equal moves, the one in the earliest ring and at the earliest vertex is made" {
  polygon = Polygon(square(0, 0, 99), [square(60, 60, 2), square(30, 30, 2)])
  step = simplify(polygon, target: 11, max_bits: 64).steps[0]
  expect step.ring == 1 and step.removed == (Point(60, 60), Point(62, 60))
  expect step.added == Point(60, 58)
}

test "shapes too large or too small for floats are simplified in the same way" {
  zeros = "0".repeat(400)
  scale = Fraction.parse(each("1{zeros}", "1/1{zeros}")) else panic("it's a fraction")
  rings = [points(hill), points("23,11 24,11 23,11.5")].map(ring => scaled(ring, scale))
  result = simplify(Polygon(rings[0], rings[1..]), target: 7, max_bits: 2000)
  expect result.polygon.outer() == scaled(points("0,0 20,16 36,0 18,-30"), scale)
}

fn scaled(ring: [Point], scale: Fraction) -> List<Point> {
  ring.map(each => Point.of(each.x().mul(scale), each.y().mul(scale)))
}

test "a bad request says what's wrong" {
  expect "{BadRequest.pin_is_not_a_vertex(Point(6, 6))}"
    == "the pin (6, 6) isn't a vertex of the polygon"
  expect "{BadRequest.vertex_over_limit(Position { ring: 1, vertex: 2 })}"
    == "vertex 2 of ring 1 already has a fraction that's longer than max_bits"
}
