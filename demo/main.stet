// Simplifies a field with a pond in it. The gate at (0, 0) mustn't move.

import samearea { Point, Polygon, simplify }

fn ring(corners: [(Int, Int)]) -> List<Point> { corners.map(((x, y)) => Point(x, y)) }

fn main() {
  fence = ring([(0, 0), (6, -1), (12, 0), (13, 5), (12, 9), (7, 10), (3, 9), (-1, 6)])
  pond = ring([(4, 3), (7, 3), (8, 5), (6, 6), (4, 5)])
  field = Polygon(fence, [pond])

  result = simplify(field, target: 9, max_bits: 64, pins: [Point(0, 0)])

  for step in result.steps {
    (first, second) = step.removed
    Console.print("{first} and {second} became {step.added}, displacing {step.displacement}")
  }

  Console.print("stopped: {result.stop}")
  Console.print("fence: {result.polygon.outer()}")
  Console.print("area: {field.area()} before, {result.polygon.area()} after")
}
