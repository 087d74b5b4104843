// Simplifies two districts that share a border.

import samearea { Point, Polygon, PolygonMap, simplify_map }

fn ring(corners: [(Int, Int)]) -> List<Point> { corners.map(((x, y)) => Point(x, y)) }

fn main() {
  north = Polygon(ring([(0, 0), (12, 12), (24, 12), (36, 0), (18, 60)]))
  south = Polygon(ring([(0, 0), (18, -30), (36, 0), (24, 12), (12, 12)]))
  map = PolygonMap([north, south])

  result = simplify_map(map, target: 5, max_bits: 64)

  for step in result.steps {
    (first, second) = step.removed
    Console.print("{first} and {second} became {step.added} in {step.rings}")
  }

  Console.print("stopped: {result.stop}")
  for district in result.map.polygons {
    Console.print("{district.outer()}, of area {district.area()}")
  }
}
