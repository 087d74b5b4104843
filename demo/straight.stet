// Drops the vertices on the straight sides of a plot, and then of a map.

import samearea {
  Point, Polygon, PolygonMap, drop_straight_vertices, drop_straight_vertices_in_map,
}

fn ring(corners: [(Int, Int)]) -> List<Point> { corners.map(((x, y)) => Point(x, y)) }

fn main() {
  west = Polygon(ring([(0, 0), (2, 0), (4, 0), (4, 2), (4, 4), (0, 4)]))
  east = Polygon(ring([(4, 0), (8, 0), (8, 4), (4, 4), (4, 2)]))

  alone = drop_straight_vertices(west, pins: [Point(2, 0)])
  Console.print("alone: {alone.outer()}")

  map = drop_straight_vertices_in_map(PolygonMap([west, east]))
  for district in map.polygons { Console.print("in the map: {district.outer()}") }
}
