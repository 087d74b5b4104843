// Times dropping the vertices on straight sides, against simplifying to the same count.

import samearea {
  Fraction, Point, Polygon, PolygonMap, drop_straight_vertices, drop_straight_vertices_in_map,
  simplify, simplify_map,
}
import ./districts { Plan }
import ./drawn
import ./island

pub type Shape =
  | coast
  | square
  | ponds
  | comb  // Its teeth are long, slanted and close together.

// A polygon of about this many vertices, at least half of which are on straight sides.
pub fn polygon(shape: Shape, vertices: Size) -> Polygon {
  size = vertices / 2
  rings: List<List<Point>> = match shape {
    :coast => [island.coast(size)]
    :square => drawn.rings(:square, :straight, false, size)
    :ponds => drawn.rings(:square_with_ponds, :battlements, true, size)
    :comb => [comb(size / 2)]
  }

  with_midpoints(rings)
}

// A map of about this many districts, with a vertex added in the middle of each edge.
pub fn map(plan: Plan, count: Size) -> PolygonMap {
  polygons = districts.polygons(plan, count).map(district => with_midpoints(district.rings))
  PolygonMap(polygons) catch clash { panic("{clash}") }
}

fn comb(teeth: Size) -> List<Point> {
  length = 4 * teeth
  var ring: List<Point> = [Point(2 * teeth, -2), Point(0, -2)]
  for at in 0..teeth {
    ring.extend([Point(2 * at, 0), Point(2 * at + length, length)])
  }

  ring + [Point(2 * teeth, 0)]
}

fn with_midpoints(rings: [List<Point>]) -> Polygon {
  half = Fraction(1, 2)
  longer = rings.map(ring => {
    var points = List<Point>()
    for at, from in ring {
      to = ring[(at + 1) % ring.size]
      points.extend([
        from,
        Point.of(from.x().add(to.x()).mul(half), from.y().add(to.y()).mul(half)),
      ])
    }

    points
  })

  Polygon(longer[0], longer[1..]) catch flaw { panic("{flaw}") }
}

// These two return the time to simplify, and then the time to drop the same vertices.
pub fn polygon_times(input: Polygon) -> (Duration, Duration) {
  start = Clock.monotonic()
  dropped = drop_straight_vertices(input) catch problem { panic("{problem}") }
  middle = Clock.monotonic()
  simplified = simplify(input, dropped.vertex_count(), 64) catch problem { panic("{problem}") }
  end = Clock.monotonic()
  if dropped != simplified.polygon { panic("the two calls should give the same polygon") }
  (end - middle, middle - start)
}

pub fn map_times(input: PolygonMap) -> (Duration, Duration) {
  start = Clock.monotonic()
  dropped = drop_straight_vertices_in_map(input) catch problem { panic("{problem}") }
  took = Clock.monotonic() - start
  target = dropped.vertex_count()
  middle = Clock.monotonic()
  simplified = simplify_map(input, target, 64) catch problem { panic("{problem}") }
  end = Clock.monotonic()
  if dropped != simplified.map { panic("the two calls should give the same map") }
  (end - middle, took)
}

fn main() -> u8 {
  [name, number] = Env.args() else return usage()
  size = Size.of(number.to_int() else return usage()) else return usage()
  (simplifying, dropping) = if Shape.from_name("{name}") is some(shape) {
    polygon_times(polygon(shape, size))
  } else {
    map_times(map(Plan.from_name("{name}") else return usage(), size))
  }

  Console.print("dropped in {dropping}, and simplified in {simplifying}")
  0
}

fn usage() -> u8 {
  Log.line("usage: straight SHAPE VERTICES, or straight PLAN DISTRICTS")
  2
}
