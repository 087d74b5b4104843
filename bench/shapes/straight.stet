// Shapes with a vertex in the middle of each edge, for dropping the vertices on straight sides.

import samearea { Fraction, Point, Polygon, PolygonMap }
import ./districts { Plan }
import ./island
import ./regular

pub type Shape =
  | coast
  | square
  | ponds
  | slanted_comb  // Its teeth are long and close together.

// A polygon of about this many vertices, at least half of which are on straight sides.
pub fn polygon(shape: Shape, vertices: Size) -> Polygon {
  size = vertices / 2
  rings: List<List<Point>> = match shape {
    :coast => [island.coast(size)]
    :square => regular.rings(:square, :straight, false, size)
    :ponds => regular.rings(:square_with_ponds, :battlements, true, size)
    :slanted_comb => [slanted_comb(size / 2)]
  }

  with_midpoints(rings)
}

// A map of about this many districts, with a vertex added in the middle of each edge.
pub fn map(plan: Plan, count: Size) -> PolygonMap {
  polygons = districts.polygons(plan, count).map(district => with_midpoints(district.rings))
  PolygonMap(polygons) catch clash { panic("{clash}") }
}

fn slanted_comb(teeth: Size) -> List<Point> {
  length = 4 * teeth
  var ring: List<Point> = [Point(2 * teeth, -2), Point(0, -2)]
  for at in 0..teeth {
    ring.extend([Point(2 * at, 0), Point(2 * at + length, length)])
  }

  ring + [Point(2 * teeth, 0)]
}

fn with_midpoints(rings: [List<Point>]) -> Polygon {
  half = Fraction(1, 2)
  longer = rings.map(ring => {
    var points = List<Point>()
    for at, from in ring {
      to = ring[(at + 1) % ring.size]
      points.extend([
        from,
        Point.of(from.x().add(to.x()).mul(half), from.y().add(to.y()).mul(half)),
      ])
    }

    points
  })

  Polygon(longer[0], longer[1..]) catch flaw { panic("{flaw}") }
}
