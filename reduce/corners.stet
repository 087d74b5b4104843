// Drops the vertices on straight sides, and keeps the corners.

import ../geometry/point { Point }
import ../geometry/polygon { Polygon, from_rings }
import ../geometry/segments { turn }

// The pins, and each vertex at which some ring turns.
pub fn vertices_to_keep(rings: [List<Point>], pins: [Point]) -> Set<Point> {
  var kept = Set.of(pins)
  for ring in rings {
    for at, vertex in ring {
      previous = ring[if at == 0 { ring.size - 1 } else { at - 1 }]
      next = ring[if at == ring.size - 1 { 0 } else { at + 1 }]

      // A polygon's edges never double back, so a vertex in line with its neighbors is between
      // them.
      if turn(previous, vertex, next) != 0 { kept.add(vertex) }
    }
  }

  kept
}

// `kept` has to have all of the polygon's corners.
pub fn trimmed(polygon: Polygon, kept: Set<Point>) -> Polygon {
  rings = polygon.rings.map(ring => ring.filter(vertex => kept.has(vertex)))
  from_rings(rings) catch flaw {
    panic("dropping straight vertices broke the polygon: {flaw}")
  }
}
