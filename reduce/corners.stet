// Drops the vertices on straight sides, and keeps the corners.

part proofs/corners

import ../geometry/area { doubled_area }
import ../geometry/around { following, preceding }
import ../geometry/line {
  dropping_keeps_the_line, has_corner, is_corner, is_same_line, is_straight, straight_means_no_turn,
}
import ../geometry/plane { place, triangle }
import ../geometry/moves { path_at }
import ../geometry/point { Point }
import ../geometry/polygon { Polygon, Position, from_proved_rings }
import ../geometry/polygon_map { rings_of }
import ../geometry/ratio { equality_chains }
import ../geometry/segments { turn }
import ../geometry/shape { are_rings, is_polygon }

// Whether each ring is left with just the vertices that are pinned, or are a corner of any of
// `all`, in the order that it had them.
pub spec fn is_trimmed(
  later: [List<Point>],
  earlier: [List<Point>],
  all: [List<Point>],
  pins: [Point],
) -> Bool {
  later.size == earlier.size and every at, ring in earlier {
    later[at] == ring.filter(vertex => pins.has(vertex) or is_corner(all, vertex))
  }
}

pub spec fn are_same_lines(later: [List<Point>], earlier: [List<Point>]) -> Bool {
  later.size == earlier.size and every at, ring in later { is_same_line(ring, earlier[at]) }
}

// The pins, and each vertex at which some ring turns.
pub fn vertices_to_keep(rings: [List<Point>], pins: [Point]) -> Set<Point> {
  proved require every ring in rings { turns_at_corners(ring) }
  claim every vertex: Point {
    result.has(vertex) == (pins.has(vertex) or is_corner(rings, vertex))
  }

  var kept = Set.of(pins)
  for done, ring in rings {
    invariant every vertex: Point {
      kept.has(vertex) == (pins.has(vertex) or is_corner(rings[..done], vertex))
    }

    spec earlier = kept
    for at, vertex in ring {
      invariant every each: Point {
        kept.has(each)
          == (earlier.has(each)
            or any seen in 0..at { ring[seen] == each and not is_straight(ring, seen) })
      }

      previous = ring[preceding(at, ring.size)]
      next = ring[following(at, ring.size)]
      if turn(previous, vertex, next) != 0 { kept.add(vertex) }
    }

    prove every each: Point {
      kept.has(each) == (earlier.has(each) or has_corner(ring, each))
    }
  }

  kept
}

pub fn trimmed(polygon: Polygon, kept: Set<Point>) -> Polygon {
  proved require has_every_corner(kept, polygon.rings)
  claim result.rings == only(kept, polygon.rings)
  claim are_same_lines(result.rings, polygon.rings)

  rings = polygon.rings.map(ring => ring.filter(vertex => kept.has(vertex)))
  proof trimming_keeps_the_lines(polygon.rings, kept)
  from_proved_rings(rings)
}
