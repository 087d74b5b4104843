// Maps of polygons that may share borders, which are checked as they're made.

import ./area { after, before }
import ./junctions { has_two_edges_each }
import ./moves { vertices_differ }
import ./point { Point }
import ./polygon { Polygon, Position }
import ./shape { are_rings }
import ./sweep { find_clash }

// Two polygons meet only at vertices that both have, and along edges that both have, and no ground
// is in both.
pub type PolygonMap { pub readonly polygons: List<Polygon> }

PolygonMap is Equal

// Ring 0 is a polygon's outer ring.
pub data MapRing { polygon: Size, ring: Size }

pub MapRing is Shown {
  fn text(self) -> Text { "ring {@ring} of polygon {@polygon}" }
}

// Two polygons that overlap, or meet where they may not. `first` is the lower number.
pub data Clash { first: Size, second: Size }

pub Clash is Shown {
  fn text(self) -> Text {
    "polygons {@first} and {@second} overlap, or touch where they don't share a vertex or an edge"
  }
}

pub fn PolygonMap.new(take polygons: List<Polygon>) -> PolygonMap fails Clash {
  claim if succeeds { result.polygons == old polygons }

  if find_clash(polygons) is some((one, other)) {
    fail Clash { first: min(one, other), second: max(one, other) }
  }

  PolygonMap { polygons }
}

// The number of vertices, in which a shared one counts once.
pub fn PolygonMap.vertex_count(self) -> Int {
  var vertices = Set<Point>()
  for polygon in @polygons {
    for ring in polygon.rings { vertices.extend(ring) }
  }

  vertices.size
}

// Every ring, a polygon at a time.
pub fn PolygonMap.rings(self) -> List<List<Point>> {
  claim result == rings_of(@polygons) and are_rings(result)
  claim every ring in result { has_two_edges_each(ring) }

  prove every polygon in @polygons {
    every ring in polygon.rings { has_two_edges_each(ring) }
  } by {
    edges_differ(polygon)
  }

  @polygons.flat_map(polygon => polygon.rings)
}

// Says which ring each of `rings()` is.
pub fn PolygonMap.ring_names(self) -> List<MapRing> {
  var names = List<MapRing>()
  for polygon, each in @polygons {
    for ring in 0..each.rings.size { names.push(MapRing { polygon, ring }) }
  }

  names
}

pub spec fn rings_of(polygons: [Polygon]) -> [List<Point>] {
  polygons.flat_map(polygon => polygon.rings)
}

// Whether two maps have as many polygons, with as many rings each, so that `rings_of` lines them
// up.
pub spec fn PolygonMap.is_laid_out_like(self, other: PolygonMap) -> Bool {
  @polygons.size == other.polygons.size
    and every at, polygon in @polygons { polygon.rings.size == other.polygons[at].rings.size }
}

proof fn edges_differ(polygon: Polygon) {
  claim every ring in 0..polygon.rings.size { has_two_edges_each(polygon.rings[ring]) } by {
    spec (points, size) = (polygon.rings[ring], polygon.rings[ring].size)
    prove every at in 0..size { points[before(at, size)] != points[after(at, size)] } by {
      vertices_differ(
        polygon.rings,
        Position { ring, vertex: before(at, size) },
        Position { ring, vertex: after(at, size) },
      )
    }
  }
}
