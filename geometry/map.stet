// Maps of polygons that may share borders, which are checked as they're made.

import ./point { Point }
import ./polygon { Polygon, Position, positions }
import ./shape { are_rings }
import ./sweep { find_clash }

// Two polygons meet only at vertices that both have, and along edges that both have, and no ground
// is in both.
pub type PolygonMap { pub readonly polygons: List<Polygon> }

PolygonMap is Equal

// Ring 0 is a polygon's outer ring.
pub data MapRing { polygon: Size, ring: Size }

pub MapRing is Shown {
  fn text(self) -> Text { "ring {@ring} of polygon {@polygon}" }
}

// Two polygons that overlap, or meet where they may not. `first` is the lower number.
pub data Clash { first: Size, second: Size }

pub Clash is Shown {
  fn text(self) -> Text {
    "polygons {@first} and {@second} overlap, or touch where they don't share a vertex or an edge"
  }
}

pub fn PolygonMap.new(take polygons: List<Polygon>) -> PolygonMap fails Clash {
  claim if succeeds { result.polygons == old polygons }

  if find_clash(polygons) is some((one, other)) {
    fail Clash { first: min(one, other), second: max(one, other) }
  }

  PolygonMap { polygons }
}

// The number of vertices, in which a shared one counts once.
pub fn PolygonMap.vertex_count(self) -> Int {
  var vertices = Set<Point>()
  for polygon in @polygons {
    for ring in polygon.rings { vertices.extend(ring) }
  }

  vertices.size
}

// Every ring, a polygon at a time.
pub fn PolygonMap.rings(self) -> List<List<Point>> {
  claim are_rings(result)

  @polygons.flat_map(polygon => polygon.rings)
}

// Says which ring each of `rings()` is.
pub fn PolygonMap.ring_names(self) -> List<MapRing> {
  var names = List<MapRing>()
  for polygon, each in @polygons {
    for ring in 0..each.rings.size { names.push(MapRing { polygon, ring }) }
  }

  names
}

// The vertices where three or more different edges end.
pub fn junctions(rings: [List<Point>]) -> Set<Point> {
  var found = Set<Point>(), first_seen = Map<Point, Position>()
  for at in positions(rings) {
    vertex = rings[at.ring][at.vertex]
    first = first_seen.get_or_insert(vertex, at)
    if not have_same_neighbors(rings, first, at) { found.add(vertex) }
  }

  found
}

fn have_same_neighbors(rings: [List<Point>], first: Position, second: Position) -> Bool {
  (one, other) = (rings[first.ring], rings[second.ring])
  a = one[(first.vertex - 1).floor_mod(one.size)]
  b = one[(first.vertex + 1) % one.size]
  c = other[(second.vertex - 1).floor_mod(other.size)]
  d = other[(second.vertex + 1) % other.size]
  (a == c and b == d) or (a == d and b == c)
}
