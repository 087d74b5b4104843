// Maps of polygons that may share borders, which are checked as they're made.

import ./point { Point }
import ./polygon { Polygon }
import ./sweep { find_clash }

// Two polygons meet only at vertices that both have, and along edges that both have, and no ground
// is in both.
pub type PolygonMap { pub readonly polygons: List<Polygon> }

PolygonMap is Equal

// Two polygons that overlap, or meet where they may not. `first` is the lower number.
pub data Clash { first: Size, second: Size }

pub Clash is Shown {
  fn text(self) -> Text {
    "polygons {@first} and {@second} overlap, or touch where they don't share a vertex or an edge"
  }
}

pub fn PolygonMap.new(take polygons: List<Polygon>) -> PolygonMap fails Clash {
  claim if succeeds { result.polygons == old polygons }

  if find_clash(polygons) is some((one, other)) {
    fail Clash { first: min(one, other), second: max(one, other) }
  }

  PolygonMap { polygons }
}

// The number of vertices, in which a shared one counts once.
pub fn PolygonMap.vertex_count(self) -> Int {
  var vertices = Set<Point>()
  for polygon in @polygons {
    for ring in polygon.rings { vertices.extend(ring) }
  }

  vertices.size
}
