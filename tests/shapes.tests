// Shapes for the other tests.

import random
import samearea { Fraction, Point, Polygon }

// Reads points such as "0,0 4,0 1/2,3".
pub fn points(text: Str) -> List<Point> {
  text.words().map(word => {
    [x, y] = word.split(',').filter_map(part => Fraction.parse(part)) else panic("not a point")
    Point.of(x, y)
  })
}

pub fn square(x: Int, y: Int, side: Int) -> List<Point> {
  [Point(x, y), Point(x + side, y), Point(x + side, y + side), Point(x, y + side)]
}

// A jagged, crowded polygon on a coarse grid, where ties, straight sides and near misses are
// common.
pub fn tangle(edit rng: random.Rng) -> Polygon {
  side = 6 + rng.below(12)
  var polygon = Polygon(square(0, 0, side)) catch _ { panic("a square is a polygon") }
  for _ in 0..60 {
    if polygon.vertex_count() >= 16 { break }
    rings = scribbled(edit rng, polygon, side)
    polygon = Polygon(rings[0], rings[1..]) catch _ { continue }
  }

  polygon
}

// Adds a vertex or a small hole anywhere, so the rings may no longer be a polygon.
pub fn scribbled(edit rng: random.Rng, polygon: Polygon, side: Int) -> List<List<Point>> {
  var rings = copy polygon.rings
  (x, y) = (rng.below(side + 1), rng.below(side + 1))
  if rng.below(3) == 0 {
    rings.push(List.filled_by(3, _ => near(edit rng, x, y)))
  } else {
    edit ring = rings[rng.below(rings.size)]
    ring.insert(rng.below(ring.size + 1), Point(x, y))
  }

  rings
}

fn near(edit rng: random.Rng, x: Int, y: Int) -> Point {
  Point.of(Fraction(2 * x + rng.below(4), 2), Fraction(2 * y + rng.below(4), 2))
}
