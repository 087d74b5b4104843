// Shapes for the other tests.

import random
import samearea { Fraction, Point, Polygon }

// Reads points such as "0,0 4,0 1/2,3".
pub fn points(text: Str) -> List<Point> {
  text.words().map(word => {
    [x, y] = word.split(',').filter_map(part => Fraction.parse(part)) else panic("not a point")
    Point.of(x, y)
  })
}

pub fn square(x: Int, y: Int, side: Int) -> List<Point> {
  [Point(x, y), Point(x + side, y), Point(x + side, y + side), Point(x, y + side)]
}

// A jagged, crowded polygon on a coarse grid, where ties, straight sides and near misses are
// common.
pub fn tangle(edit rng: random.Rng, vertices: Size = 16) -> Polygon {
  side = 6 + vertices / 20 * 6 + rng.below(12)
  var polygon = Polygon(square(0, 0, side)) catch _ { panic("a square is a polygon") }
  for _ in 0..60 + vertices / 20 * 600 {
    if polygon.vertex_count() >= vertices { break }
    rings = scribbled(edit rng, polygon, side)
    polygon = Polygon(rings[0], rings[1..]) catch _ { continue }
  }

  polygon
}

// A wall whose teeth and holes come in just a few sizes, so that most moves tie with others.
pub fn battlements(edit rng: random.Rng, teeth: Size) -> Polygon {
  var outer: List<Point> = [Point(0, 0), Point(4 * teeth, 0)], holes = List<List<Point>>()
  for tooth in reverse 0..teeth {
    (x, top) = (4 * tooth, 7 + rng.below(2))
    outer.extend([Point(x + 4, 5), Point(x + 3, 5), Point(x + 3, top), Point(x + 1, top)])
    outer.push(Point(x + 1, 5))
    if rng.below(4) > 0 {
      holes.push(square(x + 1, 1 + rng.below(2), 1 + rng.below(2)))
    }
  }

  outer.push(Point(0, 5))
  Polygon(outer, holes) catch _ { panic("the holes are inside the wall") }
}

// The same shape, with its holes shuffled, and each ring started anywhere and run either way.
pub fn restarted(edit rng: random.Rng, polygon: Polygon) -> Polygon {
  var rings = polygon.rings.map(ring => {
    start = rng.below(ring.size)
    turned = ring[start..] + ring[..start]
    if rng.below(2) == 0 { turned } else { turned.reversed() }
  })

  rng.shuffle(edit rings[1..])
  Polygon(rings[0], rings[1..]) catch _ { panic("it's the same shape") }
}

// Adds a vertex or a small hole anywhere, so the rings may no longer be a polygon.
pub fn scribbled(edit rng: random.Rng, polygon: Polygon, side: Int) -> List<List<Point>> {
  var rings = copy polygon.rings
  (x, y) = (rng.below(side + 1), rng.below(side + 1))
  if rng.below(3) == 0 {
    rings.push(List.filled_by(3, _ => near(edit rng, x, y)))
  } else {
    edit ring = rings[rng.below(rings.size)]
    ring.insert(rng.below(ring.size + 1), Point(x, y))
  }

  rings
}

fn near(edit rng: random.Rng, x: Int, y: Int) -> Point {
  Point.of(Fraction(2 * x + rng.below(4), 2), Fraction(2 * y + rng.below(4), 2))
}
