// Shapes that a test writes out.

import samearea { Fraction, Point, Polygon }

// Reads points such as "0,0 4,0 1/2,3".
pub fn points(text: Str) -> List<Point> {
  text.words().map(word => {
    [x, y] = word.split(',').filter_map(part => Fraction.parse(part)) else panic("not a point")
    Point.of(x, y)
  })
}

// Reads a polygon, with a "|" before every hole.
pub fn polygon(text: Str) -> Polygon {
  rings = text.split('|').map(points)
  Polygon(rings[0], rings[1..]) catch flaw { panic("{flaw}") }
}

pub fn polygons(texts: [Str]) -> List<Polygon> { texts.map(text => polygon(text)) }

pub fn square(x: Int, y: Int, side: Int) -> List<Point> {
  [Point(x, y), Point(x + side, y), Point(x + side, y + side), Point(x, y + side)]
}
