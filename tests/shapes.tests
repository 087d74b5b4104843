// Shapes for the other tests.

import samearea { Fraction, Point }

// Reads points such as "0,0 4,0 1/2,3".
pub fn points(text: Str) -> List<Point> {
  text.words().map(word => {
    [x, y] = word.split(',').filter_map(part => Fraction.parse(part)) else panic("not a point")
    Point.of(x, y)
  })
}

pub fn square(x: Int, y: Int, side: Int) -> List<Point> {
  [Point(x, y), Point(x + side, y), Point(x + side, y + side), Point(x, y + side)]
}
