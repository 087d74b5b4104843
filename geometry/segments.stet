// Exact tests of how points and segments lie.

part proofs/segments, proofs/crossings, proofs/straight

import ./plane {
  Place, Weights, blend, crossing, doubles_back, meet, place, rise, run, sign, size, triangle,
}
import ./point { Point, compare_x, compare_y, determinant }

// Returns 1 if the path from a through b to c turns left, -1 if it turns right, and otherwise 0.
pub fn turn(a: Point, b: Point, c: Point) -> Int {
  claim result == sign(triangle(place(a), place(b), place(c)))

  determinant(a, b, c).sign()
}

// Whether the segments ab and cd have any point in common, even an end.
pub fn touches(a: Point, b: Point, c: Point, d: Point) -> Bool {
  claim result == meet(a, b, c, d)

  proof turns_show_meeting(a, b, c, d)
  (c_side, d_side) = (turn(a, b, c), turn(a, b, d))
  if c_side != d_side { return turn(c, d, a) != turn(c, d, b) }
  c_side == 0 and (is_between(a, c, b) or is_between(a, d, b) or is_on(c, d, a))
}

// Whether the edge bc runs back over the edge ab, which is the only way for neighbors to clash.
pub fn folds_back(a: Point, b: Point, c: Point) -> Bool {
  claim result == doubles_back(a, b, c)

  proof turns_show_doubling_back(a, b, c)
  turn(a, b, c) == 0 and (is_between(a, c, b) or is_between(b, a, c))
}

fn is_on(a: Point, b: Point, spot: Point) -> Bool {
  claim result == lies_on(place(a), place(b), place(spot))

  is_between(a, spot, b) and turn(a, b, spot) == 0
}

// For three points on one line, whether b is between the others or at one of them.
fn is_between(a: Point, b: Point, c: Point) -> Bool {
  claim result == is_in_box(place(a), place(c), place(b))

  compare_x(a, b) * compare_x(c, b) <= 0 and compare_y(a, b) * compare_y(c, b) <= 0
}

// Returns 1 if an edge passes upward on the right of `spot`, -1 if downward, and otherwise 0. The
// sum for a closed path is the number of times that it winds around a spot that isn't on it.
pub fn winding(from: Point, to: Point, spot: Point) -> Int {
  claim result == crossing(from, to, spot)

  proof turn_shows_crossing(from, to, spot)
  direction = Int(compare_y(to, spot) > 0) - Int(compare_y(from, spot) > 0)
  if direction != 0 and turn(from, to, spot) == direction { direction } else { 0 }
}
