// Every move that some rings have, worked out slowly, for the models of both ways to simplify.

import samearea { Fraction }
import ./plain { Rings, Spot, along, area, edges, over, sign, squared_length, surrounded }

pub data Move { ring: Size, at: Size, path: List<Spot>, added: Spot, displacement: Fraction }

// The new spots for each path that has been seen, with their displacements. Measuring those takes
// most of the model's time.
pub type Measured = Map<List<Spot>, List<(Spot, Fraction)>>

// The points on the lines ab and cd that keep the area, and the middle of ad if that does.
fn new_spots(a: Spot, b: Spot, c: Spot, d: Spot) -> List<Spot> {
  wanted = area([a, b, c, d])
  if sign(area([b, c, d])) == 0 { return [b] }

  // Dropping b counts as a move of the vertex before it.
  if sign(area([a, b, c])) == 0 { return [] }
  if sign(wanted) == 0 { return [along(a, d, Fraction(1, 2))] }
  [(a, b), (d, c)].filter_map(((end, toward)) => {
    whole = area([a, toward, d])
    if sign(whole) == 0 { none } else { some(along(end, toward, over(wanted, whole))) }
  })
}

fn measure(path: [Spot]) -> List<(Spot, Fraction)> {
  new_spots(path[0], path[1], path[2], path[3]).map(added => (added, surrounded(path + [added])))
}

// Lists the moves in the order that settles ties: by ring, then by vertex, and then ab before cd.
pub fn all_moves(rings: Rings, edit measured: Measured) -> List<Move> {
  var moves = List<Move>()
  for ring, spots in rings {
    if spots.size == 3 { continue }
    for at in 0..spots.size {
      path = List.filled_by(4, k => spots[(at + k - 1).floor_mod(spots.size)])
      for (added, displacement) in measured.get_or_insert_by(path, () => measure(path)) {
        moves.push(Move { ring, at, path, added, displacement })
      }
    }
  }

  moves
}

pub fn Move.keeps(self, pins: [Spot]) -> Bool {
  @path[1..3].all(gone => gone == @added or not pins.has(gone))
}

pub fn Move.fits(self, max_bits: Int) -> Bool {
  parts = [@added.x.numerator, @added.x.denominator, @added.y.numerator, @added.y.denominator]
  parts.all(part => part.magnitude.shr(max_bits).is_zero())
}

// Twice as far is four times the square.
pub fn Move.is_too_far(self) -> Bool {
  var lengths = edges(@path)[..3].map(((from, to)) => squared_length(from, to))
  lengths.sort_with((a, b) => a.compare(b) > 0)
  limit = lengths[0].mul(Fraction(4))
  @path[1..3].all(gone => squared_length(gone, @added).compare(limit) > 0)
}
