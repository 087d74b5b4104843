// Slanted, toothed sides, which may be reduced by one long edge that swallows tooth after tooth.

import random
import ./crowded { shape }
import ./drawing { Corner, Rings, turned }

// The directions that a side is turned to.
pub const ways: List<Corner> = [(1, 0), (1, 1), (4, 3), (12, 5), (100, 1), (7, 2)]

// The same few vertices, once in every 200 units, and up to 40 above `base`.
fn teeth(edit rng: random.Rng, count: Size, base: Int) -> List<Corner> {
  var tooth = List<Corner>(), x = 0
  for _ in 0..2 + rng.below(3) {
    x += 5 + rng.below(40)
    tooth.push((x, base + rng.below(41)))
  }

  repeated(tooth, count).join([])
}

fn repeated(corners: [Corner], count: Size) -> Rings {
  List.filled_by(count, at => corners.map(((x, y)) => (200 * at + x, y)))
}

// A toothed side at some slant, with a row of holes or another such side close by.
pub fn toothed_side(seed: u64, count: Size) -> Rings {
  var rng = random.new(seed)
  (end, way) = (200 * count, ways[rng.below(ways.size)])
  side = [(-50, 0)] + teeth(edit rng, count, 0) + [(end + 50, 0)]
  (x, y) = (rng.below(190), 41 + rng.below(6))
  if rng.below(4) == 0 {
    bank = teeth(edit rng, count, y).reversed()
    return turned([side + [(end + 50, 100)] + bank + [(-50, 100)]], way)
  }

  (right, top) = (x + 1 + rng.below(6), y + 1 + rng.below(20))
  holes = repeated([(x, y), (right, y), (right, top), (x, top)], count)
  turned([side + [(end + 50, end), (-50, end)]] + holes, way)
}

// The sawtooth, with an island under each tooth, so that the long edge runs between two rows.
pub fn channel(count: Size) -> List<Rings> {
  islands = repeated([(76, 15), (78, 15), (77, 11)], count - 15)
  shape(:sawtooth, count) + islands.map(island => turned([island], (1, 1)))
}
