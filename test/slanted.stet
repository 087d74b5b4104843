// Checks that the time grows in step with the size of toothed sides, at any slant, that have a row
// of holes or another side close by. Only a few in a hundred are reduced by one long edge that
// swallows tooth after tooth, so this draws many.

import random
import ../bench/shapes/crowded { shape }
import ../bench/shapes/drawing { Corner, Rings, placed, turned, views }
import ../bench/timer { time_to_reduce }
import ./timing { check_growth }

const ways: List<Corner> = [(1, 0), (1, 1), (4, 3), (12, 5), (100, 1), (7, 2)]

// The same few vertices, once in every 200 units, and up to 40 above `base`.
fn teeth(edit rng: random.Rng, count: Size, base: Int) -> List<Corner> {
  var tooth = List<Corner>(), x = 0
  for _ in 0..2 + rng.below(3) {
    x += 5 + rng.below(40)
    tooth.push((x, base + rng.below(41)))
  }

  repeated(tooth, count).join([])
}

fn repeated(corners: [Corner], count: Size) -> Rings {
  List.filled_by(count, at => corners.map(((x, y)) => (200 * at + x, y)))
}

fn drawn(seed: u64, count: Size) -> Rings {
  var rng = random.new(seed)
  (end, way) = (200 * count, ways[rng.below(ways.size)])
  side = [(-50, 0)] + teeth(edit rng, count, 0) + [(end + 50, 0)]
  (x, y) = (rng.below(190), 41 + rng.below(6))
  if rng.below(4) == 0 {
    bank = teeth(edit rng, count, y).reversed()
    return turned([side + [(end + 50, 100)] + bank + [(-50, 100)]], way)
  }

  (right, top) = (x + 1 + rng.below(6), y + 1 + rng.below(20))
  holes = repeated([(x, y), (right, y), (right, top), (x, top)], count)
  turned([side + [(end + 50, end), (-50, end)]] + holes, way)
}

// The sawtooth, with an island under each tooth, so that the long edge runs between two rows.
fn channel(count: Size) -> List<Rings> {
  islands = repeated([(76, 15), (78, 15), (77, 11)], count - 15)
  shape(:sawtooth, count) + islands.map(island => turned([island], (1, 1)))
}

fn main() {
  for way in ways {
    check_growth("the sawtooth, turned by {way}", 150, count => {
      time_to_reduce([placed(turned(shape(:sawtooth, count)[0], way))], :percent(50))
    })

    check_growth("the channel, turned by {way}", 400, count => {
      time_to_reduce(channel(count).map(rings => placed(turned(rings, way))), :percent(65))
    })
  }

  for seed in 0..60 {
    check_growth("the side from seed {seed}", 120, count => {
      time_to_reduce(views[seed % 16].of([drawn(u64(seed), count)]), :percent(30))
    })
  }
}
