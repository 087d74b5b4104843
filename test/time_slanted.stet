// Checks that the time grows in step with the size of toothed sides, at any slant, that have a row
// of holes or another side close by. Only a few in a hundred are reduced by one long edge that
// swallows tooth after tooth, so this draws many.

import ../bench/shapes/crowded { shape }
import ../bench/shapes/drawing { placed, turned, views }
import ../bench/shapes/slanted { channel, toothed_side, ways }
import ../bench/timer { time_to_reduce }
import ./helpers/timing { check_growth }

fn main() {
  for way in ways {
    check_growth("the sawtooth, turned by {way}", 150, count => {
      time_to_reduce([placed(turned(shape(:sawtooth, count)[0], way))], :percent(50))
    })

    check_growth("the channel, turned by {way}", 400, count => {
      time_to_reduce(channel(count).map(rings => placed(turned(rings, way))), :percent(65))
    })
  }

  for seed in 0..60 {
    check_growth("the side from seed {seed}", 120, count => {
      time_to_reduce(views[seed % 16].of([toothed_side(u64(seed), count)]), :percent(30))
    })
  }
}
