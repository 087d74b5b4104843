// Checks that the time grows in step with the size of each crowded shape, whichever way its rings
// run, and when it's mirrored or has x and y swapped.

import ../bench/shapes/crowded { Kind, shape, share_kept }
import ../bench/shapes/drawing { views }
import ../bench/timer { time_to_reduce }
import ./timing { check_growth }

// Each is large enough to show any growth with the square of its size.
table smaller_count(kind: Kind) -> Size {
  :wall or :wall_map => 500
  :sawtooth          => 150
  :comb              => 200
  :chart             => 800
  :fields            => 800
}

pub fn check_views(kinds: [Kind]) {
  for kind in kinds {
    for view in views {
      check_growth("{kind}, {view}", smaller_count(kind), count => {
        time_to_reduce(view.of(shape(kind, count)), :percent(share_kept(kind)))
      })
    }
  }
}

pub fn is_map(kind: Kind) -> Bool { shape(kind, 2).size > 1 }

// The maps are in map_views.stet, so that each script takes under a minute.
fn main() { check_views(Kind.all.filter(kind => not is_map(kind))) }
