// Checks that each crowded shape, at full size, takes about as long as a twin that's easy for
// boxes.

import samearea { Point }
import ../bench/shapes/crowded { Kind, fields, shape }
import ../bench/shapes/drawing { View, placed, stretched, views }
import ../bench/timer { Target, time_to_reduce }
import ./helpers/timing { check_within }

fn twin(kind: Kind, count: Size) -> List<List<List<Point>>> {
  match kind {
    :sawtooth | :wall | :wall_map => View { ..views[0], is_backward: true }.of(shape(kind, count))
    :comb => View { ..views[0], swaps: true }.of(shape(kind, count))
    :chart => [placed(stretched(shape(kind, count)[0], 1_000_000))]
    :fields => fields(count, 2_000).map(rings => placed(rings))
  }
}

fn main() {
  for kind in Kind.all {
    (count, target) = (kind.full_count, Target.percent(kind.percent_kept))
    check_within(4, "{kind}, against its twin", () => {
      took = time_to_reduce(shape(kind, count).map(rings => placed(rings)), target)
      (time_to_reduce(twin(kind, count), target), took)
    })
  }
}
