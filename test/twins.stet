// Checks that each crowded shape, at full size, takes about as long as a twin that's easy for
// boxes.

import ../bench/crowded { Kind, View, fields, shape, share_kept, stretched, time_to_reduce, views }
import ./timing { check_within }

table full_count(kind: Kind) -> Size {
  :sawtooth          => 6_000
  :wall or :wall_map => 20_000
  :comb              => 10_000
  :chart             => 25_000
  :fields            => 40_000
}

fn time_of_twin(kind: Kind) -> Duration {
  (count, share) = (full_count(kind), share_kept(kind))
  match kind {
    :sawtooth | :wall | :wall_map =>
      time_to_reduce(shape(kind, count), View { ..views[0], is_backward: true }, share)
    :comb => time_to_reduce(shape(kind, count), View { ..views[0], swaps: true }, share)
    :chart => time_to_reduce([stretched(shape(kind, count)[0], 1_000_000)], views[0], share)
    :fields => time_to_reduce(fields(count, 2_000), views[0], share)
  }
}

fn main() {
  for kind in Kind.all {
    check_within(4, "{kind}, against its twin", () => {
      took = time_to_reduce(shape(kind, full_count(kind)), views[0], share_kept(kind))
      (time_of_twin(kind), took)
    })
  }
}
