// Checks that the time grows in step with the size of shapes whose parts lie close together.

import ../bench/crowded { Kind, shape, share_kept, time_to_reduce, views }
import ./timing { check_growth }

// Each is large enough to show any growth with the square of its size.
table smaller_count(kind: Kind) -> Size {
  :wall or :wall_map => 500
  :comb              => 200
}

fn check_known_shapes() {
  for kind in Kind.all {
    check_growth("{kind}", smaller_count(kind), count => {
      time_to_reduce(shape(kind, count), views[0], share_kept(kind))
    })
  }
}

fn main() { check_known_shapes() }
