// Checks that the time grows in step with the size of the input. Each job is compared with a
// smaller one of its own kind, so the machine's speed doesn't matter.

import samearea { Point, Polygon, simplify }
import ../bench/drawn { Layout, Trim }
import ../bench/island

// Ten times the input should take about ten times as long, and takes a hundred if the time grows
// with its square. A busy machine can slow any one run, so there are a few tries.
fn check_growth(job: Str, size: Size, time_for: fn(Size) -> Duration) {
  for _ in 0..4 {
    (small, large) = (time_for(size), time_for(10 * size))
    if large < small * 30 { return }
    Log.line("{job}: {small} for {size}, and {large} for ten times that")
  }

  panic("the time grows too fast: {job}")
}

fn time_to_reduce(rings: [List<Point>]) -> Duration {
  start = Clock.monotonic()
  polygon = Polygon(rings[0], rings[1..]) catch flaw { panic("{flaw}") }
  _ = simplify(polygon, target: 4, max_bits: 32) catch problem { panic("{problem}") }
  Clock.monotonic() - start
}

fn main() {
  check_growth(
    "an island",
    500,
    size => time_to_reduce([island.coast(size)] + island.lakes(size / 100)),
  )

  for layout in Layout.all {
    for trim in Trim.all {
      for is_slanted in [false, true] {
        check_growth("{layout}, {trim}, slanted: {is_slanted}", 500, size => {
          time_to_reduce(drawn.rings(layout, trim, is_slanted, size))
        })
      }
    }
  }
}
