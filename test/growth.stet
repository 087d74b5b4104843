// Checks that the time grows in step with the size of the input. Each job is compared with a
// smaller one of its own kind, so the machine's speed doesn't matter.

import samearea { Point, Polygon, simplify }

// Ten times the input should take about ten times as long, and takes a hundred if the time grows
// with its square. A busy machine can slow any one run, so there are a few tries.
fn check_growth(job: Str, size: Size, time_for: fn(Size) -> Duration) {
  for _ in 0..4 {
    (small, large) = (time_for(size), time_for(10 * size))
    if large < small * 30 { return }
    Log.line("{job}: {small} for {size}, and {large} for ten times that")
  }

  panic("the time grows too fast: {job}")
}

fn time_to_reduce(outer: [Point]) -> Duration {
  start = Clock.monotonic()
  polygon = Polygon(outer) catch flaw { panic("{flaw}") }
  _ = simplify(polygon, target: 4, max_bits: 64) catch problem { panic("{problem}") }
  Clock.monotonic() - start
}

// A square with a vertex at every whole number along its sides.
fn fenced_square(vertices: Size) -> List<Point> {
  side = vertices / 4
  List.filled_by(side, at => Point(at, 0))
    + List.filled_by(side, at => Point(side, at))
    + List.filled_by(side, at => Point(side - at, side))
    + List.filled_by(side, at => Point(0, side - at))
}

fn main() {
  check_growth("a square with straight sides", 1_000, size => time_to_reduce(fenced_square(size)))
}
