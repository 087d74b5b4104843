// Times the package's calls, for the benchmarks here and for the scripts in test/.

import samearea {
  Point, Polygon, PolygonMap, drop_straight_vertices, drop_straight_vertices_in_map, simplify,
  simplify_map,
}

// How many of a shape's vertices to keep.
pub type Target = vertices(Size) | percent(Size)

fn Target.out_of(self, count: Size) -> Size {
  match self {
    :vertices(kept) => kept
    :percent(share) => count * share / 100
  }
}

// The time to check a shape and reduce it. A shape of several polygons is a map.
pub fn time_to_reduce(
  shape: [List<List<Point>>],
  target: Target,
  max_bits: Size = 256,
) -> Duration {
  start = Clock.monotonic()
  polygons = shape.map(rings => Polygon(rings[0], rings[1..]) catch flaw { panic("{flaw}") })
  if polygons is [polygon] {
    kept = target.out_of(polygon.vertex_count())
    _ = simplify(polygon, kept, max_bits) catch problem { panic("{problem}") }
  } else {
    reduce_as_map(polygons, target, max_bits)
  }

  Clock.monotonic() - start
}

// The same for a map whose polygons have each been checked already.
pub fn time_to_reduce_map(
  take polygons: List<Polygon>,
  target: Target,
  max_bits: Size,
) -> Duration {
  start = Clock.monotonic()
  reduce_as_map(polygons, target, max_bits)
  Clock.monotonic() - start
}

fn reduce_as_map(take polygons: List<Polygon>, target: Target, max_bits: Size) {
  map = PolygonMap(polygons) catch clash { panic("{clash}") }
  kept = target.out_of(map.vertex_count())
  _ = simplify_map(map, kept, max_bits) catch problem { panic("{problem}") }
}

// These two return the time to simplify, and then the time to drop the same vertices.
pub fn times_to_drop(input: Polygon) -> (Duration, Duration) {
  start = Clock.monotonic()
  dropped = drop_straight_vertices(input) catch problem { panic("{problem}") }
  middle = Clock.monotonic()
  simplified = simplify(input, dropped.vertex_count(), 64) catch problem { panic("{problem}") }
  end = Clock.monotonic()
  if dropped != simplified.polygon { panic("the two calls should give the same polygon") }
  (end - middle, middle - start)
}

pub fn times_to_drop_in_map(input: PolygonMap) -> (Duration, Duration) {
  start = Clock.monotonic()
  dropped = drop_straight_vertices_in_map(input) catch problem { panic("{problem}") }
  took = Clock.monotonic() - start
  target = dropped.vertex_count()
  middle = Clock.monotonic()
  simplified = simplify_map(input, target, 64) catch problem { panic("{problem}") }
  end = Clock.monotonic()
  if dropped != simplified.map { panic("the two calls should give the same map") }
  (end - middle, took)
}
