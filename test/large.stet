// Reduces a polygon of 30,000 vertices and 500 holes, and checks the promises on the result.

import samearea { Polygon, simplify }
import ../bench/island

fn check(is_kept: Bool, promise: Str) {
  if not is_kept { panic("not true: {promise}") }
}

fn main() {
  polygon = Polygon(island.coast(20_000), island.lakes(500))
  pins = List.filled_by(100, at => polygon.outer()[200 * at])
  result = simplify(polygon, target: 5_000, max_bits: 512, pins: pins)
  reduced = result.polygon

  check(result.stop == :target_reached and reduced.vertex_count() == 5_000, "the target is reached")
  check(result.steps.size == 25_000, "each step removes one vertex")
  check(pins.all(pin => reduced.outer().has(pin)), "the pins stay")
  for at, ring in reduced.rings {
    check(reduced.ring_area(at) == polygon.ring_area(at), "each ring keeps its area")
    check(ring.all(vertex => vertex.fits(512)), "the fractions are within the limit")
  }
}
