// Times the package on a ragged island with lakes. Its arguments are the number of vertices on the
// coast, the number of lakes, the target and the limit in bits.

import math { tau }
import random
import samearea { Point, Polygon, simplify }

const radius = 100_000_000.0

// A ring whose distance from its center is a sum of waves, so that it has detail at every scale.
fn ragged_ring(edit rng: random.Rng, x: F64, y: F64, size: F64, count: Size) -> List<Point> {
  phases = List.filled_by(40, _ => rng.float() * tau)
  List.filled_by(count, at => {
    angle = tau * F64(at) / F64(count)
    var distance = 1.0
    for wave, phase in phases {
      frequency = F64(1.4).powi(wave + 2).round()
      if frequency < F64(count) {
        distance += 0.15 * (frequency * angle + phase).sin() / frequency
      }
    }

    Point(whole(x + size * distance * angle.cos()), whole(y + size * distance * angle.sin()))
  })
}

fn whole(x: F64) -> Int {
  x.round().to_int() else panic("the island is far smaller than an Int")
}

fn main() -> u8 {
  [coast, lake_count, target, max_bits] = Env.args()
      .filter_map(arg => Size.of(try arg.to_int())) else {
    Log.line("usage: bench VERTICES LAKES TARGET MAX_BITS")
    return 2
  }

  var rng = random.new(1)
  outer = ragged_ring(edit rng, 0.0, 0.0, radius, coast)
  columns = lake_count.isqrt() + 1
  spacing = 0.8 * radius / F64(columns)
  lakes = List.filled_by(lake_count, at => {
    x = F64(at % columns) * spacing - 0.4 * radius
    y = F64(at / columns) * spacing - 0.4 * radius
    ragged_ring(edit rng, x, y, 0.35 * spacing, 20)
  })

  start = Clock.monotonic()
  polygon = Polygon(outer, lakes)
  checked = Clock.monotonic()
  Console.print("checked {polygon.vertex_count()} vertices in {checked - start}")
  result = simplify(polygon, target, max_bits)
  took = Clock.monotonic() - checked
  Console.print("reduced to {result.polygon.vertex_count()} in {took}: {result.stop}")

  is_same = result.polygon.area() == polygon.area()
  Console.print("the area is {if is_same { "the same" } else { "different" }}")
  if is_same { 0 } else { 1 }
}
