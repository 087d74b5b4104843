// A ragged island with lakes, of any size, whose coordinates are whole numbers of up to 27 bits.

import math { tau }
import random
import samearea { Point }
import ./drawing { whole }

const radius = 100_000_000.0

pub fn coast(vertices: Size) -> List<Point> { ragged_ring(0, 0.0, 0.0, radius, vertices) }

// Each lake has 20 vertices.
pub fn lakes(count: Size) -> List<List<Point>> {
  columns = count.isqrt() + 1
  spacing = 0.8 * radius / F64(columns)
  List.filled_by(count, at => {
    x = F64(at % columns) * spacing - 0.4 * radius
    y = F64(at / columns) * spacing - 0.4 * radius
    ragged_ring(u64(at + 1), x, y, 0.35 * spacing, 20)
  })
}

// A ring whose distance from its center is a sum of waves, so that it has detail at every scale.
fn ragged_ring(seed: u64, x: F64, y: F64, size: F64, count: Size) -> List<Point> {
  var rng = random.new(seed)
  phases = List.filled_by(40, _ => rng.float() * tau)
  List.filled_by(count, at => {
    angle = tau * F64(at) / F64(count)
    var distance = 1.0
    for wave, phase in phases {
      frequency = F64(1.4).powi(wave + 2).round()
      if frequency < F64(count) {
        distance += 0.15 * (frequency * angle + phase).sin() / frequency
      }
    }

    Point(whole(x + size * distance * angle.cos()), whole(y + size * distance * angle.sin()))
  })
}
