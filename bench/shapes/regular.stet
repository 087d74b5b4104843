// Regular shapes of about any number of vertices, as a grid or a surveyor would give. Most of their
// moves tie, so they're reduced in a very different order from a ragged coast.

import samearea { Point }
import ./drawing { Corner, Rings, on_each_side, placed, turned }

// What's repeated along a side, once in every four units. A slanted zigzag is a staircase.
pub type Trim = straight | zigzag | sawtooth | battlements

pub type Layout = square | strip | square_with_ponds

// Returns the outer ring and then the holes. Slanting a shape makes the box around a long edge take
// in much that isn't near the edge.
pub fn rings(layout: Layout, trim: Trim, is_slanted: Bool, vertices: Size) -> List<List<Point>> {
  upright: Rings = match layout {
    :square => [square(trim, vertices)]
    :strip => [strip(trim, vertices)]
    :square_with_ponds => {
      outer = square(trim, vertices / 2)
      [outer] + ponds(outer.map(((x, _)) => x).max() else panic("it has corners"), vertices / 6)
    }
  }

  placed(if is_slanted { turned(upright, (1, -1)) } else { upright })
}

// Runs along the x axis from 0, and stays at or below y = 2. Its ends are left plain.
fn side(trim: Trim, vertices: Size) -> List<Corner> {
  unit: List<Corner> = match trim {
    :straight => [(0, 0)]
    :zigzag => [(0, 0), (2, 2)]
    :sawtooth => [(0, 0), (3, 1)]
    :battlements => [(0, 0), (0, 2), (2, 2), (2, 0)]
  }

  repeats = vertices / unit.size
  var corners: List<Corner> = [(0, 0)]
  for at in 1..=repeats { corners.extend(unit.map(((x, y)) => (4 * at + x, y))) }
  corners + [(4 * repeats + 8, 0)]
}

fn square(trim: Trim, vertices: Size) -> List<Corner> {
  var bottom = side(trim, vertices / 4)
  (width, _) = bottom.pop() else panic("a side has two ends")
  on_each_side([bottom], width).join([])
}

fn strip(trim: Trim, vertices: Size) -> List<Corner> {
  bottom = side(trim, vertices / 2)
  bottom + bottom.reversed().map(((x, y)) => (x, 9 - y))
}

// Small triangles, spread over the middle of a square.
fn ponds(width: Int, count: Size) -> Rings {
  columns = count.isqrt() + 1
  spacing = width / 2 / columns
  List.filled_by(count, at => {
    (x, y) = (width / 4 + at % columns * spacing, width / 4 + at / columns * spacing)
    [(x, y), (x + 1, y), (x, y + 1)]
  })
}
