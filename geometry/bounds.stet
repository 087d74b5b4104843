// Bounding boxes.
//
// Boxes are rounded, but they only choose what to test exactly. Each side is the rank of an exact
// coordinate, and that never reverses the order of two numbers. So if two shapes touch, their boxes
// do too, and no margin for error is needed.

part proofs/bounds

import ./plane { Place, Weights, blend, crossing, meet, passes_upward, place, rise }
import ./point { Point }
import ./ratio { Ratio }
import ./rounding { rank, rank_of, ranks_keep_order, to_float }

pub data Bounds { left: Int, bottom: Int, right: Int, top: Int }

pub const nowhere = Bounds {
  left: Int.max_value(),
  bottom: Int.max_value(),
  right: Int.min_value(),
  top: Int.min_value(),
}

pub fn Bounds.of(points: [Point]) -> Bounds {
  claim every point in points { result.contains(box_at(point)) }

  var bounds = nowhere
  for point in points { bounds = bounds.union(Bounds.at(point)) }
  bounds
}

pub fn Bounds.at(point: Point) -> Bounds {
  claim result == box_at(point)

  x = rank(point.scaled_x, point.scale)
  y = rank(point.scaled_y, point.scale)
  Bounds { left: x, bottom: y, right: x, top: y }
}

pub spec fn box_at(point: Point) -> Bounds {
  claim result.left == result.right and result.bottom == result.top
  claim Int.min_value() < result.left < Int.max_value()

  at = place(point)
  x = rank_of(Ratio { top: at.x, bottom: at.scale })
  y = rank_of(Ratio { top: at.y, bottom: at.scale })
  Bounds { left: x, bottom: y, right: x, top: y }
}

pub spec fn box_of(from: Point, to: Point) -> Bounds { box_at(from).union(box_at(to)) }

pub fn Bounds.union(self, other: Bounds) -> Bounds {
  Bounds {
    left: min(@left, other.left),
    bottom: min(@bottom, other.bottom),
    right: max(@right, other.right),
    top: max(@top, other.top),
  }
}

pub spec fn Bounds.contains(self, other: Bounds) -> Bool { @union(other) == self }

pub spec fn Bounds.is_somewhere(self) -> Bool {
  @left <= @right < Int.max_value() and @bottom <= @top
}

pub fn Bounds.overlaps(self, other: Bounds) -> Bool {
  @left <= other.right and other.left <= @right and @bottom <= other.top and other.bottom <= @top
}

pub fn Bounds.overlaps_any(self, region: [Bounds]) -> Bool { region.any(box => @overlaps(box)) }

// Roughly the length of a box's longer side.
pub fn Bounds.length(self) -> F64 {
  max(to_float(@right) - to_float(@left), to_float(@top) - to_float(@bottom))
}
