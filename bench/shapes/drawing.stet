// What the shapes in this folder are drawn with. They're in whole numbers until they're placed.

import samearea { Point }

pub type Corner = (Int, Int)

// The outer ring and then the holes.
pub type Rings = List<List<Corner>>

// Turns a shape, and enlarges it, so that (1, 0) goes to `way`.
pub fn turned(rings: [List<Corner>], way: Corner) -> Rings {
  rings.map(ring => ring.map(((x, y)) => (x * way.0 - y * way.1, x * way.1 + y * way.0)))
}

pub fn stretched(rings: [List<Corner>], factor: Int) -> Rings {
  rings.map(ring => ring.map(((x, y)) => (x * factor, y)))
}

// Copies what's drawn along the bottom of a square to all its sides, in order.
pub fn on_each_side(bottom: Rings, width: Int) -> Rings {
  var all = Rings(), turned = copy bottom
  for _ in 0..4 {
    all.extend(turned)
    turned = turned.map(ring => ring.map(((x, y)) => (width - y, x)))
  }

  all
}

pub fn placed(rings: [List<Corner>]) -> List<List<Point>> {
  rings.map(ring => ring.map(((x, y)) => Point(x, y)))
}

// One of the 16 ways to give the same shape: listed backward, mirrored, or with x and y swapped.
pub data View { is_backward: Bool, flips_x: Bool, flips_y: Bool, swaps: Bool }

pub const views: List<View> = List.filled_by(16, bits => View {
  is_backward: bits % 2 == 1,
  flips_x: bits / 2 % 2 == 1,
  flips_y: bits / 4 % 2 == 1,
  swaps: bits / 8 == 1,
})

// Places each polygon of a shape in this view.
pub fn View.of(self, shape: [Rings]) -> List<List<List<Point>>> {
  shape.map(rings => placed(rings.map(ring => @of_ring(ring))))
}

fn View.of_ring(self, ring: [Corner]) -> List<Corner> {
  corners = ring.map(((x, y)) => {
    (right, up) = (if @flips_x { -x } else { x }, if @flips_y { -y } else { y })
    if @swaps { (up, right) } else { (right, up) }
  })

  if @is_backward { corners.reversed() } else { corners }
}

pub fn whole(x: F64) -> Int {
  x.round().to_int() else panic("a shape is far smaller than an Int")
}
