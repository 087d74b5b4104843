// Checks that the time grows in step with the size of shapes whose parts lie close together.

import random
import ../bench/crowded { Corner, Kind, Rings, shape, share_kept, time_to_reduce, views }
import ./timing { check_growth }

// Each is large enough to show any growth with the square of its size.
table smaller_count(kind: Kind) -> Size {
  :wall or :wall_map => 500
  :comb              => 200
  :chart             => 800
  :fields            => 800
}

fn check_known_shapes() {
  for kind in Kind.all {
    for view in views {
      check_growth("{kind}, {view}", smaller_count(kind), count => {
        time_to_reduce(shape(kind, count), view, share_kept(kind))
      })
    }
  }
}

// A square with teeth on all four sides, so that it's slow if any direction is. Each tooth has a
// hole, and `levels` is how many heights they come in.
fn cog(edit rng: random.Rng, teeth: Size, levels: Size) -> Rings {
  var side: List<Corner> = [(0, 0)], holes = Rings()
  for x in 8..8 * teeth by 8 {
    (tip, hole) = (-60 - rng.below(levels), -2 - rng.below(levels))
    side.extend([(x, 0), (x + rng.below(2), tip), (x + 5, tip), (x + 5, 0)])
    holes.push([(x + 2, hole), (x + 4, hole), (x + 3, hole - 2)])
  }

  [on_each_side([side], 8 * teeth).join([])] + on_each_side(holes, 8 * teeth)
}

// Copies what's drawn along the bottom of a square to all its sides, in order.
fn on_each_side(bottom: Rings, width: Int) -> Rings {
  var all = Rings(), turned = copy bottom
  for _ in 0..4 {
    all.extend(turned)
    turned = turned.map(ring => ring.map(((x, y)) => (width - y, x)))
  }

  all
}

fn check_holes_among_teeth() {
  var rng = random.new(1)
  for levels in [1, 3, 50] {
    check_growth("a cog with {levels} levels", 200, teeth => {
      time_to_reduce([cog(edit rng, teeth, levels)], views[rng.below(16)], 95)
    })
  }
}

fn main() {
  check_holes_among_teeth()
  check_known_shapes()
}
