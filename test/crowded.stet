// Checks that the time grows in step with the size of drawn shapes with long edges and holes.

import random
import ../bench/shapes/drawing { Corner, Rings, on_each_side, stretched, views }
import ../bench/timer { time_to_reduce }
import ./timing { check_growth }

// A square with teeth on all four sides, so that it's slow if any direction is. Each tooth has a
// hole, and `levels` is how many heights they come in.
fn cog(edit rng: random.Rng, teeth: Size, levels: Size) -> Rings {
  var side: List<Corner> = [(0, 0)], holes = Rings()
  for x in 8..8 * teeth by 8 {
    (tip, hole) = (-60 - rng.below(levels), -2 - rng.below(levels))
    side.extend([(x, 0), (x + rng.below(2), tip), (x + 5, tip), (x + 5, 0)])
    holes.push([(x + 2, hole), (x + 4, hole), (x + 3, hole - 2)])
  }

  [on_each_side([side], 8 * teeth).join([])] + on_each_side(holes, 8 * teeth)
}

fn check_holes_among_teeth() {
  var rng = random.new(1)
  for levels in [1, 3, 50] {
    check_growth("a cog with {levels} levels", 200, teeth => {
      rings = cog(edit rng, teeth, levels)
      time_to_reduce(views[rng.below(16)].of([rings]), :percent(95))
    })
  }
}

// A square with thin bars of any height on all four sides.
fn skylines(edit rng: random.Rng, bars: Size) -> Rings {
  var side: List<Corner> = [(0, 0), (1, 0)]
  for x in 1..bars {
    tip = -1 - rng.below(1_000) * bars - x
    side.extend([(x, tip), (x + 1, tip)])
  }

  [on_each_side([side + [(bars, 0)]], bars + 1).join([])]
}

// A corridor that winds outward, so that its long walls lie side by side in both directions.
fn spiral(turns: Size) -> Rings {
  var inner = List<Corner>(), outer = List<Corner>()
  for r in 4..4 * turns by 4 {
    inner.extend([(-r, -r), (r + 4, -r), (r + 4, r + 4), (-r - 4, r + 4)])
    outer.extend([(-r - 1, -r - 1), (r + 5, -r - 1), (r + 5, r + 5), (-r - 5, r + 5)])
  }

  [inner + outer.reversed()]
}

// Long edges may point any of the four ways, and x and y may be in very different units.
fn check_long_edges() {
  var rng = random.new(2)
  for stretch in [1, 1_000_000] {
    check_growth("skylines, stretched by {stretch}", 800, bars => {
      rings = stretched(skylines(edit rng, bars), stretch)
      time_to_reduce(views[rng.below(16)].of([rings]), :percent(50))
    })

    check_growth("a spiral, stretched by {stretch}", 500, turns => {
      rings = stretched(spiral(turns), stretch)
      time_to_reduce(views[rng.below(16)].of([rings]), :percent(50))
    })
  }
}

fn main() {
  check_holes_among_teeth()
  check_long_edges()
}
