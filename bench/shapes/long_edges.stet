// Shapes whose long, upright edges lie side by side, and point all four ways.

import random
import ./drawing { Corner, Rings, on_each_side }

// A square with teeth on all four sides, so that it's slow if any direction is. Each tooth has a
// hole, and `levels` is how many heights they come in.
pub fn cog(edit rng: random.Rng, teeth: Size, levels: Size) -> Rings {
  var side: List<Corner> = [(0, 0)], holes = Rings()
  for x in 8..8 * teeth by 8 {
    (tip, hole) = (-60 - rng.below(levels), -2 - rng.below(levels))
    side.extend([(x, 0), (x + rng.below(2), tip), (x + 5, tip), (x + 5, 0)])
    holes.push([(x + 2, hole), (x + 4, hole), (x + 3, hole - 2)])
  }

  [on_each_side([side], 8 * teeth).join([])] + on_each_side(holes, 8 * teeth)
}

// A square with thin bars of any height on all four sides.
pub fn skylines(edit rng: random.Rng, bars: Size) -> Rings {
  var side: List<Corner> = [(0, 0), (1, 0)]
  for x in 1..bars {
    tip = -1 - rng.below(1_000) * bars - x
    side.extend([(x, tip), (x + 1, tip)])
  }

  [on_each_side([side + [(bars, 0)]], bars + 1).join([])]
}

// A corridor that winds outward, so that its long walls lie side by side in both directions.
pub fn spiral(turns: Size) -> Rings {
  var inner = List<Corner>(), outer = List<Corner>()
  for r in 4..4 * turns by 4 {
    inner.extend([(-r, -r), (r + 4, -r), (r + 4, r + 4), (-r - 4, r + 4)])
    outer.extend([(-r - 1, -r - 1), (r + 5, -r - 1), (r + 5, r + 5), (-r - 5, r + 5)])
  }

  [inner + outer.reversed()]
}
