// Checks that the time grows in step with the size of cogs, skylines and spirals, each try in
// a random view.

import random
import ../bench/shapes/drawing { stretched, views }
import ../bench/shapes/long_edges { cog, skylines, spiral }
import ../bench/timer { time_to_reduce }
import ./helpers/timing { check_growth }

fn check_holes_among_teeth() {
  var rng = random.new(1)
  for levels in [1, 3, 50] {
    check_growth("a cog with {levels} levels", 200, teeth => {
      rings = cog(edit rng, teeth, levels)
      time_to_reduce(views[rng.below(16)].of([rings]), :percent(95))
    })
  }
}

// Long edges may point any of the four ways, and x and y may be in very different units.
fn check_long_edges() {
  var rng = random.new(2)
  for stretch in [1, 1_000_000] {
    check_growth("skylines, stretched by {stretch}", 800, bars => {
      rings = stretched(skylines(edit rng, bars), stretch)
      time_to_reduce(views[rng.below(16)].of([rings]), :percent(50))
    })

    check_growth("a spiral, stretched by {stretch}", 500, turns => {
      rings = stretched(spiral(turns), stretch)
      time_to_reduce(views[rng.below(16)].of([rings]), :percent(50))
    })
  }
}

fn main() {
  check_holes_among_teeth()
  check_long_edges()
}
