// Checks that dropping the vertices on straight sides is no slower than simplifying to the same
// count.

import ../bench/shapes/districts { Plan }
import ../bench/shapes/straight { Shape }
import ../bench/timer { times_to_drop, times_to_drop_in_map }
import ./helpers/timing { check_growth, check_within }

fn main() {
  for shape in Shape.all {
    polygon = straight.polygon(shape, if shape == :slanted_comb { 3_000 } else { 30_000 })
    check_within(1, "dropping from a polygon: {shape}", () => times_to_drop(polygon))
  }

  // On this shape, checking the result would take a time that grows with the square of its size.
  check_growth("dropping from a slanted comb", 300, size => {
    times_to_drop(straight.polygon(:slanted_comb, size)).1
  })

  for plan in Plan.all {
    map = straight.map(plan, 400)
    check_within(1, "dropping from a map: {plan}", () => times_to_drop_in_map(map))
  }
}
