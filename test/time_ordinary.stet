// Checks that the time grows in step with the size of an island, of the regular shapes and of maps
// of districts.

import ../bench/shapes/districts { Plan }
import ../bench/shapes/island
import ../bench/shapes/regular { Layout, Trim }
import ../bench/timer { time_to_reduce, time_to_reduce_map }
import ./helpers/timing { check_growth }

fn check_polygons() {
  check_growth("an island", 500, size => {
    time_to_reduce([[island.coast(size)] + island.lakes(size / 100)], :vertices(4), max_bits: 32)
  })

  for layout in Layout.all {
    for trim in Trim.all {
      for is_slanted in [false, true] {
        check_growth("{layout}, {trim}, slanted: {is_slanted}", 500, size => {
          time_to_reduce(
            [regular.rings(layout, trim, is_slanted, size)],
            :vertices(4),
            max_bits: 32,
          )
        })
      }
    }
  }
}

fn check_maps() {
  for plan in Plan.all {
    check_growth("districts: {plan}", 100, count => {
      time_to_reduce_map(districts.polygons(plan, count), :percent(50), max_bits: 64)
    })
  }
}

fn main() {
  check_polygons()
  check_maps()
}
