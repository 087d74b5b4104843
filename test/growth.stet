// Checks that the time grows in step with the size of the input.

import big { Integer }
import samearea { Fraction, Point, Polygon }
import ../bench/shapes/districts { Plan }
import ../bench/shapes/regular { Layout, Trim }
import ../bench/shapes/island
import ../bench/shapes/straight { Shape }
import ../bench/timer { time_to_reduce, time_to_reduce_map, times_to_drop, times_to_drop_in_map }
import ./timing { check_growth, check_within }

fn check_reducing() {
  check_growth("an island", 500, size => {
    time_to_reduce([[island.coast(size)] + island.lakes(size / 100)], :vertices(4), max_bits: 32)
  })

  for layout in Layout.all {
    for trim in Trim.all {
      for is_slanted in [false, true] {
        check_growth("{layout}, {trim}, slanted: {is_slanted}", 500, size => {
          time_to_reduce(
            [regular.rings(layout, trim, is_slanted, size)],
            :vertices(4),
            max_bits: 32,
          )
        })
      }
    }
  }
}

fn check_maps() {
  for plan in Plan.all {
    check_growth("districts: {plan}", 100, count => {
      time_to_reduce_map(districts.polygons(plan, count), :percent(50), max_bits: 64)
    })
  }
}

// Dropping the vertices on straight sides is no slower than simplifying to the same count.
fn check_dropping() {
  for shape in Shape.all {
    polygon = straight.polygon(shape, if shape == :slanted_comb { 3_000 } else { 30_000 })
    check_within(1, "dropping from a polygon: {shape}", () => times_to_drop(polygon))
  }

  // Checking the result would take as long as simplifying does, since that's most of its time.
  check_growth("dropping from a slanted comb", 300, size => {
    times_to_drop(straight.polygon(:slanted_comb, size)).1
  })

  for plan in Plan.all {
    map = straight.map(plan, 400)
    check_within(1, "dropping from a map: {plan}", () => times_to_drop_in_map(map))
  }
}

// Every vertex has denominators of its own, as where one shape was cut by another, so the exact
// area gets longer with each.
fn check_measuring() {
  var outer = List<Point>()
  for at, point in island.coast(4_000) {
    (right, up) = (Fraction(1, 100_000 + 2 * at), Fraction(1, 100_001 + 2 * at))
    outer.push(Point.of(point.x().add(right), point.y().add(up)))
  }

  polygon = Polygon(outer) catch flaw { panic("{flaw}") }
  check_within(4, "an area in unlike fractions", () => {
    reducing = time_to_reduce([[outer]], :vertices(4))
    start = Clock.monotonic()
    if polygon.area().bits() < outer.size { panic("the area should be a long fraction") }
    (reducing, Clock.monotonic() - start)
  })
}

type Operation = add | sub | mul | div

fn Operation.apply(self, left: Fraction, right: Fraction) -> Fraction {
  match self {
    :add => left.add(right)
    :sub => left.sub(right)
    :mul => left.mul(right)
    :div => left.div(right) else panic("neither is zero")
  }
}

// Any running total or product is a long fraction that meets one short one after another.
fn check_arithmetic() {
  for operation in Operation.all {
    check_growth("{operation}, with a long fraction", 5_000, power => {
      long = Fraction.of(Integer.from_int(3).pow(power), Integer.from_int(7).pow(power))
      start = Clock.monotonic()
      for at in 1..=1_000 {
        short = Fraction(1_000 + at, 2_000 + at)
        _ = operation.apply(long, short)
        _ = operation.apply(short, long)
      }

      Clock.monotonic() - start
    })
  }
}

fn main() {
  check_reducing()
  check_maps()
  check_dropping()
  check_arithmetic()
  check_measuring()
}
