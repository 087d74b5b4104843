// Times dropping the vertices on straight sides, against simplifying to the same count.

import ./shapes/districts { Plan }
import ./shapes/straight { Shape, map, polygon }
import ./timer { times_to_drop, times_to_drop_in_map }

fn main() -> u8 {
  [name, number] = Env.args() else return usage()
  size = Size.of(number.to_int() else return usage()) else return usage()
  (simplifying, dropping) = if Shape.from_name("{name}") is some(shape) {
    times_to_drop(polygon(shape, size))
  } else {
    times_to_drop_in_map(map(Plan.from_name("{name}") else return usage(), size))
  }

  Console.print("dropped in {dropping}, and simplified in {simplifying}")
  0
}

fn usage() -> u8 {
  Log.line("usage: straight SHAPE VERTICES, or straight PLAN DISTRICTS")
  2
}
