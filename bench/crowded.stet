// Times one of the crowded shapes, in one view.

import ./shapes/crowded { Kind, shape }
import ./shapes/drawing { views }
import ./timer { time_to_reduce }

fn main() -> u8 {
  [name, number, view_number] = Env.args() else return usage()
  kind = Kind.from_name("{name}") else return usage()
  count = Size.of(number.to_int() else return usage()) else return usage()
  view = views.get(view_number.to_int() else return usage()) else return usage()

  took = time_to_reduce(view.of(shape(kind, count)), :percent(kind.percent_kept))
  Console.print("checked and reduced in {took}")
  0
}

fn usage() -> u8 {
  Log.line("usage: crowded KIND COUNT VIEW, where the view is from 0 (as it is) to 15")
  2
}
