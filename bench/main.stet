// Times the package on a ragged island with lakes.

import samearea { Polygon, simplify }
import ./shapes/island

fn main() -> u8 {
  numbers = Env.args().map(arg => Size.of(try arg.to_int()))
  [some(vertices), some(lake_count), some(target), some(max_bits)] = numbers else {
    Log.line("usage: bench COAST_VERTICES LAKES TARGET MAX_BITS")
    return 2
  }

  (coast, lakes) = (island.coast(vertices), island.lakes(lake_count))
  start = Clock.monotonic()
  polygon = Polygon(coast, lakes)
  checked = Clock.monotonic()
  Console.print("checked {polygon.vertex_count()} vertices in {checked - start}")
  result = simplify(polygon, target, max_bits)
  took = Clock.monotonic() - checked
  Console.print("reduced to {result.polygon.vertex_count()} in {took}: {result.stop}")
  0
}
