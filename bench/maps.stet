// Times building and halving a map.

import samearea { PolygonMap, simplify_map }
import ./shapes/districts { Plan }

fn main() -> u8 {
  [name, number] = Env.args() else return usage()
  plan = Plan.from_name("{name}") else return usage()
  count = Size.of(number.to_int() else return usage()) else return usage()

  polygons = districts.polygons(plan, count)
  start = Clock.monotonic()
  map = PolygonMap(polygons)
  Console.print("checked {polygons.size} districts in {Clock.monotonic() - start}")
  vertices = map.vertex_count()
  counted = Clock.monotonic()
  result = simplify_map(map, target: vertices / 2, max_bits: 1_024)
  Console.print("halved {vertices} vertices in {Clock.monotonic() - counted}: {result.stop}")
  0
}

fn usage() -> u8 {
  Log.line("usage: maps PLAN DISTRICTS")
  2
}
