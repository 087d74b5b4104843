import random
import ../tests/helpers/drawn { patched, patchwork }

test "the answer is the same however the line is cut up" (seed: u64) {
  set_time_limit(120s)
  var rng = random.new(seed)
  map = patchwork(edit rng, 30)
  polygons = patched(edit rng, map)
  for size in 1..=3 {
    expect find_clash(map.polygons, size) is none
    expect find_clash(polygons, size) == find_clash(polygons)
  }
}
