import random
import samearea { Clash, PolygonMap }
import ./helpers/drawn { patched, patchwork }
import ./helpers/plain { clash, spot }
import ./helpers/written { polygons }

const block = "0,0 4,0 4,4 0,4"
const frame = "-9,-9 9,-9 9,9 -9,9 | 0,0 0,4 4,4 4,0"

test "a map gives back its polygons, and counts a shared vertex once" {
  (other, count) = each(
    ("5,0 9,0 9,4", 7),
    ("4,4 8,4 8,8 4,8", 7),
    ("4,0 8,2 4,4", 5),
    ("4,4 8,2 4,0", 5),
    ("4,0 9,2 4,4 5,2", 6),
  )

  map = PolygonMap(polygons([block, other]))
  expect map.polygons == polygons([block, other]) and map.vertex_count() == count
}

test "a map may be empty" { expect PolygonMap([]).vertex_count() == 0 }

test "a polygon may lie in another's hole, or fill some or all of it" {
  inner = each(block, "1,1 2,1 2,2", "0,0 2,1 1,2", "0,0 4,0 4,4")
  expect PolygonMap(polygons([frame, inner])) succeeds
}

test "polygons can't cover the same ground" {
  other = each(
    block,
    "0,4 4,4 4,0 0,0",
    "2,2 6,2 6,6 2,6",
    "1,1 2,1 2,2 1,2",
    "0,0 4,0 4,4",
    "0,0 2,1 1,2",
    "4,4 2,3 3,2",
    "0,0 4,4 9,4 9,-9",
    "-1,1 5,1 5,2 -1,2",
    "-9,-9 9,-9 9,9 -9,9 | 1,1 2,1 2,2",
  )

  expect PolygonMap(polygons(each([block, other], [other, block]))) fails Clash {
    first: 0,
    second: 1,
  }
}

test "polygons can't touch at a vertex that only one has, but may come as close as they like" {
  other = each("4,0 6,0 6,2 4,2", "4,2 6,1 6,3", "2,4 1,6 3,6", "4,0 8,2 4,4 4,2", "3,5 5,3 6,6")
  expect PolygonMap(polygons([block, other])) fails Clash { first: 0, second: 1 }
  expect PolygonMap(polygons([block, "4.000000000000000000000000000001,2 6,1 6,3"])) succeeds
}

test "a refusal names the two polygons that clash, and not their neighbors" {
  all = polygons([frame, "1,1 2,1 2,2", "20,0 24,0 24,4", block])
  message = "{PolygonMap(all).vertex_count()}" catch problem { "{problem}" }
  expect message == "polygons 1 and 3 overlap, or touch where they don't share a vertex or an edge"
}

test "a map is refused exactly when a plain check finds a clash, and names a real one" (seed: u64) {
  set_time_limit(120s)
  var rng = random.new(seed)
  map = patchwork(edit rng, 4 + rng.below(16))
  for _ in 0..4 {
    var all = patched(edit rng, map)
    rng.shuffle(edit all)
    spots = all.map(polygon => polygon.rings.map(ring => ring.map(spot)))
    _ = PolygonMap(all) catch problem {
      expect problem.first < problem.second and clash(spots[problem.first], spots[problem.second])
      continue
    }

    for at, one in spots { expect not spots[..at].any(other => clash(one, other)) }
  }
}
