import samearea {
  BadMapRequest, Fraction, MapRing, MapStep, Point, PolygonMap, Position, SimplifiedMap,
  simplify_map,
}
import ./helpers/written { points, polygons }

const north = "0,0 12,12 24,12 36,0 18,60"
const south = "0,0 18,-30 36,0 24,12 12,12"
const rock = "15,14 16,14 16,15"
const reef = "20,14 21,14 20,15"

fn simplified(
  texts: [Str],
  target: Size = 0,
  pins: Str = "",
  max_bits: Size = 64,
) -> SimplifiedMap {
  simplify_map(PolygonMap(polygons(texts)), target, max_bits, points(pins))
}

// `vertices` are the two that are removed, and then the one that's added.
fn step(rings: [(Size, Size)], vertices: Str, displacement: Fraction) -> MapStep {
  [first, second, added] = points(vertices) else panic("a step has three vertices")
  MapStep {
    rings: rings.map(((polygon, ring)) => MapRing { polygon, ring }),
    removed: (first, second),
    added,
    displacement,
  }
}

test "a move on a shared border is one step, made in both rings" {
  expect PolygonMap(polygons([north, south])).vertex_count() == 6
  result = simplified([north, south], target: 5)
  expect result.steps == [step([(0, 0), (1, 0)], "12,12 24,12 16,16", Fraction(36))]
  expect result.map.polygons == polygons(["0,0 16,16 36,0 18,60", "0,0 18,-30 36,0 16,16"])
  expect result.stop == :target_reached
}

test "a tie goes to the earliest polygon, and the step is as that one sees it" {
  result = simplified([south, north], target: 5)
  expect result.steps == [step([(0, 0), (1, 0)], "24,12 12,12 20,16", Fraction(36))]
}

test "a shared pair may be last and first in both rings" {
  result = simplified(["24,12 36,0 18,60 0,0 12,12", "12,12 0,0 18,-30 36,0 24,12"], target: 5)
  expect result.steps == [step([(0, 0), (1, 0)], "12,12 24,12 16,16", Fraction(36))]
  expect result.map.polygons == polygons(["36,0 18,60 0,0 16,16", "0,0 18,-30 36,0 16,16"])
}

test "a move on a border between two junctions isn't made if it's too far" {
  pins = "50,0 0,50 -50,0"
  near = simplified(["0,0 0,4 5,4 2,0", "0,0 0,4 5,4 2,0 {pins}"], pins: pins)
  expect near.steps == [step([(0, 0), (1, 0)], "0,4 5,4 0,14", Fraction(100, 7))]
  expect near.map.polygons == polygons(["0,0 0,14 2,0", "0,0 0,14 2,0 {pins}"])
  expect near.stop == :all_pinned

  far = simplified(["0,0 0,4 5,4 19/10,0", "0,0 0,4 5,4 19/10,0 {pins}"], pins: pins)
  expect far.steps.is_empty() and far.stop == :too_far
}

test "a move on a shared border has to be within the limit" {
  texts: List<Str> = ["0,0 1,1 2,1 3,0 1,3", "0,0 1,-3 3,0 2,1 1,1"]
  tight = simplified(texts, target: 5, max_bits: 2)
  expect tight.steps.is_empty() and tight.stop == :fraction_limit

  loose = simplified(texts, target: 5, max_bits: 3)
  expect loose.steps == [step([(0, 0), (1, 0)], "1,1 2,1 4/3,4/3", Fraction(1, 4))]
  expect loose.map.polygons == polygons(["0,0 4/3,4/3 3,0 1,3", "0,0 1,-3 3,0 4/3,4/3"])
  expect loose.stop == :target_reached
}

test "junctions count as pinned" {
  result = simplified([north, south])
  expect result.steps == [step([(0, 0), (1, 0)], "12,12 24,12 16,16", Fraction(36))]
  expect result.stop == :all_pinned
}

test "a pin holds in every polygon that has it" {
  result = simplified([north, south], pins: "12,12")
  expect result.steps.is_empty() and result.stop == :all_pinned
}

test "a border can't carry an enclave into the neighbor" {
  texts: List<Str> = ["{north} | {rock}", south, rock]
  expect PolygonMap(polygons(texts)).vertex_count() == 9
  result = simplified(texts)
  expect result.steps == [step([(0, 0), (1, 0)], "12,12 24,12 20,16", Fraction(36))]
  expect result.stop == :all_pinned
}

test "a coast can't swallow an island, or come to touch it" {
  result = simplified([south, each(reef, "20,16 22,20 20,20")], pins: "0,0 36,0")
  expect result.steps == [step([(0, 0)], "24,12 12,12 16,16", Fraction(36))]
  expect result.stop == :all_pinned
}

test "islands can rule out every move" {
  result = simplified([south, reef, rock], pins: "0,0 36,0")
  expect result.steps.is_empty() and result.stop == :would_cross
}

test "a hole and the polygon that fills it are reduced together" {
  texts: List<Str> = ["-100,-50 140,-50 18,100 | {south}", south]
  expect PolygonMap(polygons(texts)).vertex_count() == 8
  result = simplified(texts)
  expect result.steps == [
    step([(0, 1), (1, 0)], "24,12 12,12 20,16", Fraction(36)),
    step([(0, 1), (1, 0)], "36,0 20,16 228/5,16", Fraction(18432, 77)),
  ]

  last = "0,0 18,-30 228/5,16"
  expect result.map.polygons == polygons(["-100,-50 140,-50 18,100 | {last}", last])
  expect result.stop == :only_triangles
}

test "a vertex on a straight border is dropped, even between two junctions" {
  result = simplified(["0,0 4,0 4,2 4,4 0,4", "4,0 8,2 4,4 4,2", "0,4 4,4 8,2 4,9"])
  expect result.steps == [step([(0, 0), (1, 0)], "4,0 4,2 4,0", Fraction(0))]
  expect result.map.polygons == polygons(["0,0 4,0 4,4 0,4", "4,0 8,2 4,4", "0,4 4,4 8,2 4,9"])
  expect result.stop == :all_pinned and result.map.vertex_count() == 6
}

test "a corner where two polygons touch is a junction" {
  result = simplified(["0,0 4,0 4,4 0,4", "4,4 8,4 8,8 4,8"])
  expect result.steps
    == [step([(0, 0)], "0,0 4,0 0,-4", Fraction(8)), step([(1, 0)], "8,4 8,8 12,4", Fraction(8))]

  expect result.stop == :only_triangles
}

test "an empty map is within any target" {
  expect simplified([]) == SimplifiedMap { map: PolygonMap([]), steps: [], stop: :target_reached }
}

test "a pin has to be a vertex of some polygon" {
  map = PolygonMap(polygons([north, south][..each(0, 2)]))
  message = "{simplify_map(map, 0, 64, points("1,1")).stop}" catch problem { "{problem}" }
  expect message == "the pin (1, 1) isn't a vertex of the map"
}

test "the first of several pins that miss is named" {
  expect simplified(
    ["0,0 7,0 7,7 0,7 | 1,1 2,1 1,9/8 | 4,4 41/8,4 4,41/8"],
    target: 99,
    pins: "0,0 5,5 3,3",
    max_bits: 6,
  ) fails BadMapRequest.pin_is_not_a_vertex(Point(5, 5))
}

test "a vertex that's over the limit is named with its polygon, ahead of a pin that misses" {
  expect simplified(
    ["-1,0 -2,0 -2,1", "0,0 7,0 7,7 0,7 | 1,1 2,1 1,9/8"],
    pins: "5,5",
    max_bits: 3,
  ) fails BadMapRequest.vertex_over_limit(1, Position { ring: 1, vertex: 2 })

  expect "{BadMapRequest.vertex_over_limit(3, Position { ring: 1, vertex: 2 })}"
    == "vertex 2 of ring 1 of polygon 3 already has a fraction that's longer than max_bits"
}
