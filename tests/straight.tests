import samearea {
  BadMapRequest, BadRequest, Point, Polygon, PolygonMap, drop_straight_vertices,
  drop_straight_vertices_in_map, simplify,
}
import ./helpers/written { points, polygon, polygons }

const plot = "0,0 2,0 4,0 4,1 4,3 4,4 0,4"
const field = "0,0 10,0 10,10 5,10 0,10 | 2,2 4,2 6,2 4,4 2,6"
const plain_field = "0,0 10,0 10,10 0,10 | 2,2 6,2 2,6"
const west = "0,0 2,0 4,0 4,2 4,4 0,4"
const east = "4,0 8,0 8,4 4,4 4,2"

fn dropped(text: Str, pins: Str = "") -> Polygon {
  drop_straight_vertices(polygon(text), points(pins))
}

fn dropped_in_map(texts: [Str], pins: Str = "") -> PolygonMap {
  drop_straight_vertices_in_map(PolygonMap(polygons(texts)), points(pins))
}

test "the vertices on straight sides go, and the corners stay" {
  expect drop_straight_vertices(polygon(plot)) == polygon("0,0 4,0 4,4 0,4")
}

test "a pin on a straight side stays" {
  expect dropped(plot, pins: each("4,1 0,0", "4,1 4,1")) == polygon("0,0 4,0 4,1 4,4 0,4")
}

test "the first pin that isn't a vertex is named, even if it's on an edge" {
  pins = each("3,0", "4,1 3,0 9,9")
  expect dropped(plot, pins) fails BadRequest.pin_is_not_a_vertex(Point(3, 0))
}

test "a ring whose first vertex goes begins at the first that's left" {
  expect dropped("2,0 3,0 4,0 2,2 0,4 0,0 1,0") == polygon("4,0 0,4 0,0")
  expect dropped("1,0 0,0 0,4 2,2 4,0 3,0 2,0") == polygon("0,0 0,4 4,0")
}

test "a vertex has to be exactly on the line" {
  expect dropped("0,0 1,1/3 3,1 0,5") == polygon("0,0 3,1 0,5")
  bent = "0,0 1,0.{"3".repeat(each(6, 400))} 3,1 0,5"
  expect dropped(bent) == polygon(bent)
}

test "coordinates may be of any length" {
  zeros = "0".repeat(each(30, 5_000))
  expect dropped("0,0 1{zeros},0 2{zeros},0 0,1") == polygon("0,0 2{zeros},0 0,1")
}

test "a hole is treated like an outer ring" {
  expect dropped(field) == polygon(plain_field)
  expect dropped(field, pins: "4,4") == polygon("0,0 10,0 10,10 0,10 | 2,2 6,2 4,4 2,6")
}

test "a vertex on a straight border goes from both neighbors" {
  map = PolygonMap(polygons([west, east]))
  result = drop_straight_vertices_in_map(map)
  expect result.polygons == polygons(["0,0 4,0 4,4 0,4", "4,0 8,0 8,4 4,4"])
  expect map.vertex_count() == 8 and result.vertex_count() == 6
}

test "a pin on a straight border stays in both neighbors" {
  expect dropped_in_map([west, east], pins: "4,2").polygons
    == polygons(["0,0 4,0 4,2 4,4 0,4", east])
}

test "a pin has to be a vertex of some polygon" {
  texts: List<Str> = [west, east]
  expect dropped_in_map(texts[..each(0, 2)], pins: "3,0") fails BadMapRequest.pin_is_not_a_vertex(
    Point(3, 0)
  )
}

test "a hole and the polygon that fills it lose the same vertices" {
  expect dropped_in_map([field, "4,4 6,2 4,2 2,2 2,6"]).polygons
    == polygons([plain_field, "6,2 2,2 2,6"])
}

test "an empty map comes back empty" { expect dropped_in_map([]) == PolygonMap([]) }

test "a junction stays where two districts meet along the straight side of a third" {
  (lower, upper) = ("4,0 8,0 8,2 4,2", "4,2 8,2 8,4 4,4")
  expect dropped_in_map([west, "4,0 8,0 8,2 6,2 4,2", "4,2 6,2 8,2 8,4 4,4"]).polygons
    == polygons(["0,0 4,0 4,2 4,4 0,4", lower, upper])

  // Without it, they wouldn't be a map.
  expect PolygonMap([dropped(west)] + polygons([lower, upper])) fails _
}

test "a junction stays where a border ends partway along a side, or a corner touches one" {
  other = each("4,0 8,0 4,2", "4,2 8,0 8,4")
  expect dropped_in_map([west, other]).polygons == polygons(["0,0 4,0 4,2 4,4 0,4", other])
  inner = "4,4 3,3 4,3"
  expect dropped_in_map([field, inner]).polygons
    == polygons(["0,0 10,0 10,10 0,10 | 2,2 6,2 4,4 2,6", inner])
}

// The outline of the cells whose centers are within `radius` of the middle cell's.
fn traced_disc(radius: Int) -> Polygon {
  var quarter = List<(Int, Int)>(), x = radius, y = 0
  while x > 0 or y < radius {
    quarter.push((2 * x + 1, 2 * y + 1))
    if x * x + (y + 1) * (y + 1) <= radius * radius { y += 1 } else { x -= 1 }
  }

  quarter.push((1, 2 * radius + 1))
  var outline = List<Point>()
  for _ in 0..4 {
    outline.extend(quarter.map(((right, up)) => Point(right, up)))
    quarter = quarter.map(((right, up)) => (-up, right))
  }

  Polygon(outline)
}

test "a disc that was traced from a raster keeps just its corners" {
  disc = traced_disc(60)
  result = drop_straight_vertices(disc)
  expect disc.vertex_count() == 484 and result.vertex_count() == 292
  expect result == simplify(disc, target: 292, max_bits: 64).polygon
}
