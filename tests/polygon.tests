import random
import samearea { Fraction, Polygon, Position }
import ./helpers/drawn { scribbled, tangle }
import ./helpers/plain { is_polygon, spot }
import ./helpers/written { points, square }

test "a polygon's area leaves out its holes, whichever way they run" {
  polygon = Polygon(square(0, 0, 10), [square(1, 1, 2), points("5,5 5,6 11/2,5")])
  expect polygon.area() == Fraction(383, 4)
  expect polygon.ring_area(2) == Fraction(1, 4)
  expect polygon.vertex_count() == 11
  expect polygon.outer() == square(0, 0, 10) and polygon.holes().size == 2
}

test "a ring needs three vertices" {
  expect Polygon([]) fails :too_few_vertices(0)
  expect Polygon(square(0, 0, 9), [points("1,1 2,2")]) fails :too_few_vertices(1)
}

test "a vertex can't repeat, even to close the ring" {
  expect Polygon(points("0,0 4,0 4,0 0,4")) fails :repeated_vertex(Position { ring: 0, vertex: 1 })
  expect Polygon(points("0,0 4,0 0,4 0,0")) fails :repeated_vertex(Position { ring: 0, vertex: 3 })
}

test "a ring can't cross itself, touch itself, fold back or be flat" {
  ring = each("0,0 4,4 4,0 0,4", "0,0 4,0 4,4 2,0 0,4", "0,0 6,0 4,0 4,4", "0,0 1,1 2,2")
  expect Polygon(points(ring)) fails :edges_touch(_, _)
}

test "a ring may have vertices along a straight side" {
  expect Polygon(points("0,0 1,0 2,0 2,2")) succeeds
}

test "a hole can't touch another ring, but may come as close as it likes" {
  expect Polygon(square(0, 0, 9), [points("0,4 3,3 3,5")]) fails :edges_touch(_, _)
  expect Polygon(square(0, 0, 9), [square(1, 1, 2), square(3, 3, 2)]) fails :edges_touch(_, _)
  close = points("8.999999999999999999999999999999,4 3,3 3,5")
  expect Polygon(square(0, 0, 9), [close]) succeeds
}

test "a hole has to be inside the outer ring" {
  bay = points("0,0 9,0 9,9 7,9 7,2 2,2 2,9 0,9")
  expect Polygon(bay, [square(4, 4, 1)]) fails :hole_outside(1)
  expect Polygon(square(0, 0, 9), [square(1, 1, 1), square(20, 0, 1)]) fails :hole_outside(2)
  expect Polygon(square(3, 3, 1), [square(0, 0, 9)]) fails :hole_outside(1)
}

test "a hole can't be inside another, but may be in its bay" {
  expect Polygon(square(0, 0, 9), [square(3, 3, 1), square(1, 1, 7)]) fails :hole_in_hole(1, 2)
  bay = points("0,0 9,0 9,9 7,9 7,2 2,2 2,9 0,9")
  expect Polygon(square(-1, -1, 11), [bay, square(4, 4, 1)]) succeeds
}

test "a flaw says where it is" {
  message = "{Polygon(points("0,0 4,4 4,0 0,4")).area()}" catch flaw { "{flaw}" }
  expect message == "the edges from vertex 0 of ring 0 and from vertex 2 of ring 0 cross or touch"
}

test "rings are accepted exactly when a plain check accepts them" (seed: u64) {
  set_time_limit(120s)
  var rng = random.new(seed)
  rings = scribbled(edit rng, tangle(edit rng), 12)
  if is_polygon(rings.map(ring => ring.map(spot))) {
    expect Polygon(rings[0], rings[1..]) succeeds
  } else {
    expect Polygon(rings[0], rings[1..]) fails _
  }
}
