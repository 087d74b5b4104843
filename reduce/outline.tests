import ../tests/helpers/written { points }

// The move at vertex 1 gains the triangle (12, 12), (16, 16), (21, 12), and loses the triangle
// (21, 12), (24, 12), (36, 0).
const hill = "0,0 12,12 24,12 36,0 18,-30"
const frame = "-99,-99 99,-99 99,99 -99,99"

fn obstacle(rings: [Str], ring: Size) -> Position? {
  Outline(rings.map(points)).obstacle(Position { ring, vertex: 1 }, Point(16, 16))
}

test "a move that's clear of everything has no obstacle" {
  expect obstacle([hill], 0) is none
  expect obstacle([hill, "14,9 16,9 15,11"], 0) is none
}

test "a new edge can't cross or touch a hole" {
  expect obstacle([hill, each("20,9 23,11 20,11", "20,8 26,8 20,11")], 0)?.ring == 1
}

test "a new edge can't cross its own ring" {
  expect obstacle(["0,0 12,12 24,12 36,0 40,20 16,14 30,30 -9,30"], 0)?.ring == 0
}

test "a new edge can't run back along the edge before it" {
  outline = Outline(Polygon(points("0,0 2,1 4,1 6,0 6,9 -4,9 -4,4")).rings)
  at = Position { ring: 0, vertex: 1 }
  expect outline.obstacle(at, Point(-1, 1)) == Position { ring: 0, vertex: 6 }
}

test "the outer ring can't jump over a hole" {
  expect obstacle([hill, "23,11 24,11 23,11.5"], 0)?.ring == 1
}

test "a hole can't swallow another" {
  expect obstacle([frame, hill, "15,13 17,13 16,14"], 1)?.ring == 2
}

test "obstacles follow the edges as they move" {
  var outline =
    Outline(Polygon(points(frame), [points(hill), points("9,20 11,19 13,19 15,20 12,30")]).rings)
  (dip, e) = (Position { ring: 2, vertex: 1 }, Point(17, 13))
  expect outline.obstacle(dip, e) is none
  outline.collapse(Position { ring: 1, vertex: 1 }, Point(16, 16))
  expect outline.rings[1].points() == points("0,0 16,16 36,0 18,-30")
  expect outline.obstacle(dip, e)?.ring == 1
}

test "a new edge can't run back along the edge after it" {
  outline = Outline(Polygon(points("6,0 4,1 2,1 0,0 -4,4 -4,9 6,9")).rings)
  at = Position { ring: 0, vertex: 1 }
  expect outline.obstacle(at, Point(-1, 1)) == Position { ring: 0, vertex: 3 }
}

test "a vertex on a straight side can be dropped, however close a hole is" {
  outline = Outline(Polygon(points("0,0 4,0 8,0 12,0 6,9"), [points("8,1/999 7,1 9,1")]).rings)
  at = Position { ring: 0, vertex: 1 }
  expect outline.obstacle(at, Point(4, 0)) is none

  // Any other move is still searched: one to another point, or one that cuts off a corner.
  expect outline.obstacle(at, Point(4, 1))?.ring == 1
  expect outline.obstacle(Position { ring: 0, vertex: 2 }, Point(8, 0))?.ring == 1
}

test "a neighbor that shares the move's edges isn't in its way" {
  expect obstacle([hill, each("0,0 12,12 24,12 36,0 18,60", "36,0 24,12 12,12 0,0 18,60")], 0)
    is none
}

test "a neighbor may touch a move at either end, unless it's run along or swallowed" {
  expect obstacle([hill, each("0,0 -4,1 -4,-1", "36,0 40,0 40,4")], 0) is none
  expect obstacle([hill, each("36,0 31,4 31,3", "36,0 25,10 26,9")], 0)?.ring == 1
}

test "a new point can't land on a neighbor's vertex" {
  expect obstacle([hill, "16,16 18,20 16,20"], 0)?.ring == 1
}

// One long edge, from (40, 30) to (4000, 3000), has a row of 90 specks 2 above it.
fn long_shore(others: [List<Point>] = []) -> Outline {
  specks = List.filled_by(90, at => {
    (x, y) = (200 + 40 * at, 152 + 30 * at)
    List<Point>.filled_by(3, corner => Point(x + corner % 2, y + 2 * corner))
  })

  Outline([points("-9,0 0,0 8,-1 20,12 40,30 4000,3000 -9,3000")] + specks + others)
}

test "a long move finds an obstacle in a row that banks let it skip when it's clear" {
  var outline = long_shore()
  at = Position { ring: 0, vertex: 3 }
  outline.fit_banks(at, Point(20, 15))
  expect outline.banks_of_group.size > 90 and outline.obstacle(at, Point(20, 15)) is none

  // This new edge passes above the lowest corner of the first few specks.
  expect outline.obstacle(at, Point(24, 21))?.ring is some(1..=90)
}

test "a long move passes between two rows, and finds an obstacle in either" {
  islands = List.filled_by(90, at => {
    (x, y) = (200 + 40 * at, 148 + 30 * at)
    List<Point>.filled_by(3, corner => Point(x - corner % 2, y - 2 * corner))
  })

  var outline = long_shore(islands)
  at = Position { ring: 0, vertex: 3 }
  outline.fit_banks(at, Point(20, 15))
  expect outline.obstacle(at, Point(20, 15)) is none
  expect outline.obstacle(at, Point(24, 21))?.ring is some(1..=90)
  expect outline.obstacle(at, Point(24, 15))?.ring is some(91..=180)
}

test "a vertex is found for as long as any ring has it" {
  var outline = Outline([hill, "0,0 12,12 24,12 36,0 18,60"].map(points))
  outline.collapse(Position { ring: 0, vertex: 1 }, Point(16, 16))
  expect outline.find(Point(24, 12)) == Position { ring: 1, vertex: 2 }
  expect outline.find(Point(16, 16)) == Position { ring: 0, vertex: 1 }
  outline.collapse(Position { ring: 1, vertex: 1 }, Point(16, 16))
  expect outline.find(Point(24, 12)) is none
}
