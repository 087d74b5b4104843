import ./fraction { Fraction }
import ./segments { touches }

// Small numbers, so that segments often just touch, or run along each other.
type Coordinate = Int where -9 <= it <= 9
data Sample { x: Coordinate, y: Coordinate }

fn Sample.point(self, unit: Fraction) -> Point {
  Point.of(Fraction(@x, 3).mul(unit), Fraction(@y, 3).mul(unit))
}

fn cell_of(grid: Grid, point: Point) -> Cells { grid.cell(point) else panic("it's on the grid") }

fn along(grid: Grid, from: Point, to: Point) -> Slab {
  (first, last) = (cell_of(grid, from), cell_of(grid, to))
  slope = slope_between(first, last)
  Slab(first, slope).union(Slab(last, slope))
}

test "the slabs along two segments miss each other just when the segments do" (
  samples: [Sample; 4],
) {
  zeros = "0".repeat(200)
  unit = Fraction.parse(each("1", "1{zeros}", "1/1{zeros}")) else panic("it's a fraction")
  points = samples.map(sample => sample.point(unit))
  [a, b, c, d] = points else panic("there are four")
  grid = Grid(Bounds.of(points))
  (one, other) = (along(grid, a, b), along(grid, c, d))
  expect (one.misses(other) or other.misses(one)) == not touches(a, b, c, d)
}

test "a long edge misses a row that's close beside it, and inside its box" {
  grid = Grid(Bounds.of([Point(0, 0), Point(4_000_000, 4_000_000)]))
  edge = along(grid, Point(0, 0), Point(4_000_000, 3_000_000))
  row = along(grid, Point(4, 4), Point(400, 301)).turned(edge.slope)
  far_end = along(grid, Point(3_999_600, 2_999_701), Point(3_999_996, 2_999_998)).turned(edge.slope)
  expect edge.misses(row.union(far_end).union(Slab.empty(edge.slope)))

  below = along(grid, Point(8, 5), Point(12, 8)).turned(edge.slope)
  expect not edge.misses(row.union(below))
}

test "the grid's last cells can be turned to any slope, and beyond them a point has none" {
  grid = Grid(Bounds.of([Point(1, 1)]))
  slab = along(grid, Point(-64, -64), Point(63, 63))
  steepest = 1 << 62
  expect not slab.turned(steepest).turned(-steepest).misses(slab.turned(steepest))
  expect grid.cell(Point(each(64, -65, Int.max_value()), 0)) is none
}
