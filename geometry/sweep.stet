// Finds two polygons that can't be in one map, by sweeping a line across them from left to right
// (Shamos and Hoey, "Geometric intersection problems", 1976).
//
// Only edges that are next to each other on the line are compared. A search by boxes would compare
// every pair of polygons that are nested, or that fan out from one vertex.

import ./around { following, preceding }
import ./point { Point, compare_x, compare_y }
import ./polygon { Polygon }
import ./segments { turn }

// An edge, from the end that the line comes to first. Going up the line, one either enters the
// edge's polygon here or leaves it.
type Side { from: read Point, to: read Point, polygon: Size, is_entrance: Bool }

// The sides that the line crosses, from the bottom up. They're kept in short stretches, so that a
// change doesn't shift them all. A stretch is empty only if the whole line is.
type Line { stretches: List<List<Side>>, stretch_size: Size }

// `stretch_size` changes only the speed.
pub fn find_clash(polygons: [Polygon], stretch_size: Size = 128) -> (Size, Size)? {
  require stretch_size > 0

  var stops = corners(polygons)
  stops.sort_with((a, b) => comes_first(a.vertex, b.vertex))

  var line = Line { stretches: [[]], stretch_size }, done: Size = 0
  while done < stops.size {
    first = stops[done]
    var starting = List<Side>()
    while done < stops.size and stops[done].vertex == first.vertex {
      starting.append(stops[done].sides_ahead())
      done += 1
    }

    starting.sort_with(starts_below)
    at = line.gather(first.vertex)
    if pass(edit line.stretches[at], first, starting) is some(pair) { return pair }
    line.cut(at)
  }

  none
}

// Replaces the sides that end at a vertex with those that start there, unless two polygons clash.
fn pass(edit sides: List<Side>, corner: Corner, take starting: List<Side>) -> (Size, Size)? {
  low = sides.partition_point(side => side.compare(corner.vertex) < 0)
  var high = low
  while high < sides.size and sides[high].compare(corner.vertex) == 0 {
    if sides[high].to != corner.vertex { return (sides[high].polygon, corner.polygon) }
    high += 1
  }

  above = low + starting.size
  sides.replace_range(low, high, starting)
  for at in max(low, 1)..min(above + 1, sides.size) {
    if clash(sides[at - 1], sides[at]) { return (sides[at - 1].polygon, sides[at].polygon) }
  }

  none
}

// Joins stretches until one has all the sides through a vertex, and the next below and above.
// Returns its number.
fn Line.gather(edit self, vertex: Point) -> Size {
  at = @stretches[1..].partition_point(stretch => stretch[0].compare(vertex) < 0)
  while at + 1 < @stretches.size
      and @stretches[at].last() is some(top)
      and top.compare(vertex) <= 0 {
    next = @stretches.remove(at + 1)
    @stretches[at].append(next)
  }

  at
}

fn Line.cut(edit self, at: Size) {
  while @stretches[at].size >= 2 * @stretch_size {
    top = @stretches[at].split_off(@stretches[at].size - @stretch_size)
    @stretches.insert(at + 1, top)
  }
}

// Returns -1, 0 or 1, as the side passes below a vertex, through it or above it.
fn Side.compare(self, vertex: Point) -> Int { -turn(@from, @to, vertex) }

// The line leans a little, so that it comes to the bottom of an upright edge before the top.
fn comes_first(a: Point, b: Point) -> Bool {
  order = compare_x(a, b)
  if order != 0 { order < 0 } else { compare_y(a, b) < 0 }
}

// A vertex and its neighbors, in the order that has the polygon's ground on the left.
type Corner { previous: read Point, vertex: read Point, next: read Point, polygon: Size }

fn corners(polygons: [Polygon]) -> List<Corner> {
  var all = List<Corner>()
  for polygon, each in polygons {
    for number, ring in each.rings {
      is_backward = is_counterclockwise(ring) != (number == 0)
      for at, vertex in ring {
        var previous = preceding(at, ring.size), next = following(at, ring.size)
        if is_backward { swap(edit previous, edit next) }
        all.push(Corner { previous: ring[previous], vertex, next: ring[next], polygon })
      }
    }
  }

  all
}

// A ring turns its own way at its leftmost vertex. Its area would tell too, but can be very long.
fn is_counterclockwise(ring: [Point]) -> Bool {
  var first: Size = 0
  for at, vertex in ring {
    if comes_first(vertex, ring[first]) { first = at }
  }

  turn(ring[preceding(first, ring.size)], ring[first], ring[following(first, ring.size)]) > 0
}

fn Corner.sides_ahead(self) -> List<Side> {
  sides = [
    Side { from: @vertex, to: @next, polygon: @polygon, is_entrance: true },
    Side { from: @vertex, to: @previous, polygon: @polygon, is_entrance: false },
  ]

  sides.filter(side => comes_first(side.from, side.to))
}

// Orders two sides from the same vertex. At a shared edge, one polygon is left before the other is
// entered.
fn starts_below(a: Side, b: Side) -> Bool {
  order = turn(a.from, a.to, b.to)
  if order != 0 { order > 0 } else { b.is_entrance and not a.is_entrance }
}

// After two entrances in a row, the line is in both polygons.
fn clash(lower: Side, upper: Side) -> Bool {
  (lower.is_entrance and upper.is_entrance) or (lower.divides(upper) and upper.divides(lower))
}

// Whether the other's ends are on opposite sides of this one's line.
fn Side.divides(self, other: Side) -> Bool { @compare(other.from) * @compare(other.to) < 0 }
