// Finds two polygons that can't be in one map, by sweeping a line across them from left to right
// (Shamos and Hoey, "Geometric intersection problems", 1976).
//
// Only edges that are next to each other on the line are compared. A search by boxes would compare
// every pair of polygons that are nested, or that fan out from one vertex.

import ./point { Point, compare_x, compare_y }
import ./polygon { Polygon }
import ./segments { turn }

// An edge, from the end that the line comes to first. Going up the line, one either enters the
// edge's polygon here or leaves it.
type Side { from: read Point, to: read Point, polygon: Size, is_entrance: Bool }

pub fn find_clash(polygons: [Polygon]) -> (Size, Size)? {
  var stops = corners(polygons)
  stops.sort_with((a, b) => comes_first(a.vertex, b.vertex))

  // The sides that the line crosses, from the bottom up.
  var line = List<Side>(), done: Size = 0
  while done < stops.size {
    (vertex, polygon) = (stops[done].vertex, stops[done].polygon)
    var starting = List<Side>()
    while done < stops.size and stops[done].vertex == vertex {
      starting.append(stops[done].sides_ahead())
      done += 1
    }

    // A side that has this vertex on it has to end here.
    low = line.partition_point(side => turn(side.from, side.to, vertex) > 0)
    var high = low
    while high < line.size and turn(line[high].from, line[high].to, vertex) == 0 {
      if line[high].to != vertex { return (line[high].polygon, polygon) }
      high += 1
    }

    starting.sort_with(starts_below)
    above = low + starting.size
    line.replace_range(low, high, starting)
    for at in max(low, 1)..min(above + 1, line.size) {
      if clash(line[at - 1], line[at]) { return (line[at - 1].polygon, line[at].polygon) }
    }
  }

  none
}

// The line leans a little, so that it comes to the bottom of an upright edge before the top.
fn comes_first(a: Point, b: Point) -> Bool {
  order = compare_x(a, b)
  if order != 0 { order < 0 } else { compare_y(a, b) < 0 }
}

// A vertex and its neighbors, in the order that has the polygon's ground on the left.
type Corner { previous: read Point, vertex: read Point, next: read Point, polygon: Size }

fn corners(polygons: [Polygon]) -> List<Corner> {
  var all = List<Corner>()
  for polygon, each in polygons {
    for number, ring in each.rings {
      forward = if is_counterclockwise(ring) == (number == 0) { 1 } else { -1 }
      for at, vertex in ring {
        previous = ring[(at - forward).floor_mod(ring.size)]
        next = ring[(at + forward).floor_mod(ring.size)]
        all.push(Corner { previous, vertex, next, polygon })
      }
    }
  }

  all
}

// A ring turns its own way at its leftmost vertex. Its area would tell too, but can be very long.
fn is_counterclockwise(ring: [Point]) -> Bool {
  var first: Size = 0
  for at, vertex in ring {
    if comes_first(vertex, ring[first]) { first = at }
  }

  turn(ring[(first - 1).floor_mod(ring.size)], ring[first], ring[(first + 1) % ring.size]) > 0
}

fn Corner.sides_ahead(self) -> List<Side> {
  sides = [
    Side { from: @vertex, to: @next, polygon: @polygon, is_entrance: true },
    Side { from: @vertex, to: @previous, polygon: @polygon, is_entrance: false },
  ]

  sides.filter(side => comes_first(side.from, side.to))
}

// Orders two sides from the same vertex. At a shared edge, one polygon is left before the other is
// entered.
fn starts_below(a: Side, b: Side) -> Bool {
  order = turn(a.from, a.to, b.to)
  if order != 0 { order > 0 } else { b.is_entrance and not a.is_entrance }
}

// After two entrances in a row, the line is in both polygons.
fn clash(lower: Side, upper: Side) -> Bool {
  (lower.is_entrance and upper.is_entrance) or (lower.divides(upper) and upper.divides(lower))
}

// Whether the other's ends are on opposite sides of this one's line.
fn Side.divides(self, other: Side) -> Bool {
  turn(@from, @to, other.from) * turn(@from, @to, other.to) < 0
}
