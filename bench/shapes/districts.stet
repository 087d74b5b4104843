// Maps of about any number of districts. Most have ragged borders, and about 40 vertices for each.

import math { tau }
import random
import samearea { Point, Polygon }
import ./drawing { Corner, whole }

pub type Plan =
  | grid
  | row
  | column
  | enclaves  // Each fills a hole in one large district.
  | nest      // Each fills the hole of the next.
  | frames    // A nest of plain squares, so nearly every move is blocked.
  | fan       // They all meet at one vertex.

const width = 10_000

pub fn polygons(plan: Plan, count: Size) -> List<Polygon> {
  side = count.isqrt()
  districts: List<List<List<Point>>> = match plan {
    :grid => List.filled_by(side * side, at => [block(at % side, at / side, 1, 20)])
    :row => List.filled_by(count, at => [block(at, 0, 1, 14)])
    :column => List.filled_by(count, at => [block(0, at, 1, 14)])
    :enclaves => {
      holes = List.filled_by(side * side, at => block(at % side * 2, at / side * 2, 1, 10))
      [[block(-1, -1, 2 * side + 1, 10)] + holes] + holes.map(hole => List.filled(1, hole))
    }
    :nest | :frames => {
      edges = if plan == :nest { 10 } else { 1 }
      rings = List.filled_by(count + 1, at => block(-at, -at, 2 * at + 1, edges))
      List.filled_by(count, at => [rings[at + 1], rings[at]])
    }
    :fan => List.filled_by(count, at => [wedge(at, count)])
  }

  districts.map(rings => Polygon(rings[0], rings[1..]) catch flaw { panic("{flaw}") })
}

// A square, placed and sized in units of `width`, each of whose sides has this many edges.
fn block(x: Int, y: Int, size: Int, edges: Size) -> List<Point> {
  corners = [(x, y), (x + size, y), (x + size, y + size), (x, y + size)]
  sides = List.filled_by(4, at => {
    (from, to) = (corners[at], corners[(at + 1) % 4])
    if from < to { border(from, to, edges) } else { border(to, from, edges).reversed() }
  })

  sides.flat_map(side => copy side[..edges])
}

// The districts on both sides get the same vertices.
fn border(from: Corner, to: Corner, edges: Size) -> List<Point> {
  var rng = random.new(u64.wrap((from.0 + to.0) * 1_000_003 + from.1 + to.1))
  List.filled_by(edges + 1, at => {
    x = width * (from.0 * (edges - at) + to.0 * at) / edges
    y = width * (from.1 * (edges - at) + to.1 * at) / edges
    if 0 < at < edges { Point(x + rng.below(200), y + rng.below(200)) } else { Point(x, y) }
  })
}

fn wedge(number: Int, count: Size) -> List<Point> {
  rim = List.filled_by(41, at => {
    angle = tau * F64((40 * number + at) % (40 * count)) / F64(40 * count)
    radius = F64(width * count + at % 2 * 200)
    Point(whole(radius * angle.cos()), whole(radius * angle.sin()))
  })

  [Point(0, 0)] + rim
}
