// Shapes and pins that are drawn at random.

import random
import samearea { Fraction, Point, Polygon, PolygonMap }
import ./plain { along, spot }
import ./written { polygons, square }

// Picks each vertex with a chance of `odds` in `out_of`.
pub fn some_pins(
  edit rng: random.Rng,
  rings: [List<Point>],
  odds: Size,
  out_of: Size = 8,
) -> List<Point> {
  rings.join([]).filter(_ => rng.below(out_of) < odds)
}

// A jagged, crowded polygon on a coarse grid, where ties, straight sides and near misses are
// common.
pub fn tangle(edit rng: random.Rng, vertices: Size = 16) -> Polygon {
  side = 6 + vertices / 20 * 6 + rng.below(12)
  var polygon = Polygon(square(0, 0, side)) catch _ { panic("a square is a polygon") }
  for _ in 0..60 + vertices / 20 * 600 {
    if polygon.vertex_count() >= vertices { break }
    rings = scribbled(edit rng, polygon, side)
    polygon = Polygon(rings[0], rings[1..]) catch _ { continue }
  }

  polygon
}

// A wall whose teeth and holes come in just a few sizes, so that most moves tie with others.
pub fn battlements(edit rng: random.Rng, teeth: Size) -> Polygon {
  var outer: List<Point> = [Point(0, 0), Point(4 * teeth, 0)], holes = List<List<Point>>()
  for tooth in reverse 0..teeth {
    (x, top) = (4 * tooth, 7 + rng.below(2))
    outer.extend([Point(x + 4, 5), Point(x + 3, 5), Point(x + 3, top), Point(x + 1, top)])
    outer.push(Point(x + 1, 5))
    if rng.below(4) > 0 {
      holes.push(square(x + 1, 1 + rng.below(2), 1 + rng.below(2)))
    }
  }

  outer.push(Point(0, 5))
  Polygon(outer, holes) catch _ { panic("the holes are inside the wall") }
}

// The same shape, with its holes shuffled, and each ring started anywhere and run either way.
pub fn restarted(edit rng: random.Rng, polygon: Polygon) -> Polygon {
  var rings = polygon.rings.map(ring => {
    start = rng.below(ring.size)
    turned = ring[start..] + ring[..start]
    if rng.below(2) == 0 { turned } else { turned.reversed() }
  })

  rng.shuffle(edit rings[1..])
  Polygon(rings[0], rings[1..]) catch _ { panic("it's the same shape") }
}

// Adds a vertex or a small hole anywhere, so the rings may no longer be a polygon.
pub fn scribbled(edit rng: random.Rng, polygon: Polygon, side: Int) -> List<List<Point>> {
  var rings = copy polygon.rings
  (x, y) = (rng.below(side + 1), rng.below(side + 1))
  if rng.below(3) == 0 {
    rings.push(List.filled_by(3, _ => near(edit rng, x, y)))
  } else {
    edit ring = rings[rng.below(rings.size)]
    ring.insert(rng.below(ring.size + 1), Point(x, y))
  }

  rings
}

fn near(edit rng: random.Rng, x: Int, y: Int) -> Point {
  Point.of(Fraction(2 * x + rng.below(4), 2), Fraction(2 * y + rng.below(4), 2))
}

// A crowded map on a coarse grid, with shared borders, corners that touch, islands and enclaves.
pub fn patchwork(edit rng: random.Rng, vertices: Size = 18) -> PolygonMap {
  var map = PolygonMap(polygons(["0,0 12,0 12,12 0,12"])) catch _ { panic("it has one polygon") }
  for _ in 0..20 * vertices {
    if map.vertex_count() >= vertices { break }
    map = PolygonMap(patched(edit rng, map)) catch _ { continue }
  }

  reordered(edit rng, map)
}

// Adds vertices along a map's edges. Where there's room, a triangle is built against some of them,
// which makes a junction on a straight side.
pub fn subdivided(edit rng: random.Rng, take map: PolygonMap) -> PolygonMap {
  var result = map
  for _ in 0..12 {
    rings = result.rings()
    ring = rings[rng.below(rings.size)]
    at = rng.below(ring.size)
    (from, to) = (ring[at], ring[(at + 1) % ring.size])
    middle = along(spot(from), spot(to), Fraction(1, 2 + rng.below(3))).point()
    var all = result.polygons.map(polygon => polygon.rings)
    bend(edit all, from, to, middle)
    result = map_of(all) catch _ { panic("it's the same shape") }

    for _ in 0..4 {
      (x, y) = (rng.below(21) - 4, rng.below(21) - 4)
      third = if rng.below(2) == 0 { to } else { near(edit rng, x, y) }
      result = map_of(all + [[[middle, Point(x, y), third]]]) catch _ { continue }
      break
    }
  }

  reordered(edit rng, result)
}

fn map_of(all: [List<List<Point>>]) -> PolygonMap {
  PolygonMap(all.map(rings => Polygon(rings[0], rings[1..])))
}

fn reordered(edit rng: random.Rng, map: PolygonMap) -> PolygonMap {
  var shuffled = map.polygons.map(polygon => restarted(edit rng, polygon))
  rng.shuffle(edit shuffled)
  PolygonMap(shuffled) catch _ { panic("it's the same map") }
}

// Makes one change that leaves polygons, though they may no longer be a map.
pub fn patched(edit rng: random.Rng, map: PolygonMap) -> List<Polygon> {
  loop {
    var all = map.polygons.map(polygon => polygon.rings)
    patch(edit rng, edit all)
    return all.map(rings => Polygon(rings[0], rings[1..])) catch _ { continue }
  }
}

fn patch(edit rng: random.Rng, edit all: List<List<List<Point>>>) {
  polygon = rng.below(all.size)
  ring = copy all[polygon][rng.below(all[polygon].size)]
  at = rng.below(ring.size)
  (from, to) = (ring[at], ring[(at + 1) % ring.size])
  (x, y) = (rng.below(21) - 4, rng.below(21) - 4)
  speck = List.filled_by(3, _ => near(edit rng, x, y))
  match rng.below(30) {
    0 => all.push([speck])
    1 | 2 => all[polygon].push(speck)
    3 | 4 => all.push([ring])
    5 => all.push([[from, to, Point(x, y)]])
    6 => all.push([[from, ring[rng.below(ring.size)], Point(x, y)]])
    7 => all.push([[from, speck[0], speck[1]]])
    8 => {
      // Cuts the polygon in two.
      outer = copy all[polygon][0]
      cut = rng.below(outer.size)
      all[polygon][0] = copy outer[..cut + 1]
      all.push([outer[cut..] + outer[..1]])
    }
    9..=12 => bend(edit all, from, to, Point(x, y))
    else => {
      // The rest bend only a shared border, or put a vertex along it.
      if all.join([]).count(each => each.has(from) and each.has(to)) < 2 { return }
      middle = along(spot(from), spot(to), Fraction(1, 2)).point()
      bend(
        edit all,
        from,
        to,
        if rng.below(12) == 0 and middle.fits(6) { middle } else { Point(x, y) },
      )
    }
  }
}

// Puts a new vertex in the edge between `from` and `to`, in each ring that has it.
fn bend(edit all: List<List<List<Point>>>, from: Point, to: Point, vertex: Point) {
  for edit rings in all {
    for edit ring in rings {
      for at in 0..ring.size {
        if [from, to].has(ring[at]) and [from, to].has(ring[(at + 1) % ring.size]) {
          ring.insert(at + 1, vertex)
          break
        }
      }
    }
  }
}
