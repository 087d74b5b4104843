// Regular shapes whose parts lie close together, and a program that times them.

import samearea { Point, Polygon, PolygonMap, simplify, simplify_map }

pub type Kind =
  | sawtooth  // It's slanted, and has a small hole beside each tooth.
  | wall      // It has short teeth, with a small hole beside each.
  | wall_map  // The same, with a district in each hole.
  | comb      // It has a hole in each tooth.
  | chart     // The outline of a bar chart, with tall, thin bars.
  | fields    // A map of tall strips.

// One of the 16 ways to give the same shape.
pub data View { is_backward: Bool, flips_x: Bool, flips_y: Bool, swaps: Bool }

pub const views: List<View> = List.filled_by(16, bits => View {
  is_backward: bits % 2 == 1,
  flips_x: bits / 2 % 2 == 1,
  flips_y: bits / 4 % 2 == 1,
  swaps: bits / 8 == 1,
})

pub type Corner = (Int, Int)

// The outer ring and then the holes.
pub type Rings = List<List<Corner>>

// Returns the polygons of a shape that has `count` teeth, bars or strips.
pub fn shape(kind: Kind, count: Size) -> List<Rings> {
  match kind {
    :sawtooth => [turned(sawtooth(count), (1, 1))]
    :wall => [wall(count)]
    :wall_map => with_holes_filled(wall(count))
    :comb => [comb(count)]
    :chart => [[chart(count)]]
    :fields => fields(count, 1_000_000)
  }
}

// Turns a shape, and enlarges it, so that (1, 0) goes to `way`.
pub fn turned(rings: [List<Corner>], way: Corner) -> Rings {
  rings.map(ring => ring.map(((x, y)) => (x * way.0 - y * way.1, x * way.1 + y * way.0)))
}

pub fn stretched(rings: [List<Corner>], factor: Int) -> Rings {
  rings.map(ring => ring.map(((x, y)) => (x * factor, y)))
}

fn with_holes_filled(rings: Rings) -> List<Rings> {
  [rings] + rings[1..].map(hole => List.filled(1, hole))
}

fn sawtooth(teeth: Size) -> Rings {
  var outer: List<Corner> = [(-50, 0)], holes = Rings()
  end = 200 * teeth
  for x in 0..end by 200 {
    outer.extend([(x + 30, 10), (x + 70, 40), (x + 100, 40)])
    holes.push([(x, 41), (x + 2, 41), (x + 2, 54), (x, 54)])
  }

  outer.extend([(end + 50, 0), (end + 50, end), (-50, end)])
  [outer] + holes
}

fn wall(teeth: Size) -> Rings {
  var outer = List<Corner>(), holes = Rings()
  end = 8 * teeth
  for x in 0..end by 8 {
    outer.extend([(x, 4), (x, 0), (x + 4, 0), (x + 4, 4)])
    holes.push([(x, 5), (x + 2, 5), (x + 2, 7), (x, 7)])
  }

  outer.extend([(end, 4), (end, 100), (-8, 100), (-8, 4)])
  [outer] + holes
}

fn comb(teeth: Size) -> Rings {
  var outer: List<Corner> = [(8 * teeth, -2), (0, -2)], holes = Rings()
  for x in 0..8 * teeth by 8 {
    outer.extend([(x, 100), (x + 4, 100), (x + 4, 0), (x + 8, 0)])
    holes.push([(x + 1, 50), (x + 3, 50), (x + 2, 52)])
  }

  [outer] + holes
}

fn chart(bars: Size) -> List<Corner> {
  var ring: List<Corner> = [(bars, 0), (0, 0)]
  for at in 0..bars {
    height = 1 + (7_919 * at * at + at) % 1_000_003
    ring.extend([(at, height), (at + 1, height)])
  }

  ring
}

pub fn fields(count: Size, height: Int) -> List<Rings> {
  bottom = List.filled_by(count + 1, at => (10 * at, 7_919 * at * at % 1_009))
  top = List.filled_by(count + 1, at => (10 * at, height + 7_919 * at * at % 1_013))
  List<Rings>.filled_by(count, at => {
    right = (10 * at + 7, height + 1_100)
    left = (10 * at + 3, height + 1_200)
    [[bottom[at], bottom[at + 1], top[at + 1], right, left, top[at]]]
  })
}

fn View.of(self, ring: [Corner]) -> List<Point> {
  points = ring.map(((x, y)) => {
    (right, up) = (if @flips_x { -x } else { x }, if @flips_y { -y } else { y })
    if @swaps { Point(up, right) } else { Point(right, up) }
  })

  if @is_backward { points.reversed() } else { points }
}

// The percentage of a shape's vertices to keep.
pub table share_kept(kind: Kind) -> Size {
  :comb   => 90
  :fields => 76
  else    => 50
}

// The time to check a shape and reduce it to `percent` of its vertices. Several polygons are a map.
pub fn time_to_reduce(shapes: [Rings], view: View, percent: Size) -> Duration {
  all = shapes.map(rings => rings.map(ring => view.of(ring)))
  start = Clock.monotonic()
  polygons = all.map(rings => Polygon(rings[0], rings[1..]) catch flaw { panic("{flaw}") })
  if polygons is [polygon] {
    target = polygon.vertex_count() * percent / 100
    _ = simplify(polygon, target, max_bits: 256) catch problem { panic("{problem}") }
  } else {
    map = PolygonMap(polygons) catch clash { panic("{clash}") }
    target = map.vertex_count() * percent / 100
    _ = simplify_map(map, target, max_bits: 256) catch problem { panic("{problem}") }
  }

  Clock.monotonic() - start
}

fn main() -> u8 {
  [name, number, view_number] = Env.args() else return usage()
  kind = Kind.from_name("{name}") else return usage()
  count = Size.of(number.to_int() else return usage()) else return usage()
  view = views.get(view_number.to_int() else return usage()) else return usage()

  took = time_to_reduce(shape(kind, count), view, share_kept(kind))
  Console.print("checked and reduced in {took}")
  0
}

fn usage() -> u8 {
  Log.line("usage: crowded KIND COUNT VIEW, where the view is from 0 (as it is) to 15")
  2
}
