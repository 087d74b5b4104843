// Six shapes whose parts lie close together. Each once took a time that grew with the square of its
// size, in some views.

import ./drawing { Corner, Rings, turned }

// The counts are of teeth, bars or strips. `small_count` is just enough to show growth with the
// square of the size, and `percent_kept` is how far the shape is reduced.
pub table Kind | small_count: Size | full_count: Size | percent_kept: Size {
  sawtooth     | 150               | 6_000            | 50
  wall         | 500               | 20_000           | 50
  wall_map     | 500               | 20_000           | 50
  comb         | 200               | 10_000           | 90
  chart        | 800               | 25_000           | 50
  fields       | 800               | 40_000           | 76
}

pub fn Kind.is_map(self) -> Bool { shape(self, 2).size > 1 }

// Returns the polygons of a shape that has `count` teeth, bars or strips.
pub fn shape(kind: Kind, count: Size) -> List<Rings> {
  match kind {
    // It's slanted, and has a small hole beside each tooth.
    :sawtooth => [turned(sawtooth(count), (1, 1))]
    // It has short teeth, with a small hole beside each.
    :wall => [wall(count)]
    // The same, with a district in each hole.
    :wall_map => with_holes_filled(wall(count))
    // It's upright, and has a hole in each tooth.
    :comb => [comb(count)]
    // The outline of a bar chart, with tall, thin bars.
    :chart => [[chart(count)]]
    // A map of tall strips.
    :fields => fields(count, 1_000_000)
  }
}

fn with_holes_filled(rings: Rings) -> List<Rings> {
  [rings] + rings[1..].map(hole => List.filled(1, hole))
}

fn sawtooth(teeth: Size) -> Rings {
  var outer: List<Corner> = [(-50, 0)], holes = Rings()
  end = 200 * teeth
  for x in 0..end by 200 {
    outer.extend([(x + 30, 10), (x + 70, 40), (x + 100, 40)])
    holes.push([(x, 41), (x + 2, 41), (x + 2, 54), (x, 54)])
  }

  outer.extend([(end + 50, 0), (end + 50, end), (-50, end)])
  [outer] + holes
}

fn wall(teeth: Size) -> Rings {
  var outer = List<Corner>(), holes = Rings()
  end = 8 * teeth
  for x in 0..end by 8 {
    outer.extend([(x, 4), (x, 0), (x + 4, 0), (x + 4, 4)])
    holes.push([(x, 5), (x + 2, 5), (x + 2, 7), (x, 7)])
  }

  outer.extend([(end, 4), (end, 100), (-8, 100), (-8, 4)])
  [outer] + holes
}

fn comb(teeth: Size) -> Rings {
  var outer: List<Corner> = [(8 * teeth, -2), (0, -2)], holes = Rings()
  for x in 0..8 * teeth by 8 {
    outer.extend([(x, 100), (x + 4, 100), (x + 4, 0), (x + 8, 0)])
    holes.push([(x + 1, 50), (x + 3, 50), (x + 2, 52)])
  }

  [outer] + holes
}

fn chart(bars: Size) -> List<Corner> {
  var ring: List<Corner> = [(bars, 0), (0, 0)]
  for at in 0..bars {
    height = 1 + (7_919 * at * at + at) % 1_000_003
    ring.extend([(at, height), (at + 1, height)])
  }

  ring
}

pub fn fields(count: Size, height: Int) -> List<Rings> {
  bottom = List.filled_by(count + 1, at => (10 * at, 7_919 * at * at % 1_009))
  top = List.filled_by(count + 1, at => (10 * at, height + 7_919 * at * at % 1_013))
  List<Rings>.filled_by(count, at => {
    right = (10 * at + 7, height + 1_100)
    left = (10 * at + 3, height + 1_200)
    [[bottom[at], bottom[at + 1], top[at + 1], right, left, top[at]]]
  })
}
