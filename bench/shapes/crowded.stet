// Six shapes whose parts lie close together. Each once took a time that grew with the square of its
// size, in some views.

import ./drawing { Corner, Rings, turned }

pub type Kind =
  | sawtooth  // It's slanted, and has a small hole beside each tooth.
  | wall      // It has short teeth, with a small hole beside each.
  | wall_map  // The same, with a district in each hole.
  | comb      // It has a hole in each tooth.
  | chart     // The outline of a bar chart, with tall, thin bars.
  | fields    // A map of tall strips.

// Returns the polygons of a shape that has `count` teeth, bars or strips.
pub fn shape(kind: Kind, count: Size) -> List<Rings> {
  match kind {
    :sawtooth => [turned(sawtooth(count), (1, 1))]
    :wall => [wall(count)]
    :wall_map => with_holes_filled(wall(count))
    :comb => [comb(count)]
    :chart => [[chart(count)]]
    :fields => fields(count, 1_000_000)
  }
}

fn with_holes_filled(rings: Rings) -> List<Rings> {
  [rings] + rings[1..].map(hole => List.filled(1, hole))
}

fn sawtooth(teeth: Size) -> Rings {
  var outer: List<Corner> = [(-50, 0)], holes = Rings()
  end = 200 * teeth
  for x in 0..end by 200 {
    outer.extend([(x + 30, 10), (x + 70, 40), (x + 100, 40)])
    holes.push([(x, 41), (x + 2, 41), (x + 2, 54), (x, 54)])
  }

  outer.extend([(end + 50, 0), (end + 50, end), (-50, end)])
  [outer] + holes
}

fn wall(teeth: Size) -> Rings {
  var outer = List<Corner>(), holes = Rings()
  end = 8 * teeth
  for x in 0..end by 8 {
    outer.extend([(x, 4), (x, 0), (x + 4, 0), (x + 4, 4)])
    holes.push([(x, 5), (x + 2, 5), (x + 2, 7), (x, 7)])
  }

  outer.extend([(end, 4), (end, 100), (-8, 100), (-8, 4)])
  [outer] + holes
}

fn comb(teeth: Size) -> Rings {
  var outer: List<Corner> = [(8 * teeth, -2), (0, -2)], holes = Rings()
  for x in 0..8 * teeth by 8 {
    outer.extend([(x, 100), (x + 4, 100), (x + 4, 0), (x + 8, 0)])
    holes.push([(x + 1, 50), (x + 3, 50), (x + 2, 52)])
  }

  [outer] + holes
}

fn chart(bars: Size) -> List<Corner> {
  var ring: List<Corner> = [(bars, 0), (0, 0)]
  for at in 0..bars {
    height = 1 + (7_919 * at * at + at) % 1_000_003
    ring.extend([(at, height), (at + 1, height)])
  }

  ring
}

pub fn fields(count: Size, height: Int) -> List<Rings> {
  bottom = List.filled_by(count + 1, at => (10 * at, 7_919 * at * at % 1_009))
  top = List.filled_by(count + 1, at => (10 * at, height + 7_919 * at * at % 1_013))
  List<Rings>.filled_by(count, at => {
    right = (10 * at + 7, height + 1_100)
    left = (10 * at + 3, height + 1_200)
    [[bottom[at], bottom[at + 1], top[at + 1], right, left, top[at]]]
  })
}

// The percentage of a shape's vertices to keep.
pub table share_kept(kind: Kind) -> Size {
  :comb   => 90
  :fields => 76
  else    => 50
}
