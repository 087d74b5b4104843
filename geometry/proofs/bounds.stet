// Shows that a test which is skipped because of boxes would have found nothing.

part of bounds

pub proof fn boxes_show_meeting(a: Point, b: Point, c: Point, d: Point) {
  spec (p, q, r, s) = (place(a), place(b), place(c), place(d))
  claim if meet(a, b, c, d) { box_of(a, b).overlaps(box_of(c, d)) }

  prove every weights: Weights {
    if weights.join(p, q, r, s) { box_of(a, b).overlaps(box_of(c, d)) }
  } by {
    blend_is_in_box(a, weights.a, b, weights.b)
    blend_is_in_box(c, weights.c, d, weights.d)
  }
}

pub spec fn is_above(point: Point, spot: Point) -> Bool { rise(place(spot), place(point)) > 0 }

// An edge can only cross the ray from a spot that's level with its box, and not to the right of it.
// From the left of the box, it's enough for just one end to be above the spot.
pub proof fn boxes_show_crossing(from: Point, to: Point, spot: Point) {
  spec (edge, box) = (box_of(from, to), box_at(spot))

  claim if crossing(from, to, spot) != 0 {
    edge.bottom <= box.top <= edge.top and box.left <= edge.right
  }

  claim if box.left < edge.left {
    crossing(from, to, spot) == Int(is_above(to, spot)) - Int(is_above(from, spot))
  }

  boxes_show_passing(from, to, spot)
  boxes_show_passing(to, from, spot)
}

proof fn boxes_show_passing(low: Point, high: Point, spot: Point) {
  spec (a, b, s) = (place(low), place(high), place(spot))
  spec (edge, box) = (box_of(low, high), box_at(spot))

  claim if passes_upward(a, b, s) {
    edge.bottom <= box.top <= edge.top and box.left <= edge.right
  }

  claim if box.left < edge.left {
    passes_upward(a, b, s) == (is_above(high, spot) and not is_above(low, spot))
  }

  if rise(a, s) >= 0 and rise(s, b) > 0 {
    spec level = blend(a, rise(s, b), b, rise(a, s))
    blend_is_in_box(low, rise(s, b), high, rise(a, s))
    ranks_keep_order(y_of(a), y_of(s))
    ranks_keep_order(y_of(s), y_of(b))
    ranks_keep_order(x_of(s), x_of(level))
    ranks_keep_order(x_of(level), x_of(s))
  }
}

spec fn x_of(at: Place) -> Ratio { Ratio { top: at.x, bottom: at.scale } }
spec fn y_of(at: Place) -> Ratio { Ratio { top: at.y, bottom: at.scale } }

proof fn blend_is_in_box(a: Point, a_weight: Int, b: Point, b_weight: Int) {
  spec (at, box) = (blend(place(a), a_weight, place(b), b_weight), box_of(a, b))

  require a_weight >= 0, b_weight >= 0, a_weight + b_weight > 0

  claim at.scale > 0
  claim box.left <= rank_of(x_of(at)) <= box.right and box.bottom <= rank_of(y_of(at)) <= box.top

  averages_are_between(x_of(place(a)), a_weight, x_of(place(b)), b_weight)
  averages_are_between(y_of(place(a)), a_weight, y_of(place(b)), b_weight)
}

proof fn averages_are_between(a: Ratio, p: Int, b: Ratio, q: Int) {
  spec average = Ratio { top: p * a.top + q * b.top, bottom: p * a.bottom + q * b.bottom }

  require a.bottom > 0, b.bottom > 0, p >= 0, q >= 0, p + q > 0

  claim average.bottom > 0
  claim min(rank_of(a), rank_of(b)) <= rank_of(average) <= max(rank_of(a), rank_of(b))

  spec gap = b.top * a.bottom - a.top * b.bottom
  if gap >= 0 {
    ranks_keep_order(a, average)
    ranks_keep_order(average, b)
  } else {
    ranks_keep_order(b, average)
    ranks_keep_order(average, a)
  }
}
