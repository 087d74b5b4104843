// Shows that two edges along a straight side can be replaced with one, and nothing can tell.

part of segments

// Whether the edge cd carries straight on from the edge bc.
pub spec fn runs_straight(b: Point, c: Point, d: Point) -> Bool {
  triangle(place(b), place(c), place(d)) == 0 and not doubles_back(b, c, d)
}

pub proof fn straight_sides_meet_alike(b: Point, c: Point, d: Point, from: Point, to: Point) {
  require runs_straight(b, c, d)
  claim if meet(b, d, from, to) { meet(b, c, from, to) or meet(c, d, from, to) }

  spec (p, q, r, s, t) = (place(b), place(c), place(d), place(from), place(to))
  middle_is_between(b, c, d)
  prove every weights: Weights {
    if weights.join(p, r, s, t) { meet(b, c, from, to) or meet(c, d, from, to) }
  } by {
    one_part_has_the_point(spot_weights(p, r, q), weights, p, q, r, s, t)
  }
}

pub proof fn straight_sides_cross_alike(b: Point, c: Point, d: Point, spot: Point) {
  require runs_straight(b, c, d)
  claim crossing(b, d, spot) == crossing(b, c, spot) + crossing(c, d, spot)

  spec (p, q, r) = (place(b), place(c), place(d))
  middle_is_between(b, c, d)
  turn_shows_crossing(b, d, spot)
  turn_shows_crossing(b, c, spot)
  turn_shows_crossing(c, d, spot)
  passings_add_up(spot_weights(p, r, q), p, q, r, place(spot))
}

pub proof fn straight_sides_are_covered(b: Point, c: Point, d: Point, from: Point, to: Point) {
  require runs_straight(b, c, d)
  claim if meet(b, c, from, to) or meet(c, d, from, to) { meet(b, d, from, to) }

  spec (p, q, r, s, t) = (place(b), place(c), place(d), place(from), place(to))
  middle_is_between(b, c, d)
  prove every part: Weights {
    if part.join(p, q, s, t) or part.join(q, r, s, t) { meet(b, d, from, to) }
  } by {
    the_whole_has_the_point(spot_weights(p, r, q), part, p, q, r, s, t)
  }
}

// Another point is in line with the whole side just when it's in line with either part.
pub proof fn straight_sides_turn_alike(b: Point, c: Point, d: Point, other: Point) {
  spec (p, q, r, s) = (place(b), place(c), place(d), place(other))

  require runs_straight(b, c, d)

  claim (triangle(s, p, q) == 0) == (triangle(s, p, r) == 0)
  claim (triangle(q, r, s) == 0) == (triangle(p, r, s) == 0)

  spec middle = spot_weights(p, r, q)
  middle_is_between(b, c, d)
  prove middle.b > 0 by {
    if middle.b == 0 {
      prove Weights { a: middle.c, b: 0, c: middle.a, d: 0 }.join(q, r, p, p)
    }
  }

  prove middle.a > 0 by {
    if middle.a == 0 {
      prove Weights { a: 0, b: middle.c, c: middle.b, d: 0 }.join(p, q, r, r)
    }
  }

  triangles_scale(middle, p, q, r, s)
}

pub proof fn turns_show_between(b: Point, c: Point, d: Point) {
  require not doubles_back(b, c, d)
  claim meet(b, d, c, c) == (triangle(place(b), place(c), place(d)) == 0)

  lying_on_is_meeting(b, d, c)
  if runs_straight(b, c, d) { middle_is_between(b, c, d) }
}

proof fn middle_is_between(b: Point, c: Point, d: Point) {
  spec (p, q, r) = (place(b), place(c), place(d))

  require runs_straight(b, c, d)

  claim spot_weights(p, r, q).join(p, r, q, q) and spot_weights(p, r, q).d == 0

  turns_show_doubling_back(b, c, d)
  one_of_three_is_between(p, q, r)
  weights_of_spot(p, r, q)
}

proof fn one_of_three_is_between(a: Place, b: Place, c: Place) {
  require a.scale > 0, b.scale > 0, c.scale > 0, triangle(a, b, c) == 0
  claim is_in_box(a, b, c) or is_in_box(b, c, a) or lies_on(a, c, b)

  runs_add_up(a, b, c)

  // Unless the line is upright, the one that's between the others in x is between them in y too.
  if run(a, b) != 0 or run(b, c) != 0 {
    if is_in_strip(a, b, c) {
      strip_and_line(a, b, c)
    } else if is_in_strip(b, c, a) {
      strip_and_line(b, c, a)  // a is between.
    } else {
      strip_and_line(a, c, b)  // b is between.
    }
  }
}

// `middle` makes c from b and d, and `weights` picks out a point of bd, on one side of c or the
// other.
proof fn one_part_has_the_point(
  middle: Weights,
  weights: Weights,
  b: Place,
  c: Place,
  d: Place,
  from: Place,
  to: Place,
) {
  require middle.join(b, d, c, c), middle.d == 0, weights.join(b, d, from, to)
  claim any part: Weights { part.join(b, c, from, to) or part.join(c, d, from, to) }

  spec lead = weights.a * middle.b - weights.b * middle.a
  if lead >= 0 and middle.b > 0 {
    prove Weights {
      a: lead,
      b: weights.b * middle.c,
      c: weights.c * middle.b,
      d: weights.d * middle.b,
    }.join(b, c, from, to)
  } else {
    prove Weights {
      a: weights.a * middle.c,
      b: -lead,
      c: weights.c * middle.a,
      d: weights.d * middle.a,
    }.join(c, d, from, to)
  }
}

proof fn the_whole_has_the_point(
  middle: Weights,
  part: Weights,
  b: Place,
  c: Place,
  d: Place,
  from: Place,
  to: Place,
) {
  require middle.join(b, d, c, c), middle.d == 0
  require part.join(b, c, from, to) or part.join(c, d, from, to)
  claim any whole: Weights { whole.join(b, d, from, to) }

  if part.join(b, c, from, to) {
    prove Weights {
      a: part.a * middle.c + part.b * middle.a,
      b: part.b * middle.b,
      c: part.c * middle.c,
      d: part.d * middle.c,
    }.join(b, d, from, to)
  } else {
    prove Weights {
      a: part.a * middle.a,
      b: part.b * middle.c + part.a * middle.b,
      c: part.c * middle.c,
      d: part.d * middle.c,
    }.join(b, d, from, to)
  }
}

proof fn triangles_scale(middle: Weights, b: Place, c: Place, d: Place, other: Place) {
  require middle.join(b, d, c, c), middle.d == 0
  claim middle.c * triangle(other, b, c) == middle.b * triangle(other, b, d)
  claim middle.c * triangle(c, d, other) == middle.a * triangle(b, d, other)
}

proof fn passings_add_up(middle: Weights, b: Place, c: Place, d: Place, spot: Place) {
  spec (whole, first, second) = (triangle(b, d, spot), triangle(b, c, spot), triangle(c, d, spot))
  spec (at_b, at_c, at_d) = (rise(spot, b), rise(spot, c), rise(spot, d))

  require middle.join(b, d, c, c), middle.d == 0

  claim passing(whole, at_b, at_d) == passing(first, at_b, at_c) + passing(second, at_c, at_d)

  signs_of_sum(middle.b, whole, 0, 0, middle.c, first)
  signs_of_sum(middle.a, whole, 0, 0, middle.c, second)
  signs_of_sum(middle.a, at_b, middle.b, at_d, middle.c, at_c)
}
