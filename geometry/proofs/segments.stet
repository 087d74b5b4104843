// Shows that the tests of turns agree with what it means for segments to meet.

part of segments

// What's shown for x goes for y too, by swapping the two.
spec fn flipped(a: Place) -> Place { Place { x: a.y, y: a.x, scale: a.scale } }

spec fn is_in_strip(a: Place, b: Place, spot: Place) -> Bool {
  (run(a, spot) >= 0 and run(spot, b) >= 0) or (run(a, spot) <= 0 and run(spot, b) <= 0)
}

spec fn is_in_box(a: Place, b: Place, spot: Place) -> Bool {
  is_in_strip(a, b, spot) and is_in_strip(flipped(a), flipped(b), flipped(spot))
}

spec fn lies_on(a: Place, b: Place, spot: Place) -> Bool {
  triangle(a, b, spot) == 0 and is_in_box(a, b, spot)
}

spec fn turns_say_so(a: Place, b: Place, c: Place, d: Place) -> Bool {
  if sign(triangle(a, b, c)) != sign(triangle(a, b, d)) {
    sign(triangle(c, d, a)) != sign(triangle(c, d, b))
  } else {
    lies_on(a, b, c) or lies_on(a, b, d) or (triangle(a, b, c) == 0 and lies_on(c, d, a))
  }
}

proof fn turns_show_meeting(a: Point, b: Point, c: Point, d: Point) {
  spec (p, q, r, s) = (place(a), place(b), place(c), place(d))
  claim meet(a, b, c, d) == turns_say_so(p, q, r, s)

  prove every weights: Weights {
    if weights.join(p, q, r, s) { turns_say_so(p, q, r, s) }
  } by {
    meeting_shows_in_turns(weights, p, q, r, s)
  }

  if turns_say_so(p, q, r, s) { turns_give_weights(p, q, r, s) }
}

proof fn turns_show_doubling_back(a: Point, b: Point, c: Point) {
  spec (p, q, r) = (place(a), place(b), place(c))
  claim doubles_back(a, b, c)
    == (triangle(p, q, r) == 0 and (is_in_box(p, q, r) or is_in_box(q, r, p)))

  lying_on_is_meeting(a, b, c)
  lying_on_is_meeting(b, c, a)
}

proof fn lying_on_is_meeting(a: Point, b: Point, spot: Point) {
  spec (p, q, r) = (place(a), place(b), place(spot))
  claim meet(a, b, spot, spot) == lies_on(p, q, r)

  prove every weights: Weights {
    if weights.join(p, q, r, r) { lies_on(p, q, r) }
  } by {
    blend_lies_on(p, weights.a, q, weights.b, r, weights.c + weights.d)
  }

  if lies_on(p, q, r) { weights_of_spot(p, q, r) }
}

pub proof fn turn_shows_crossing(from: Point, to: Point, spot: Point) {
  spec (a, b, s) = (place(from), place(to), place(spot))
  spec direction = Int(rise(s, b) > 0) - Int(rise(s, a) > 0)
  claim crossing(from, to, spot) == if sign(triangle(a, b, s)) == direction { direction } else { 0 }

  prove run(s, blend(a, rise(s, b), b, rise(a, s))) == s.scale * triangle(a, b, s)
}

// From the turns to a common point.

proof fn turns_give_weights(a: Place, b: Place, c: Place, d: Place) {
  require a.scale > 0, b.scale > 0, c.scale > 0, d.scale > 0, turns_say_so(a, b, c, d)
  claim any weights: Weights { weights.join(a, b, c, d) }

  if sign(triangle(a, b, c)) != sign(triangle(a, b, d)) {
    crossed_weights_join(a, b, c, d)
  } else if lies_on(a, b, c) {
    weights_of_spot(a, b, c)
    prove spot_weights(a, b, c).join(a, b, c, d)
  } else if lies_on(a, b, d) {
    spec on_ab = spot_weights(a, b, d)
    prove Weights { ..on_ab, c: 0, d: on_ab.c }.join(a, b, c, d)
  } else {
    spec on_cd = spot_weights(c, d, a)
    prove Weights { a: on_cd.c, b: 0, c: on_cd.a, d: on_cd.b }.join(a, b, c, d)
  }
}

proof fn crossed_weights_join(a: Place, b: Place, c: Place, d: Place) {
  spec (abc, abd) = (triangle(a, b, c), triangle(a, b, d))
  spec (cda, cdb) = (triangle(c, d, a), triangle(c, d, b))

  require a.scale > 0, b.scale > 0, c.scale > 0, d.scale > 0
  require sign(abc) != sign(abd), sign(cda) != sign(cdb)

  claim Weights { a: size(cdb), b: size(cda), c: size(abd), d: size(abc) }.join(a, b, c, d)

  signed_weights_join(Weights { a: cdb, b: -cda, c: -abd, d: abc }, a, b, c, d)
}

// If neither side's weights pull against each other, the scales show that all four agree in sign.
pub proof fn signed_weights_join(signed: Weights, a: Place, b: Place, c: Place, d: Place) {
  require a.scale > 0, b.scale > 0, c.scale > 0, d.scale > 0
  require blend(a, signed.a, b, signed.b) == blend(c, signed.c, d, signed.d)
  require sign(signed.a) != -sign(signed.b), sign(signed.c) != -sign(signed.d)

  claim Weights { a: size(signed.a), b: size(signed.b), c: size(signed.c), d: size(signed.d) }.join(
    a, b, c, d,
  )
}

// The weights that make `spot` from a and b.
spec fn spot_weights(a: Place, b: Place, spot: Place) -> Weights {
  if run(a, b) != 0 {
    Weights { a: size(run(spot, b)), b: size(run(a, spot)), c: size(run(a, b)), d: 0 }
  } else if rise(a, b) != 0 {
    Weights { a: size(rise(spot, b)), b: size(rise(a, spot)), c: size(rise(a, b)), d: 0 }
  } else {
    Weights { a: spot.scale, b: 0, c: a.scale, d: 0 }
  }
}

proof fn weights_of_spot(a: Place, b: Place, spot: Place) {
  require a.scale > 0, b.scale > 0, spot.scale > 0, lies_on(a, b, spot)
  claim spot_weights(a, b, spot).join(a, b, spot, spot) and spot_weights(a, b, spot).d == 0

  if run(a, b) != 0 {
    weights_by_run(a, b, spot)
  } else if rise(a, b) != 0 {
    weights_by_run(flipped(a), flipped(b), flipped(spot))
  } else {
    strip_of_no_width(flipped(a), flipped(b), flipped(spot))
  }
}

proof fn runs_add_up(a: Place, b: Place, c: Place) {
  claim run(a, b) * c.scale + run(b, c) * a.scale == run(a, c) * b.scale
}

proof fn strip_of_no_width(a: Place, b: Place, spot: Place) {
  require a.scale > 0, b.scale > 0, spot.scale > 0, is_in_strip(a, b, spot), run(a, b) == 0
  claim run(a, spot) == 0

  runs_add_up(a, spot, b)
}

proof fn weights_by_run(a: Place, b: Place, spot: Place) {
  require a.scale > 0, b.scale > 0, spot.scale > 0
  require triangle(a, b, spot) == 0, is_in_strip(a, b, spot), run(a, b) != 0

  claim Weights { a: size(run(spot, b)), b: size(run(a, spot)), c: size(run(a, b)), d: 0 }.join(
    a, b, spot, spot,
  )

  prove blend(a, run(spot, b), b, run(a, spot)) == blend(spot, run(a, b), spot, 0)
}

// From a common point to the turns.

proof fn blend_lies_on(a: Place, p: Int, b: Place, q: Int, spot: Place, r: Int) {
  require p >= 0, q >= 0, r > 0, blend(a, p, b, q) == blend(spot, r, spot, 0)
  claim lies_on(a, b, spot)

  spec weights = Weights { a: p, b: q, c: r, d: 0 }
  triangles_blend(weights, a, b, spot, spot)
  blend_is_in_strip(weights, a, b, spot)
  blend_is_in_strip(weights, flipped(a), flipped(b), flipped(spot))
}

proof fn blend_is_in_strip(weights: Weights, a: Place, b: Place, spot: Place) {
  require weights.a >= 0, weights.b >= 0, weights.c > 0, weights.d == 0
  require blend(a, weights.a, b, weights.b) == blend(spot, weights.c, spot, weights.d)
  claim is_in_strip(a, b, spot)

  runs_blend(weights, a, b, spot, spot)
}

proof fn triangles_blend(weights: Weights, a: Place, b: Place, c: Place, d: Place) {
  require blend(a, weights.a, b, weights.b) == blend(c, weights.c, d, weights.d)
  claim weights.c * triangle(a, b, c) + weights.d * triangle(a, b, d) == 0
}

proof fn runs_blend(weights: Weights, a: Place, b: Place, c: Place, d: Place) {
  require blend(a, weights.a, b, weights.b) == blend(c, weights.c, d, weights.d)
  claim weights.c * run(a, c) + weights.d * run(a, d) == weights.b * run(a, b)
  claim weights.c * run(c, b) + weights.d * run(d, b) == weights.a * run(a, b)
}

proof fn meeting_shows_in_turns(weights: Weights, a: Place, b: Place, c: Place, d: Place) {
  spec (abc, abd) = (triangle(a, b, c), triangle(a, b, d))
  spec (cda, cdb) = (triangle(c, d, a), triangle(c, d, b))

  require a.scale > 0, b.scale > 0, c.scale > 0, d.scale > 0, weights.join(a, b, c, d)

  claim turns_say_so(a, b, c, d)

  triangles_blend(weights, a, b, c, d)
  triangles_blend(Weights { a: weights.c, b: weights.d, c: weights.a, d: weights.b }, c, d, a, b)
  signs_cancel(weights.c, abc, weights.d, abd)
  if sign(abc) != sign(abd) {
    prove cdb * a.scale - cda * b.scale == abc * d.scale - abd * c.scale
  } else if run(a, b) != 0 {
    // All four are on one line, and x tells its points apart. If it's upright, y does.
    meeting_on_a_line(weights, a, b, c, d)
  } else if rise(a, b) != 0 {
    meeting_on_a_line(weights, flipped(a), flipped(b), flipped(c), flipped(d))
  } else {
    meeting_at_a_point(weights, a, b, c, d)
  }
}

proof fn signs_cancel(p: Int, x: Int, q: Int, y: Int) {
  require p >= 0, q >= 0, p + q > 0
  claim if p * x + q * y == 0 and sign(x) == sign(y) { x == 0 and y == 0 }
  claim if p * x + q * y == 0 and p > 0 and q > 0 { sign(x) == -sign(y) }
}

proof fn meeting_at_a_point(weights: Weights, a: Place, b: Place, c: Place, d: Place) {
  require a.scale > 0, b.scale > 0, weights.join(a, b, c, d), run(a, b) == 0, rise(a, b) == 0
  claim lies_on(c, d, a)

  blend_lies_on(
    c,
    weights.c * a.scale,
    d,
    weights.d * a.scale,
    a,
    weights.a * a.scale + weights.b * b.scale,
  )
}

proof fn strip_and_line(a: Place, b: Place, spot: Place) {
  require a.scale > 0, b.scale > 0, spot.scale > 0
  require triangle(a, b, spot) == 0, is_in_strip(a, b, spot), run(a, b) != 0
  claim lies_on(a, b, spot)

  weights_by_run(a, b, spot)
  blend_lies_on(a, size(run(spot, b)), b, size(run(a, spot)), spot, size(run(a, b)))
}

proof fn meeting_on_a_line(weights: Weights, a: Place, b: Place, c: Place, d: Place) {
  require a.scale > 0, b.scale > 0, c.scale > 0, d.scale > 0, weights.join(a, b, c, d)
  require triangle(a, b, c) == 0, triangle(a, b, d) == 0, run(a, b) != 0
  claim lies_on(a, b, c) or lies_on(a, b, d) or lies_on(c, d, a)

  if is_in_strip(a, b, c) {
    strip_and_line(a, b, c)
  } else if is_in_strip(a, b, d) {
    // This is the same as for c. If neither is on ab, then a is between them.
    strip_and_line(a, b, d)
  } else {
    strips_overlap(weights, a, b, c, d)
    prove run(a, b) * triangle(c, d, a)
      == run(a, c) * triangle(a, b, d) - run(a, d) * triangle(a, b, c)
  }
}

proof fn strips_overlap(weights: Weights, a: Place, b: Place, c: Place, d: Place) {
  require a.scale > 0, b.scale > 0, c.scale > 0, d.scale > 0, weights.join(a, b, c, d)
  require not is_in_strip(a, b, c), not is_in_strip(a, b, d)
  claim is_in_strip(c, d, a) and run(c, d) != 0

  opposite_sides(weights, run(a, b), run(a, c), run(c, b), run(a, d), run(d, b))
  runs_add_up(c, a, d)
}

proof fn opposite_sides(weights: Weights, ab: Int, ac: Int, cb: Int, ad: Int, db: Int) {
  require weights.a >= 0, weights.b >= 0, weights.c >= 0, weights.d >= 0, weights.c + weights.d > 0
  require weights.c * ac + weights.d * ad == weights.b * ab
  require weights.c * cb + weights.d * db == weights.a * ab
  require ac != 0, sign(ac) == -sign(cb), ad != 0, sign(ad) == -sign(db)
  claim sign(ac) == -sign(ad)
}
