// Shows that the formula for a displacement gives the area between the old path and the new one.

part of ground

// 2 * area(abc) * area(bcd) / (area(abc) + area(abd))
pub spec fn by_formula(a: Place, b: Place, c: Place, d: Place) -> Ratio {
  (abc, abd) = (size(triangle(a, b, c)), size(triangle(a, b, d)))
  Ratio {
    top: abc * size(triangle(b, c, d)),
    bottom: (abc * d.scale + abd * c.scale) * b.scale * c.scale,
  }
}

pub proof fn dropping_displaces(a: Point, b: Point, c: Point, d: Point, ground: Ratio) {
  require triangle(place(b), place(c), place(d)) == 0, ground.top == 0
  claim displaces(a, b, c, d, b, ground)
}

pub proof fn straightening_displaces(
  a: Point,
  b: Point,
  c: Point,
  d: Point,
  e: Point,
  ground: Ratio,
) {
  spec (p, q, r, s, new) = (place(a), place(b), place(c), place(d), place(e))

  require triangle(p, q, r) != 0, has_no_area(p, q, r, s), triangle(p, new, s) == 0
  require ground.equals(by_formula(p, q, r, s))

  claim displaces(a, b, c, d, e, ground)

  formula_is_surrounded(p, q, r, s, ground)
}

pub proof fn sliding_to_ab_displaces(
  a: Point,
  b: Point,
  c: Point,
  d: Point,
  e: Point,
  ground: Ratio,
) {
  spec (p, q, r, s, new) = (place(a), place(b), place(c), place(d), place(e))

  require triangle(p, q, r) != 0, triangle(q, r, s) != 0, triangle(p, q, new) == 0
  require keeps_area(a, b, c, d, e), ground.equals(by_formula(p, q, r, s))

  claim displaces(a, b, c, d, e, ground)

  slide_is_surrounded(p, q, r, s, new, ground)
}

pub proof fn sliding_to_cd_displaces(
  a: Point,
  b: Point,
  c: Point,
  d: Point,
  e: Point,
  ground: Ratio,
) {
  spec (p, q, r, s, new) = (place(a), place(b), place(c), place(d), place(e))

  require triangle(p, q, r) != 0, triangle(q, r, s) != 0, triangle(s, r, new) == 0
  require keeps_area(a, b, c, d, e), ground.equals(by_formula(s, r, q, p))

  claim displaces(a, b, c, d, e, ground)

  prove triangle(s, r, q) == -triangle(q, r, s) and triangle(r, q, p) == -triangle(p, q, r)
  slide_is_surrounded(s, r, q, p, new, ground)
}

// Twice the signed area of the closed path, times the four scales.
pub spec fn doubled(p: Place, q: Place, r: Place, s: Place) -> Int {
  triangle(p, q, r) * s.scale + triangle(p, r, s) * q.scale
}

spec fn has_no_area(p: Place, q: Place, r: Place, s: Place) -> Bool { doubled(p, q, r, s) == 0 }

proof fn slide_is_surrounded(a: Place, b: Place, c: Place, d: Place, e: Place, ground: Ratio) {
  spec (abc, abd, bcd) = (triangle(a, b, c), triangle(a, b, d), triangle(b, c, d))
  spec (ebc, ebd) = (triangle(e, b, c), triangle(e, b, d))

  require a.scale > 0, b.scale > 0, c.scale > 0, d.scale > 0, e.scale > 0
  require abc != 0, bcd != 0, triangle(a, b, e) == 0, ground.equals(by_formula(a, b, c, d))
  require doubled(a, b, c, d) * e.scale == triangle(a, e, d) * b.scale * c.scale

  claim surrounds(e, b, c, d, ground)

  corner_comes_off(a, b, c, d, e)
  prove has_no_area(e, b, c, d)
  other_diagonal(e, b, c, d)
  prove ebd != 0
  fans_agree(a, b, c, d, e)
  formulas_agree(size(abc), size(abd), size(ebc), size(ebd), size(bcd), b.scale, c.scale, d.scale)
  equality_chains(ground, by_formula(a, b, c, d), by_formula(e, b, c, d))
  formula_is_surrounded(e, b, c, d, ground)
}

proof fn corner_comes_off(a: Place, b: Place, c: Place, d: Place, e: Place) {
  claim doubled(a, b, c, d) * e.scale - triangle(a, e, d) * b.scale * c.scale
    == triangle(a, b, e) * c.scale * d.scale + doubled(e, b, c, d) * a.scale
}

proof fn other_diagonal(p: Place, q: Place, r: Place, s: Place) {
  claim doubled(p, q, r, s) == triangle(p, q, s) * r.scale + triangle(q, r, s) * p.scale
}

proof fn fans_agree(a: Place, b: Place, c: Place, d: Place, e: Place) {
  claim triangle(e, b, c) * triangle(a, b, d) - triangle(e, b, d) * triangle(a, b, c)
    == triangle(a, b, e) * triangle(b, c, d)
}

proof fn formulas_agree(abc: Int, abd: Int, ebc: Int, ebd: Int, bcd: Int, b: Int, c: Int, d: Int) {
  spec from_a = Ratio { top: abc * bcd, bottom: (abc * d + abd * c) * b * c }
  spec from_e = Ratio { top: ebc * bcd, bottom: (ebc * d + ebd * c) * b * c }

  require abc > 0, abd >= 0, b > 0, c > 0, d > 0, ebc * abd == ebd * abc

  claim from_a.bottom > 0 and from_a.equals(from_e)
}

proof fn formula_is_surrounded(p: Place, q: Place, r: Place, s: Place, ground: Ratio) {
  spec (pqr, pqs) = (triangle(p, q, r), triangle(p, q, s))
  spec (prs, qrs) = (triangle(p, r, s), triangle(q, r, s))

  require p.scale > 0, q.scale > 0, r.scale > 0, s.scale > 0
  require pqr != 0, has_no_area(p, q, r, s), ground.equals(by_formula(p, q, r, s))

  claim surrounds(p, q, r, s, ground)

  opposite_signs(pqr, s.scale, prs, q.scale)
  opposite_signs(pqs, r.scale, qrs, p.scale)
  spec spread = size(pqr) * s.scale + size(pqs) * r.scale
  prove spread > 0
  if sign(pqs) != -sign(pqr) {
    spec weights = Weights { a: size(prs), b: size(pqs), c: size(pqr), d: size(qrs) }
    spec knot = blend(q, weights.a, r, weights.b)
    signed_weights_join(Weights { a: -prs, b: pqs, c: pqr, d: -qrs }, q, r, s, p)
    knot_triangles(p, q, r, s, weights.a, weights.b)
    prove knot.scale == spread
    halves_add_up(
      ground,
      size(pqr),
      size(pqs),
      size(prs),
      size(qrs),
      p.scale,
      q.scale,
      r.scale,
      s.scale,
      spread,
      area_of(p, q, knot),
      area_of(knot, r, s),
    )
  } else {
    spec weights = Weights { a: size(qrs), b: size(prs), c: size(pqs), d: size(pqr) }
    spec knot = blend(p, weights.a, q, weights.b)
    signed_weights_join(Weights { a: qrs, b: -prs, c: -pqs, d: pqr }, p, q, r, s)
    knot_triangles(s, p, q, r, weights.a, weights.b)
    prove knot.scale == spread and triangle(s, p, q) == pqs
    other_halves_add_up(
      ground,
      size(pqr),
      size(pqs),
      size(prs),
      size(qrs),
      p.scale,
      q.scale,
      r.scale,
      s.scale,
      spread,
      area_of(s, p, knot),
      area_of(knot, q, r),
    )
  }
}

proof fn opposite_signs(a: Int, a_scale: Int, b: Int, b_scale: Int) {
  require a_scale > 0, b_scale > 0, a * a_scale + b * b_scale == 0
  claim sign(a) == -sign(b) and size(a) * a_scale == size(b) * b_scale
}

proof fn knot_triangles(p: Place, q: Place, r: Place, s: Place, q_weight: Int, r_weight: Int) {
  spec knot = blend(q, q_weight, r, r_weight)

  require q_weight >= 0, r_weight >= 0

  claim size(triangle(p, q, knot)) == r_weight * size(triangle(p, q, r))
  claim size(triangle(knot, r, s)) == q_weight * size(triangle(q, r, s))
}

proof fn halves_add_up(
  ground: Ratio,
  pqr: Int,
  pqs: Int,
  prs: Int,
  qrs: Int,
  p: Int,
  q: Int,
  r: Int,
  s: Int,
  spread: Int,
  first: Ratio,
  second: Ratio,
) {
  require q > 0, r > 0, spread > 0, pqr * s == prs * q, pqs * r == qrs * p
  require ground.equals(Ratio { top: pqr * qrs, bottom: spread * q * r })
  require first == Ratio { top: pqs * pqr, bottom: 2 * p * q * spread }
  require second == Ratio { top: prs * qrs, bottom: 2 * spread * r * s }
  claim ground.equals(first.plus(second))
}

proof fn other_halves_add_up(
  ground: Ratio,
  pqr: Int,
  pqs: Int,
  prs: Int,
  qrs: Int,
  p: Int,
  q: Int,
  r: Int,
  s: Int,
  spread: Int,
  first: Ratio,
  second: Ratio,
) {
  require q > 0, r > 0, spread > 0, pqr * s == prs * q, pqs * r == qrs * p
  require ground.equals(Ratio { top: pqr * qrs, bottom: spread * q * r })
  require first == Ratio { top: prs * pqs, bottom: 2 * s * p * spread }
  require second == Ratio { top: qrs * pqr, bottom: 2 * spread * q * r }
  claim ground.equals(first.plus(second))
}
