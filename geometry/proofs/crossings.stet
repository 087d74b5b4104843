// Shows that two spots have the same windings if no edge meets the segment between them.

part of segments

// Whether a point is to the right of the segment from p to q, and between the rays from its ends.
// It's 1 if the segment goes up, and -1 if it goes down.
pub spec fn beside(p: Point, q: Point, point: Point) -> Int {
  opaque

  spec (from, to, at) = (place(p), place(q), place(point))
  side(triangle(from, to, at), rise(from, at), rise(to, at))
}

spec fn side(turn: Int, above_p: Int, above_q: Int) -> Int {
  direction = Int(above_p > 0) - Int(above_q > 0)
  if sign(turn) == -direction { direction } else { 0 }
}

spec fn passing(turn: Int, a_above: Int, b_above: Int) -> Int {
  direction = Int(b_above > 0) - Int(a_above > 0)
  if sign(turn) == direction { direction } else { 0 }
}

// An edge that misses pq can only enter or leave the ground beside it by crossing one of the rays.
pub proof fn crossings_differ_by_sides(a: Point, b: Point, p: Point, q: Point) {
  require not meet(a, b, p, q)
  claim crossing(a, b, p) - crossing(a, b, q) == beside(p, q, b) - beside(p, q, a)

  turns_show_meeting(a, b, p, q)
  turn_shows_crossing(a, b, p)
  turn_shows_crossing(a, b, q)
  sides_of_places(place(a), place(b), place(p), place(q))
}

proof fn sides_of_places(a: Place, b: Place, p: Place, q: Place) {
  spec (abp, abq) = (triangle(a, b, p), triangle(a, b, q))
  spec (pqa, pqb) = (triangle(p, q, a), triangle(p, q, b))
  spec (pa, pb, qa, qb) = (rise(p, a), rise(p, b), rise(q, a), rise(q, b))

  require a.scale > 0, b.scale > 0, p.scale > 0, q.scale > 0
  require sign(abp) == sign(abq) or sign(pqa) == sign(pqb)

  claim passing(abp, pa, pb) - passing(abq, qa, qb) == side(pqb, pb, qb) - side(pqa, pa, qa)

  spec (ab, pq) = (rise(a, b), rise(p, q))
  signs_of_sum(abp, pq, pqa, pb, pqb, pa)
  signs_of_sum(abq, pq, pqa, qb, pqb, qa)
  signs_of_sum(pqa, ab, abq, pa, abp, qa)
  signs_of_sum(pqb, ab, abq, pb, abp, qb)
  signs_of_sum(pq, a.scale, qa, p.scale, pa, q.scale)
  signs_of_sum(pq, b.scale, qb, p.scale, pb, q.scale)
  signs_of_sum(ab, p.scale, pa, b.scale, pb, a.scale)
  signs_of_sum(ab, q.scale, qa, b.scale, qb, a.scale)
  sides_by_signs(
    sign(abp),
    sign(abq),
    sign(pqa),
    sign(pqb),
    sign(pa),
    sign(pb),
    sign(qa),
    sign(qb),
    sign(ab),
    sign(pq),
  )
}

spec fn times(a: Int, b: Int) -> Int {
  if a == 0 or b == 0 { 0 } else if a == b { 1 } else { -1 }
}

// Whether numbers with the first two signs can add up to one with the third.
spec fn can_add_up(a: Int, b: Int, sum: Int) -> Bool { (a != 0 and a == -b) or sum == sign(a + b) }

proof fn signs_of_sum(a: Int, b: Int, c: Int, d: Int, e: Int, f: Int) {
  require a * b + c * d == e * f
  claim can_add_up(times(sign(a), sign(b)), times(sign(c), sign(d)), times(sign(e), sign(f)))
}

proof fn sides_by_signs(
  abp: Int,
  abq: Int,
  pqa: Int,
  pqb: Int,
  pa: Int,
  pb: Int,
  qa: Int,
  qb: Int,
  ab: Int,
  pq: Int,
) {
  require every each in [abp, abq, pqa, pqb, pa, pb, qa, qb, ab, pq] { -1 <= each <= 1 }
  require abp == abq or pqa == pqb
  require can_add_up(times(abp, pq), times(pqa, pb), times(pqb, pa))
  require can_add_up(times(abq, pq), times(pqa, qb), times(pqb, qa))
  require can_add_up(times(pqa, ab), times(abq, pa), times(abp, qa))
  require can_add_up(times(pqb, ab), times(abq, pb), times(abp, qb))
  require can_add_up(pq, qa, pa),
    can_add_up(pq, qb, pb),
    can_add_up(ab, pa, pb),
    can_add_up(ab, qa, qb)

  claim passing(abp, pa, pb) - passing(abq, qa, qb) == side(pqb, pb, qb) - side(pqa, pa, qa)
}
