// Shows that a move which keeps the area of its four vertices keeps that of the whole ring.

part of area

// The two paths' terms add up to the same. Each sum is first put over a short denominator, which
// keeps the products small enough for the prover.
proof fn terms_agree(a: Point, b: Point, c: Point, d: Point, e: Point) {
  spec (ab, bc, cd) = (shoelace_term(a, b), shoelace_term(b, c), shoelace_term(c, d))
  spec (ae, ed) = (shoelace_term(a, e), shoelace_term(e, d))

  require keeps_area(a, b, c, d, e)

  claim total([ae, ed]).equals(total([ab, bc, cd]))

  spec (sa, sb, sc) = (a.scale.value(), b.scale.value(), c.scale.value())
  spec (sd, se) = (d.scale.value(), e.scale.value())
  spec aed = Ratio { top: ae.top * sd + ed.top * sa, bottom: sa * se * sd }
  spec abc = Ratio { top: ab.top * sc + bc.top * sa, bottom: sa * sb * sc }
  spec abcd = Ratio { top: abc.top * sd + cd.top * sa * sb, bottom: sa * sb * sc * sd }
  shared_factor(abc.top, cd.top, sa * sb, sc, sd)
  spec closing = scaled_term(d, a)
  prove scaled_term(c, a) == -scaled_term(a, c)
  prove scaled_triangle(a, b, c) * sd + scaled_triangle(a, c, d) * sb
    == abcd.top + closing * sb * sc
  closing_edge_cancels(
    abcd.top,
    aed.top,
    closing,
    scaled_triangle(a, b, c) * sd + scaled_triangle(a, c, d) * sb,
    scaled_triangle(a, e, d),
    sb,
    sc,
    se,
  )
  sums_of_equals(abc, cd, ab.plus(bc), cd)
  equality_chains(abcd, abc.plus(cd), ab.plus(bc).plus(cd))
  equality_chains(ae.plus(ed), aed, abcd)
  total_of_few(ab, bc, cd)
  total_of_few(ae, ed, cd)
}

// `keeps_area` compares closed shapes, so each side has a term for the edge da.
proof fn closing_edge_cancels(
  abcd: Int,
  aed: Int,
  da: Int,
  quad: Int,
  triangle: Int,
  b: Int,
  c: Int,
  e: Int,
) {
  require quad == abcd + da * b * c, triangle == aed + da * e, quad * e == triangle * b * c
  claim aed * b * c == abcd * e
}

proof fn shared_factor(first: Int, second: Int, a: Int, b: Int, c: Int) {
  spec sum = Ratio { top: first, bottom: a * b }.plus(Ratio { top: second, bottom: b * c })
  claim sum.equals(Ratio { top: first * c + second * a, bottom: a * b * c })
}

proof fn total_of_few(a: Ratio, b: Ratio, c: Ratio) {
  claim total([a, b]) == a.plus(b)
  claim total([a, b, c]) == a.plus(b).plus(c)
}

// A ring has the same area whichever vertex it starts at.
proof fn start_is_free(ring: [Point], start: Int) {
  require 0 <= start < ring.size
  claim doubled_area(ring[start..] + ring[..start]) == doubled_area(ring)

  spec terms = shoelace_terms(ring)
  prove shoelace_terms(ring[start..] + ring[..start]) == terms[start..] + terms[..start]
  totals_join(terms[start..], terms[..start])
  totals_join(terms[..start], terms[start..])
}

proof fn collapse_at_front(ring: [Point], e: Point) {
  require ring.size >= 4, keeps_area(ring[0], ring[1], ring[2], ring[3], e)
  claim doubled_area([ring[0], e] + ring[3..]).equals(doubled_area(ring))

  spec rest = shoelace_terms(ring)[3..]
  spec longer = [
    shoelace_term(ring[0], ring[1]),
    shoelace_term(ring[1], ring[2]),
    shoelace_term(ring[2], ring[3]),
  ]
  spec shorter = [shoelace_term(ring[0], e), shoelace_term(e, ring[3])]
  prove shoelace_terms(ring) == longer + rest
  prove shoelace_terms([ring[0], e] + ring[3..]) == shorter + rest
  terms_agree(ring[0], ring[1], ring[2], ring[3], e)
  totals_join(longer, rest)
  totals_join(shorter, rest)
  sums_of_equals(total(shorter), total(rest), total(longer), total(rest))
}

// The ring is turned so that the four vertices come first, since they may straddle its end.
pub proof fn collapse_keeps_area(ring: [Point], b: Int, e: Point) {
  spec a = before(b, ring.size)
  spec c = after(b, ring.size)

  require ring.size >= 4, 0 <= b < ring.size
  require keeps_area(ring[a], ring[b], ring[c], ring[after(c, ring.size)], e)

  claim doubled_area(ring.with_item_at(b, e).without(c)).equals(doubled_area(ring))

  spec turned = ring[a..] + ring[..a]
  spec collapsed = ring.with_item_at(b, e).without(c)
  spec start = if c < a { a - 1 } else { a }
  start_is_free(ring, a)
  start_is_free(collapsed, start)
  collapse_at_front(turned, e)
}

pub proof fn net_areas_agree(rings: [List<Point>], others: [List<Point>]) {
  require rings.size == others.size
  require every at in 0..rings.size { doubled_area(rings[at]).equals(doubled_area(others[at])) }
  claim net_area(rings).equals(net_area(others))

  spec last = rings.size - 1
  if last > 0 {
    net_areas_agree(rings[..last], others[..last])
    sums_of_equals(
      net_area(rings[..last]),
      enclosed_area(rings[last]).negated(),
      net_area(others[..last]),
      enclosed_area(others[last]).negated(),
    )
  }
}
