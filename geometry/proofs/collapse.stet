// The algebra that shows that a new point keeps the area.

part of collapse

// What `scaled_triangle` would be if its middle point were written as (x / scale, y / scale).
spec fn triangle_through(a: Point, d: Point, x: Int, y: Int, scale: Int) -> Int {
  x * (d.scaled_y.value() * a.scale.value() - a.scaled_y.value() * d.scale.value())
    + y * (a.scaled_x.value() * d.scale.value() - d.scaled_x.value() * a.scale.value())
    + scale * scaled_term(d, a)
}

proof fn rescaled_triangle(a: Point, e: Point, d: Point, x: Int, y: Int, scale: Int) {
  require e.scaled_x.value() * scale == x * e.scale.value()
  require e.scaled_y.value() * scale == y * e.scale.value()
  claim scaled_triangle(a, e, d) * scale == triangle_through(a, d, x, y, scale) * e.scale.value()
}

proof fn slide_keeps_area(
  a: Point,
  b: Point,
  c: Point,
  d: Point,
  e: Point,
  x: Int,
  y: Int,
  weight: Int,
) {
  spec abc = scaled_triangle(a, b, c)
  spec abd = scaled_triangle(a, b, d)
  spec acd = scaled_triangle(a, c, d)
  spec scale = c.scale.value() * weight

  require weight == abd * b.scale.value(), weight != 0
  require x
    == c.scaled_x.value() * weight
      + (b.scaled_x.value() * d.scale.value() - d.scaled_x.value() * b.scale.value()) * abc
  require y
    == c.scaled_y.value() * weight
      + (b.scaled_y.value() * d.scale.value() - d.scaled_y.value() * b.scale.value()) * abc
  require e.scaled_x.value() * scale == x * e.scale.value()
  require e.scaled_y.value() * scale == y * e.scale.value()

  claim keeps_area(a, b, c, d, e)

  rescaled_triangle(a, e, d, x, y, scale)
  prove triangle_through(a, d, x, y, scale) == weight * acd + abc * d.scale.value() * abd
  cancel_weight(
    abc,
    abd,
    acd,
    scaled_triangle(a, e, d),
    b.scale.value(),
    c.scale.value(),
    d.scale.value(),
    e.scale.value(),
  )
}

proof fn cancel_weight(abc: Int, abd: Int, acd: Int, aed: Int, b: Int, c: Int, d: Int, e: Int) {
  require abd != 0, aed * (c * (abd * b)) == (abd * b * acd + abc * d * abd) * e
  claim (abc * d + acd * b) * e == aed * b * c
}

proof fn slide_ends_on_ab(
  a: Point,
  b: Point,
  c: Point,
  d: Point,
  e: Point,
  x: Int,
  y: Int,
  weight: Int,
) {
  spec (p, q, r, s) = (place(a), place(b), place(c), place(d))
  spec slid = Place { x, y, scale: r.scale * weight }

  require weight == triangle(p, q, s) * q.scale, weight != 0
  require x == r.x * weight + run(s, q) * triangle(p, q, r)
  require y == r.y * weight + rise(s, q) * triangle(p, q, r)
  require place(e).x * slid.scale == x * place(e).scale,
    place(e).y * slid.scale == y * place(e).scale

  claim triangle(p, q, place(e)) == 0

  rescaled_is_on_line(p, q, slid, place(e))
}

proof fn rescaled_is_on_line(a: Place, b: Place, first: Place, second: Place) {
  require first.scale != 0, triangle(a, b, first) == 0
  require second.x * first.scale == first.x * second.scale,
    second.y * first.scale == first.y * second.scale
  claim triangle(a, b, second) == 0
}

// The cost in the terms that `Window.displacement` has it in.
proof fn cost_in_sizes(a: Point, b: Point, c: Point, d: Point, placement: Placement) {
  spec (abc, abd) = (size(scaled_triangle(a, b, c)), size(scaled_triangle(a, b, d)))
  spec (acd, bcd) = (size(scaled_triangle(a, c, d)), size(scaled_triangle(b, c, d)))
  spec (p, q, r, s) = (place(a), place(b), place(c), place(d))
  spec spread = if placement == :on_cd {
    bcd * p.scale + acd * q.scale
  } else {
    abc * s.scale + abd * r.scale
  }

  spec top = size(scaled_triangle(a, b, c) * scaled_triangle(b, c, d))

  require is_offered(a, b, c, d, placement)

  claim cost(a, b, c, d, placement).bottom > 0
  claim cost(a, b, c, d, placement)
    == if placement == :at_b {
      Ratio { top: 0, bottom: 1 }
    } else {
      Ratio { top, bottom: spread * q.scale * r.scale }
    }

  unfold is_offered(a, b, c, d, placement)
  unfold cost(a, b, c, d, placement)
  size_of_product(scaled_triangle(a, b, c), scaled_triangle(b, c, d))
  prove triangle(s, r, q) == -triangle(q, r, s) and triangle(r, q, p) == -triangle(p, q, r)
  prove triangle(s, r, p) == -triangle(p, r, s)
  if placement == :on_cd {
    spread_is_positive(bcd, p.scale, acd, q.scale, q.scale, r.scale)
  }

  if placement is :on_ab | :midway {
    spread_is_positive(abc, s.scale, abd, r.scale, q.scale, r.scale)
  }
}

proof fn size_of_product(a: Int, b: Int) { claim size(a * b) == size(a) * size(b) }

proof fn spread_is_positive(a: Int, b: Int, c: Int, d: Int, e: Int, f: Int) {
  require a > 0, b > 0, c >= 0, d > 0, e > 0, f > 0
  claim (a * b + c * d) * e * f > 0
}

proof fn midway_is_on_ad(a: Point, e: Point, d: Point) {
  spec (p, s, new) = (place(a), place(d), place(e))

  require is_midway(a, e, d)

  claim triangle(p, new, s) == 0

  rescaled_is_on_line(p, s, blend(p, s.scale, s, p.scale), new)
}

proof fn areas_reverse(a: Point, b: Point, c: Point, d: Point, e: Point) {
  claim keeps_area(d, c, b, a, e) == keeps_area(a, b, c, d, e)
}

// Either b is on a straight side, and the window before this one drops it, or this one has a move.
pub proof fn simple_paths_have_a_move(before_a: Point, a: Point, b: Point, c: Point, d: Point) {
  require not meet(a, b, c, d)
  claim is_offered(before_a, a, b, c, :at_b)
    or any placement: Placement { is_offered(a, b, c, d, placement) }

  spec (p, q, r, s) = (place(a), place(b), place(c), place(d))
  spec (abc, abd, acd, bcd) =
    (triangle(p, q, r), triangle(p, q, s), triangle(p, r, s), triangle(q, r, s))
  if abc != 0 and bcd != 0 and abd == 0 and acd == 0 {
    signed_weights_join(Weights { a: bcd, b: -acd, c: -abd, d: abc }, p, q, r, s)
  }
}
