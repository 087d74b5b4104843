// The algebra that shows that a new point keeps the area.

part of collapse

// What `scaled_triangle` would be if its middle point were written as (x / scale, y / scale).
spec fn triangle_through(a: Point, d: Point, x: Int, y: Int, scale: Int) -> Int {
  x * (d.scaled_y.value() * a.scale.value() - a.scaled_y.value() * d.scale.value())
    + y * (a.scaled_x.value() * d.scale.value() - d.scaled_x.value() * a.scale.value())
    + scale * scaled_term(d, a)
}

proof fn rescaled_triangle(a: Point, e: Point, d: Point, x: Int, y: Int, scale: Int) {
  require e.scaled_x.value() * scale == x * e.scale.value()
  require e.scaled_y.value() * scale == y * e.scale.value()
  claim scaled_triangle(a, e, d) * scale == triangle_through(a, d, x, y, scale) * e.scale.value()
}

proof fn slide_keeps_area(
  a: Point,
  b: Point,
  c: Point,
  d: Point,
  e: Point,
  x: Int,
  y: Int,
  weight: Int,
) {
  spec abc = scaled_triangle(a, b, c)
  spec abd = scaled_triangle(a, b, d)
  spec acd = scaled_triangle(a, c, d)
  spec scale = c.scale.value() * weight

  require weight == abd * b.scale.value(), weight != 0
  require x
    == c.scaled_x.value() * weight
      + (b.scaled_x.value() * d.scale.value() - d.scaled_x.value() * b.scale.value()) * abc
  require y
    == c.scaled_y.value() * weight
      + (b.scaled_y.value() * d.scale.value() - d.scaled_y.value() * b.scale.value()) * abc
  require e.scaled_x.value() * scale == x * e.scale.value()
  require e.scaled_y.value() * scale == y * e.scale.value()

  claim keeps_area(a, b, c, d, e)

  rescaled_triangle(a, e, d, x, y, scale)
  prove triangle_through(a, d, x, y, scale) == weight * acd + abc * d.scale.value() * abd
  cancel_weight(
    abc,
    abd,
    acd,
    scaled_triangle(a, e, d),
    b.scale.value(),
    c.scale.value(),
    d.scale.value(),
    e.scale.value(),
  )
}

proof fn cancel_weight(abc: Int, abd: Int, acd: Int, aed: Int, b: Int, c: Int, d: Int, e: Int) {
  require abd != 0, aed * (c * (abd * b)) == (abd * b * acd + abc * d * abd) * e
  claim (abc * d + acd * b) * e == aed * b * c
}
