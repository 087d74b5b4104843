// How far a move's new point may be from the vertices that it replaces.

import big { Integer }
import ./collapse { Window }
import ./plane { place, rise, run }
import ./point { Point }
import ./ratio { Ratio }

// Whether e is farther from b, and also from c, than twice the longest edge of a-b-c-d.
pub spec fn is_too_far(a: Point, b: Point, c: Point, d: Point, e: Point) -> Bool {
  opaque

  every end in [b, c] {
    every edge in [squared_distance(a, b), squared_distance(b, c), squared_distance(c, d)] {
      edge.times(Ratio { top: 4, bottom: 1 }).is_below(squared_distance(end, e))
    }
  }
}

spec fn squared_distance(from: Point, to: Point) -> Ratio {
  (p, q) = (place(from), place(to))
  scale = p.scale * q.scale
  Ratio { top: run(p, q) * run(p, q) + rise(p, q) * rise(p, q), bottom: scale * scale }
}

pub fn is_within_reach(window: Window, e: Point) -> Bool {
  claim result == not is_too_far(window.a, window.b, window.c, window.d, e)

  proof unfold is_too_far(window.a, window.b, window.c, window.d, e)

  // Most steps on a traced outline only drop a vertex, and need no measuring.
  if e == window.b { return true }
  Length(window.b, e).is_within_twice_an_edge(window)
    or Length(window.c, e).is_within_twice_an_edge(window)
}

// A distance, kept as its square. It's only compared, so it isn't put in lowest terms.
type Length { top: Integer, bottom: Integer }

spec fn Length.squared(self) -> Ratio { Ratio { top: @top.value(), bottom: @bottom.value() } }

fn Length.new(from: Point, to: Point) -> Length {
  claim result.squared() == squared_distance(from, to)

  across = to.scaled_x.mul(from.scale).sub(from.scaled_x.mul(to.scale))
  up = to.scaled_y.mul(from.scale).sub(from.scaled_y.mul(to.scale))
  scale = from.scale.mul(to.scale)
  Length { top: across.mul(across).add(up.mul(up)), bottom: scale.mul(scale) }
}

fn Length.is_within_twice_an_edge(self, window: Window) -> Bool {
  @is_within_twice(Length(window.b, window.c))
    or @is_within_twice(Length(window.a, window.b))
    or @is_within_twice(Length(window.c, window.d))
}

fn Length.is_within_twice(self, other: Length) -> Bool {
  claim result == not other.squared().times(Ratio { top: 4, bottom: 1 }).is_below(@squared())

  @top.mul(other.bottom).compare(other.top.mul_int(4).mul(@bottom)) <= 0
}
