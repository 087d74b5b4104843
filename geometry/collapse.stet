// The moves that replace three edges, a-b-c-d, with two, a-e-d, and keep the area.
//
// The points e that keep the area form a line parallel to ad. The one that displaces the least
// ground is where that meets the line ab or the line cd (Kronenfeld and others, "Simplification of
// polylines by segment collapse", 2020).

part proofs/collapse

import big { Integer }
import ./area { keeps_area, scaled_term, scaled_triangle }
import ./fraction { Fraction }
import ./point { Point, determinant, from_scaled }
import ./rounding { rank }

// Where e goes. Of two moves that displace the same ground, the earlier one here is preferred.
pub type Placement =
  | at_b    // c is on a straight side, so it can just be dropped.
  | midway  // The path is a Z with equal halves, so e is on ad.
  | on_ab
  | on_cd

// Four consecutive vertices, with the determinant of each three.
pub type Window {
  pub readonly a: read Point,
  pub readonly b: read Point,
  pub readonly c: read Point,
  pub readonly d: read Point,
  abc: Integer,
  abd: Integer,
  acd: Integer,
  bcd: Integer,
}
  claim @abc.value() == scaled_triangle(@a, @b, @c) and @abd.value() == scaled_triangle(@a, @b, @d)
  claim @acd.value() == scaled_triangle(@a, @c, @d) and @bcd.value() == scaled_triangle(@b, @c, @d)

pub fn Window.new(a: Point, b: Point, c: Point, d: Point) -> Window {
  Window {
    a,
    b,
    c,
    d,
    abc: determinant(a, b, c),
    abd: determinant(a, b, d),
    acd: determinant(a, c, d),
    bcd: determinant(b, c, d),
  }
}

pub fn Window.allows(self, placement: Placement) -> Bool {
  if @bcd.is_zero() { return placement == :at_b }

  // The move here would be to drop b, and the window before this one has that already.
  if @abc.is_zero() { return false }
  is_balanced = @abc.mul(@d.scale).add(@acd.mul(@b.scale)).is_zero()
  match placement {
    :at_b => false
    :midway => is_balanced
    :on_ab => not is_balanced and not @abd.is_zero()
    :on_cd => not is_balanced and not @acd.is_zero()
  }
}

pub fn Window.new_point(self, placement: Placement) -> Point {
  require @allows(placement)
  claim keeps_area(@a, @b, @c, @d, result)
  claim if placement == :at_b { result == @b }

  match placement {
    :at_b => @b
    :midway => midpoint(@a, @d)
    :on_ab => slide(@a, @b, @c, @d)
    :on_cd => slide(@d, @c, @b, @a)
  }
}

fn midpoint(a: Point, d: Point) -> Point {
  claim scaled_triangle(a, result, d) == 0

  x = a.scaled_x.mul(d.scale).add(d.scaled_x.mul(a.scale))
  y = a.scaled_y.mul(d.scale).add(d.scaled_y.mul(a.scale))
  scale = a.scale.mul(d.scale).mul_int(2)
  e = from_scaled(x, y, scale)
  proof rescaled_triangle(a, e, d, x.value(), y.value(), scale.value())
  e
}

// Slides c parallel to bd, which keeps the area of bcd, until it's on the line ab. Then b is no
// longer a corner. In plain coordinates that's c + (b - d) * area(abc) / area(abd).
fn slide(a: Point, b: Point, c: Point, d: Point) -> Point {
  claim keeps_area(a, b, c, d, result)

  distance = determinant(a, b, c)
  weight = determinant(a, b, d).mul(b.scale)
  along_x = b.scaled_x.mul(d.scale).sub(d.scaled_x.mul(b.scale))
  along_y = b.scaled_y.mul(d.scale).sub(d.scaled_y.mul(b.scale))
  x = c.scaled_x.mul(weight).add(along_x.mul(distance))
  y = c.scaled_y.mul(weight).add(along_y.mul(distance))
  e = from_scaled(x, y, c.scale.mul(weight))
  proof slide_keeps_area(a, b, c, d, e, x.value(), y.value(), weight.value())
  e
}

// The ground that a move gains, plus the equal amount that it loses. These are two side triangles
// of the trapezoid that bd and ce make, and for e on ab they come to
// 2 * area(abc) * area(bcd) / (area(abc) + area(abd)).
pub fn Window.displacement(self, placement: Placement) -> Displacement {
  require @allows(placement)

  spread = match placement {
    :at_b => return Displacement(Integer.from_int(0), Integer.from_int(1))
    :midway | :on_ab => @abc.abs().mul(@d.scale).add(@abd.abs().mul(@c.scale))
    :on_cd => @bcd.abs().mul(@a.scale).add(@acd.abs().mul(@b.scale))
  }

  Displacement(@abc.mul(@bcd).abs(), spread.mul(@b.scale).mul(@c.scale))
}

// Most moves are only ever compared, so this isn't put in lowest terms until it's reported.
pub type Displacement { top: Integer, bottom: Integer, rounded: Int }

fn Displacement.new(take top: Integer, take bottom: Integer) -> Displacement {
  Displacement { rounded: rank(top, bottom), top, bottom }
}

// Returns -1, 0 or 1, exactly. Rounding can make two numbers equal, but never swaps them.
pub fn Displacement.compare(self, other: Displacement) -> Int {
  if @rounded != other.rounded {
    return if @rounded < other.rounded { -1 } else { 1 }
  }

  @top.mul(other.bottom).compare(other.top.mul(@bottom))
}

pub fn Displacement.fraction(self) -> Fraction { Fraction.of(@top, @bottom) }
