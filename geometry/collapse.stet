// The moves that replace three edges, a-b-c-d, with two, a-e-d, and keep the area.
//
// The points e that keep the area form a line parallel to ad. The one that displaces the least
// ground is where that meets the line ab or the line cd (Kronenfeld and others, "Simplification of
// polylines by segment collapse", 2020).

part proofs/collapse

import big { Integer }
import ./area { keeps_area, scaled_term, scaled_triangle }
import ./fraction { Fraction }
import ./ground {
  by_formula, displaces, doubled, dropping_displaces, sliding_to_ab_displaces,
  sliding_to_cd_displaces, straightening_displaces,
}
import ./plane { Place, Weights, blend, meet, place, rise, run, size, triangle }
import ./point { Point, determinant, from_scaled }
import ./ratio { Ratio }
import ./rounding { rank, rank_of, ranks_keep_order }
import ./segments { signed_weights_join }

// Where e goes. Of two moves that displace the same ground, the earlier one here is preferred.
pub type Placement =
  | at_b    // c is on a straight side, so it can just be dropped.
  | midway  // The path is a Z with equal halves, so e is on ad.
  | on_ab
  | on_cd

// Whether four vertices have a move with this placement. A line that runs through both a and d has
// no point that keeps the area.
pub spec fn is_offered(a: Point, b: Point, c: Point, d: Point, placement: Placement) -> Bool {
  opaque

  (p, q, r, s) = (place(a), place(b), place(c), place(d))
  has_two_corners = triangle(p, q, r) != 0 and triangle(q, r, s) != 0
  match placement {
    :at_b => triangle(q, r, s) == 0
    :midway => has_two_corners and doubled(p, q, r, s) == 0
    :on_ab => has_two_corners and doubled(p, q, r, s) != 0 and triangle(p, q, s) != 0
    :on_cd => has_two_corners and doubled(p, q, r, s) != 0 and triangle(p, r, s) != 0
  }
}

// Whether e is the new point of such a move.
pub spec fn is_placed(
  a: Point,
  b: Point,
  c: Point,
  d: Point,
  placement: Placement,
  e: Point,
) -> Bool {
  opaque

  keeps_area(a, b, c, d, e) and match placement {
    :at_b => e == b
    :midway => is_midway(a, e, d)
    :on_ab => triangle(place(a), place(b), place(e)) == 0
    :on_cd => triangle(place(d), place(c), place(e)) == 0
  }
}

spec fn is_midway(a: Point, e: Point, d: Point) -> Bool {
  middle = blend(place(a), place(d).scale, place(d), place(a).scale)
  run(middle, place(e)) == 0 and rise(middle, place(e)) == 0
}

// The ground that such a move displaces, which `cost_is_ground` shows.
pub spec fn cost(a: Point, b: Point, c: Point, d: Point, placement: Placement) -> Ratio {
  opaque

  match placement {
    :at_b => Ratio { top: 0, bottom: 1 }
    :midway | :on_ab => by_formula(place(a), place(b), place(c), place(d))
    :on_cd => by_formula(place(d), place(c), place(b), place(a))
  }
}

pub proof fn cost_is_ground(
  a: Point,
  b: Point,
  c: Point,
  d: Point,
  placement: Placement,
  e: Point,
  ground: Ratio,
) {
  require is_offered(a, b, c, d, placement), is_placed(a, b, c, d, placement, e)
  require ground.equals(cost(a, b, c, d, placement))
  claim displaces(a, b, c, d, e, ground)

  unfold is_offered(a, b, c, d, placement)
  unfold cost(a, b, c, d, placement)

  // Each placement has its own shape of ground.
  if placement == :at_b { dropping_displaces(a, b, c, d, ground) }
  if placement == :on_ab { sliding_to_ab_displaces(a, b, c, d, e, ground) }
  if placement == :on_cd { sliding_to_cd_displaces(a, b, c, d, e, ground) }
  if placement == :midway {
    midway_is_on_ad(a, e, d)
    straightening_displaces(a, b, c, d, e, ground)
  }
}

// Four consecutive vertices, with the determinant of each three.
pub type Window {
  pub readonly a: read Point,
  pub readonly b: read Point,
  pub readonly c: read Point,
  pub readonly d: read Point,
  abc: Integer,
  abd: Integer,
  acd: Integer,
  bcd: Integer,
}
  claim @abc.value() == scaled_triangle(@a, @b, @c) and @abd.value() == scaled_triangle(@a, @b, @d)
  claim @acd.value() == scaled_triangle(@a, @c, @d) and @bcd.value() == scaled_triangle(@b, @c, @d)

pub fn Window.new(a: Point, b: Point, c: Point, d: Point) -> Window {
  Window {
    a,
    b,
    c,
    d,
    abc: determinant(a, b, c),
    abd: determinant(a, b, d),
    acd: determinant(a, c, d),
    bcd: determinant(b, c, d),
  }
}

pub fn Window.offers(self, placement: Placement) -> Bool {
  claim result == is_offered(@a, @b, @c, @d, placement)

  proof unfold is_offered(@a, @b, @c, @d, placement)
  if @bcd.is_zero() { return placement == :at_b }

  // The move here would be to drop b, and the window before this one has that already.
  if @abc.is_zero() { return false }
  is_balanced = @abc.mul(@d.scale).add(@acd.mul(@b.scale)).is_zero()
  match placement {
    :at_b => false
    :midway => is_balanced
    :on_ab => not is_balanced and not @abd.is_zero()
    :on_cd => not is_balanced and not @acd.is_zero()
  }
}

pub fn Window.new_point(self, placement: Placement) -> Point {
  require @offers(placement)
  claim keeps_area(@a, @b, @c, @d, result)
  claim if placement == :at_b { result == @b }
  claim is_placed(@a, @b, @c, @d, placement, result)
  claim placed(@a, @b, @c, @d, placement) returns _ and result == placed(@a, @b, @c, @d, placement)

  e = placed(@a, @b, @c, @d, placement)
  e
}

pub fn Window.keeps_area_with(self, e: Point) -> Bool {
  claim result == keeps_area(@a, @b, @c, @d, e)

  earlier = @abc.mul(@d.scale).add(@acd.mul(@b.scale)).mul(e.scale)
  earlier.compare(determinant(@a, e, @d).mul(@b.scale).mul(@c.scale)) == 0
}

// The new point of a move that's offered.
pub fn placed(a: Point, b: Point, c: Point, d: Point, placement: Placement) -> Point {
  claim if is_offered(a, b, c, d, placement) { is_placed(a, b, c, d, placement, result) }

  proof unfold is_offered(a, b, c, d, placement)
  e = match placement {
    :at_b => b
    :midway => midpoint(a, d)
    :on_ab => slide(a, b, c, d)
    :on_cd => slide(d, c, b, a)
  }

  proof areas_reverse(a, b, c, d, e)
  e
}

fn midpoint(a: Point, d: Point) -> Point {
  claim scaled_triangle(a, result, d) == 0
  claim is_midway(a, result, d)

  x = a.scaled_x.mul(d.scale).add(d.scaled_x.mul(a.scale))
  y = a.scaled_y.mul(d.scale).add(d.scaled_y.mul(a.scale))
  scale = a.scale.mul(d.scale).mul_int(2)
  e = from_scaled(x, y, scale)
  proof rescaled_triangle(a, e, d, x.value(), y.value(), scale.value())
  e
}

// Slides c parallel to bd, which keeps the area of bcd, until it's on the line ab. Then b is no
// longer a corner. In plain coordinates that's c + (b - d) * area(abc) / area(abd).
fn slide(a: Point, b: Point, c: Point, d: Point) -> Point {
  claim keeps_area(a, b, c, d, result)
  claim triangle(place(a), place(b), place(result)) == 0

  distance = determinant(a, b, c)
  weight = determinant(a, b, d).mul(b.scale)
  along_x = b.scaled_x.mul(d.scale).sub(d.scaled_x.mul(b.scale))
  along_y = b.scaled_y.mul(d.scale).sub(d.scaled_y.mul(b.scale))
  x = c.scaled_x.mul(weight).add(along_x.mul(distance))
  y = c.scaled_y.mul(weight).add(along_y.mul(distance))
  e = from_scaled(x, y, c.scale.mul(weight))
  proof slide_keeps_area(a, b, c, d, e, x.value(), y.value(), weight.value())
  proof slide_ends_on_ab(a, b, c, d, e, x.value(), y.value(), weight.value())
  e
}

// The ground that a move gains, plus the equal amount that it loses. These are two side triangles
// of the trapezoid that bd and ce make, and for e on ab they come to
// 2 * area(abc) * area(bcd) / (area(abc) + area(abd)).
pub fn Window.displacement(self, placement: Placement) -> Displacement {
  require @offers(placement)
  claim result.value() == cost(@a, @b, @c, @d, placement)

  proof cost_in_sizes(@a, @b, @c, @d, placement)
  spread = match placement {
    :at_b => return Displacement(Integer.from_int(0), Integer.from_int(1))
    :midway | :on_ab => @abc.abs().mul(@d.scale).add(@abd.abs().mul(@c.scale))
    :on_cd => @bcd.abs().mul(@a.scale).add(@acd.abs().mul(@b.scale))
  }

  Displacement(@abc.mul(@bcd).abs(), spread.mul(@b.scale).mul(@c.scale))
}

// No machine can hold a number this long. The limit lets the queue's proofs know that comparing two
// displacements returns.
const most_limbs = 1 << 40

// Most moves are only ever compared, so this isn't put in lowest terms until it's reported.
pub type Displacement { top: Integer, bottom: Integer, rounded: Int }
  where top.magnitude.limbs.size <= most_limbs and bottom.magnitude.limbs.size <= most_limbs
  claim @bottom.value() > 0
    and @rounded == rank_of(Ratio { top: @top.value(), bottom: @bottom.value() })

pub spec fn Displacement.value(self) -> Ratio {
  claim result.bottom > 0

  Ratio { top: @top.value(), bottom: @bottom.value() }
}

fn Displacement.new(take top: Integer, take bottom: Integer) -> Displacement {
  proved require bottom.value() > 0
  claim result.value() == Ratio { top: top.value(), bottom: bottom.value() }

  Displacement { rounded: rank(top, bottom), top, bottom }
}

// Returns -1, 0 or 1, exactly. Rounding can make two numbers equal, but never swaps them.
pub fn Displacement.compare(self, other: Displacement) -> Int {
  claim never panics except ["deep recursion"]
  claim terminates
  claim (result < 0) == @value().is_below(other.value())
  claim (result == 0) == @value().equals(other.value())

  proof ranks_keep_order(@value(), other.value())
  if @rounded != other.rounded {
    return if @rounded < other.rounded { -1 } else { 1 }
  }

  @top.mul(other.bottom).compare(other.top.mul(@bottom))
}

pub fn Displacement.fraction(self) -> Fraction {
  claim result.value().equals(@value())

  Fraction.of(@top, @bottom)
}
