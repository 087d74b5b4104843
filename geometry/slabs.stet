// Boxes that can slant, to tell that a long edge misses a row of small ones that's inside its box.
//
// Slanting takes sums and products, so these are in the cells of an even grid, and not in ranks.
// Like boxes, they only choose what to test exactly. reduce/banks.stet says how they're used.

part proofs/slabs

import big { Integer }
import ./bounds { Bounds }
import ./plane { Place, Weights, blend, crossing, meet, place, rise, run, sign, triangle }
import ./point { Point }
import ./rounding { exponent }
import ./segments { turn_shows_crossing }

// Cells are numbered up to this either way, so that an offset fits in an i128.
const last_cell = 1 << 60

// A coordinate's cell is found by multiplying it by `cells`, and dividing by `length`.
pub type Grid { cells: Integer, length: Integer }
  claim @cells.value() > 0 and @length.value() > 0

// A grid that's a little finer than floats are, and leaves a shape room to grow.
pub fn Grid.new(bounds: Bounds) -> Grid {
  shift = 54 - max(
    max(exponent(bounds.left), exponent(bounds.right)),
    max(exponent(bounds.bottom), exponent(bounds.top)),
  )
  one = Integer.from_int(1)
  Grid { cells: one.shl(max(shift, 0)), length: one.shl(max(-shift, 0)) }
}

// A box whose sides are lines of the grid. It's a type of its own because a `Bounds` holds ranks,
// which can't be compared with these.
pub type Cells { left: Int, bottom: Int, right: Int, top: Int }

const no_cells = Cells {
  left: Int.max_value(),
  bottom: Int.max_value(),
  right: Int.min_value(),
  top: Int.min_value(),
}

pub fn Cells.union(self, other: Cells) -> Cells {
  Cells {
    left: min(@left, other.left),
    bottom: min(@bottom, other.bottom),
    right: max(@right, other.right),
    top: max(@top, other.top),
  }
}

fn Cells.overlaps(self, other: Cells) -> Bool {
  @left <= other.right and other.left <= @right and @bottom <= other.top and other.bottom <= @top
}

// The length of the longer side.
pub fn Cells.length(self) -> Int { max(@right - @left, @top - @bottom) }

// A place, measured in cells.
pub spec fn Grid.scaled(self, at: Place) -> Place {
  Place { x: at.x * @cells.value(), y: at.y * @cells.value(), scale: at.scale * @length.value() }
}

pub spec fn Grid.place(self, point: Point) -> Place {
  opaque

  claim result.scale > 0

  @scaled(place(point))
}

pub spec fn Grid.has(self, slab: Slab, point: Point) -> Bool { slab.has(@place(point)) }

// The square that a point is in, unless it's off the grid.
pub fn Grid.cell(self, point: Point) -> Cells? {
  claim if result is some(cell) { is_in_cells(@place(point), cell) }

  scale = point.scale.mul(@length)
  x = try floor(point.scaled_x.mul(@cells), scale)
  y = try floor(point.scaled_y.mul(@cells), scale)
  Cells { left: x, bottom: y, right: x + 1, top: y + 1 }
}

fn floor(top: Integer, bottom: Integer) -> Int? {
  proved require bottom.value() > 0
  claim if result is some(whole) {
    whole * bottom.value() <= top.value() <= (whole + 1) * bottom.value()
  }

  division = top.div_rem_floor(bottom) else panic("the bottom is positive")
  whole = try division.quotient.to_int()
  if -last_cell <= whole < last_cell { whole } else { none }
}

pub spec fn is_in_cells(at: Place, cells: Cells) -> Bool {
  cells.left * at.scale <= at.x <= cells.right * at.scale
    and cells.bottom * at.scale <= at.y <= cells.top * at.scale
}

// A slope is how far a line rises in this many cells.
const slope_run = 1 << 31

pub type Slope = Int where -(1 << 62) <= it <= 1 << 62

// Roughly the slope of the line through two cells. Any other would be right too, but looser.
pub fn slope_between(from: Cells, to: Cells) -> Slope {
  steepness = F64(to.bottom - from.bottom) / F64(to.left - from.left)
  (steepness * F64(slope_run)).to_int_clamped(-(1 << 62), 1 << 62)
}

// The part of a box that's between two parallel lines. A place's offset says which such line it's
// on, and is slope_run * y - slope * x.
pub type Slab { cells: Cells, pub readonly slope: Slope, low: i128, high: i128 }

pub spec fn Slab.has(self, at: Place) -> Bool {
  opaque

  is_in_cells(at, @cells)
    and @low * at.scale <= slope_run * at.y - @slope * at.x <= @high * at.scale
}

pub spec fn Slab.holds(self, other: Slab) -> Bool {
  every at: Place {
    if at.scale > 0 and other.has(at) { @has(at) }
  }
}

// The whole of a box.
pub fn Slab.new(cells: Cells, slope: Slope) -> Slab {
  claim result.slope == slope
  claim every at: Place {
    if at.scale > 0 and is_in_cells(at, cells) { result.has(at) }
  }

  (least, most) = cells_times(cells, -i128(slope))
  low = i128(cells.bottom) * slope_run + least
  high = i128(cells.top) * slope_run + most
  Slab { cells, slope, low, high }
}

// The range of x * factor in a box.
fn cells_times(cells: Cells, factor: i128) -> (i128, i128) {
  claim every at: Place {
    if at.scale > 0 and is_in_cells(at, cells) {
      result.0 * at.scale <= factor * at.x <= result.1 * at.scale
    }
  }

  (left, right) = (i128(cells.left) * factor, i128(cells.right) * factor)
  (min(left, right), max(left, right))
}

// It has no places, and adds none to a union.
pub fn Slab.empty(slope: Slope) -> Slab {
  claim result.slope == slope

  Slab { cells: no_cells, slope, low: i128.max_value(), high: i128.min_value() }
}

pub fn Slab.union(self, other: Slab) -> Slab {
  proved require @slope == other.slope
  claim result.slope == @slope and result.holds(self) and result.holds(other)

  Slab {
    cells: @cells.union(other.cells),
    slope: @slope,
    low: min(@low, other.low),
    high: max(@high, other.high),
  }
}

// A slab around this one, with another slope. The more the slopes differ, the looser it is.
pub fn Slab.turned(self, slope: Slope) -> Slab {
  claim result.slope == slope and result.holds(self)

  if @cells == no_cells { return Slab.empty(slope) }
  whole = Slab(@cells, slope)
  (least, most) = cells_times(@cells, i128(@slope) - i128(slope))
  Slab { ..whole, low: max(whole.low, @low + least), high: min(whole.high, @high + most) }
}

// Of two slabs with one slope, whether all of this one is above the other.
pub fn Slab.is_above(self, other: Slab) -> Bool { @low > other.high }

// True only if the two have no place in common. It measures across this one's lines.
pub fn Slab.misses(self, other: Slab) -> Bool {
  claim if result { are_apart(self, other) }

  if not @cells.overlaps(other.cells) { return true }
  alike = other.turned(@slope)
  alike.high < @low or @high < alike.low
}

pub spec fn are_apart(one: Slab, other: Slab) -> Bool {
  every at: Place { not (at.scale > 0 and one.has(at) and other.has(at)) }
}
