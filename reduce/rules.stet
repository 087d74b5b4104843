// What the caller asks of every step.

import ../geometry/area { doubled_area }
import ../geometry/collapse { Placement, Window }
import ../geometry/point { Point }
import ./promises { Request }

pub type Rules {
  pub readonly pins: Set<Point>,
  pub readonly max_bits: Size,
  listed_pins: ProofOnly<List<Point>>,
}
  claim every pin: Point { @pins.has(pin) == @listed_pins.has(pin) }

pub fn Rules.new(pins: [Point], max_bits: Size) -> Rules {
  claim result.request() == Request { pins, max_bits }

  Rules { pins: Set.of(pins), max_bits, listed_pins: proof_only(pins) }
}

// Whether a move takes away no pinned vertex.
pub fn Rules.leave_free(self, window: Window, placement: Placement) -> Bool {
  not @pins.has(window.c) and (placement == :at_b or not @pins.has(window.b))
}

pub spec fn Rules.request(self) -> Request { Request { pins: @listed_pins, max_bits: @max_bits } }

// Whether the ring `later` has the same area as `earlier`, has all its pins, and has no new vertex
// that's over the limit.
pub spec fn Rules.are_kept(self, earlier: [Point], later: [Point]) -> Bool {
  doubled_area(later).equals(doubled_area(earlier))
    and (every vertex in earlier { later.has(vertex) or not @pins.has(vertex) })
    and every vertex in later { earlier.has(vertex) or vertex.fits(@max_bits) }
}

pub proof fn kept_twice(rules: Rules, first: [Point], second: [Point], third: [Point]) {
  require rules.are_kept(first, second), rules.are_kept(second, third)
  claim rules.are_kept(first, third)
}
