// What `simplify` and `simplify_map` promise about what they refuse, their steps and why they stop,
// in terms of plain rings. None of this is compiled.

import ../geometry/collapse {
  Placement, cost, is_offered, is_placed, placed, simple_paths_have_a_move,
}
import ../geometry/ground { displaces }
import ../geometry/moves { Path, can_move, is_clear, moved, path_at }
import ../geometry/point { Point }
import ../geometry/polygon { Position }
import ../geometry/ratio { Ratio }
import ../geometry/reach { is_too_far }
import ../geometry/shape { are_rings, edges_clash, is_polygon }
import ./greedy { MapStep, Step }
import ./stop { Stop }

pub spec data Request { pins: List<Point>, max_bits: Int }

// Whether each pin is a vertex of some ring.
pub spec fn are_vertices(pins: [Point], rings: [List<Point>]) -> Bool {
  every pin in pins {
    any ring in rings { ring.has(pin) }
  }
}

// Whether this is one of the pins, and no ring has it.
pub spec fn is_stray(pin: Point, pins: [Point], rings: [List<Point>]) -> Bool {
  pins.has(pin) and every ring in rings { not ring.has(pin) }
}

// Whether every vertex is within the limit.
pub spec fn all_fit(rings: [List<Point>], max_bits: Size) -> Bool {
  every ring in rings {
    every vertex in ring { vertex.fits(max_bits) }
  }
}

pub spec fn is_over_limit(rings: [List<Point>], at: Position, max_bits: Size) -> Bool {
  rings.get(at.ring) is some(ring)
    and ring.get(at.vertex) is some(vertex)
    and not vertex.fits(max_bits)
}

// A move, whose b is at `at`.
pub spec data Choice { at: Position, placement: Placement }

// The rings before the first step, and after each one.
pub spec data History { shapes: List<List<List<Point>>> }

// Whether making the steps in order turns the rings `first` into `last`. `is_step` judges each one,
// and is `Request.is_step` for a polygon, or `Request.is_map_step` for a map.
pub spec fn Request.leads<S>(
  self,
  first: [List<Point>],
  steps: [S],
  last: [List<Point>],
  is_step: pure fn(Request, [List<Point>], S, [List<Point>]) -> Bool,
) -> Bool {
  any history: History { @is_history(history.shapes, first, steps, last, is_step) }
}

pub spec fn Request.is_history<S>(
  self,
  shapes: [List<List<Point>>],
  first: [List<Point>],
  steps: [S],
  last: [List<Point>],
  is_step: pure fn(Request, [List<Point>], S, [List<Point>]) -> Bool,
) -> Bool {
  shapes.size == steps.size + 1
    and shapes[0] == first
    and shapes[steps.size] == last
    and every at, step in steps { is_step(self, shapes[at], step, shapes[at + 1]) }
}

// Whether a step is the best allowed move, and leaves a polygon.
pub spec fn Request.is_step(
  self,
  earlier: [List<Point>],
  step: Step,
  later: [List<Point>],
) -> Bool {
  opaque

  is_polygon(later) and any choice: Choice {
    @is_best(earlier, choice) and reports(earlier, choice, step, later)
  }
}

// Whether a step and the rings after it are just what a move does, and its point isn't too far.
pub spec fn reports(
  earlier: [List<Point>],
  choice: Choice,
  step: Step,
  later: [List<Point>],
) -> Bool {
  if not can_move(earlier, choice.at) { return false }
  path = path_at(earlier[choice.at.ring], choice.at.vertex)
  step.ring == choice.at.ring
    and step.removed == (path.b, path.c)
    and new_point(path, choice.placement) == step.added
    and is_placed(path.a, path.b, path.c, path.d, choice.placement, step.added)
    and not is_too_far(path.a, path.b, path.c, path.d, step.added)
    and displaces(path.a, path.b, path.c, path.d, step.added, step.displacement.value())
    and step.displacement.value().equals(cost_of(earlier, choice))
    and later == moved(earlier, choice.at, step.added)
}

// A map's step may change a second ring, so this says which vertices each ring gains and loses, and
// not just what the rings become. It doesn't say that they're still a map, which isn't proved.
pub spec fn Request.is_map_step(
  self,
  earlier: [List<Point>],
  step: MapStep,
  later: [List<Point>],
) -> Bool {
  opaque

  (any choice: Choice {
    @is_best(earlier, choice) and reports_in_map(earlier, choice, step)
  })
    and has_spread(earlier, step.removed, step.added, later)
    and every ring in later { not ring.has(step.removed.1) }
}

pub spec fn reports_in_map(earlier: [List<Point>], choice: Choice, step: MapStep) -> Bool {
  alone = Step {
    ring: choice.at.ring,
    removed: step.removed,
    added: step.added,
    displacement: step.displacement,
  }

  can_move(earlier, choice.at)
    and reports(earlier, choice, alone, moved(earlier, choice.at, step.added))
}

// Whether each ring is either unchanged, or had the second removed vertex and has taken the step.
pub spec fn has_spread(
  earlier: [List<Point>],
  removed: (Point, Point),
  added: Point,
  later: [List<Point>],
) -> Bool {
  later.size == earlier.size and every at, ring in later {
    ring == earlier[at] or has_taken(earlier[at], removed, added, ring)
  }
}

pub spec fn has_taken(
  earlier: [Point],
  removed: (Point, Point),
  added: Point,
  later: [Point],
) -> Bool {
  is_drop = added == removed.0
  earlier.has(removed.1)
    and (is_drop or later.has(added))
    and (every vertex in later { earlier.has(vertex) or vertex == added })
    and every vertex in earlier {
      later.has(vertex) or vertex == removed.1 or (vertex == removed.0 and not is_drop)
    }
}

pub spec fn Request.is_best(self, rings: [List<Point>], choice: Choice) -> Bool {
  opaque

  @allows(rings, choice) and every other: Choice {
    not (@allows(rings, other) and goes_before(rings, other, choice))
  }
}

// The least ground comes first, and then the earliest ring, vertex and placement.
pub spec fn goes_before(rings: [List<Point>], a: Choice, b: Choice) -> Bool {
  (first, second) = (cost_of(rings, a), cost_of(rings, b))
  if not first.equals(second) { return first.is_below(second) }
  (a.at.ring, a.at.vertex, Int(a.placement)) < (b.at.ring, b.at.vertex, Int(b.placement))
}

pub spec fn cost_of(rings: [List<Point>], choice: Choice) -> Ratio {
  if not can_move(rings, choice.at) { return Ratio { top: 0, bottom: 1 } }
  path = path_at(rings[choice.at.ring], choice.at.vertex)
  cost(path.a, path.b, path.c, path.d, choice.placement)
}

// The reason to give for stopping short of the target.
pub spec fn Request.reason(self, rings: [List<Point>]) -> Stop {
  opaque

  if every ring in rings { ring.size == 3 } { return :only_triangles }
  if every choice: Choice { not @is_free(rings, choice) } { return :all_pinned }
  if every choice: Choice {
    not (@is_free(rings, choice) and is_clear_choice(rings, choice))
  } {
    return :would_cross
  }

  if every choice: Choice {
    not (@is_free(rings, choice) and is_clear_choice(rings, choice) and is_near(rings, choice))
  } {
    return :too_far
  }

  :fraction_limit
}

// Pins can't be blamed for a ring that has none: one with a vertex to spare always has a move.
pub proof fn Request.all_pinned_needs_pins(self, rings: [List<Point>]) {
  require are_rings(rings), is_polygon(rings)
  claim if @reason(rings) == :all_pinned {
    every at in 0..rings.size {
      rings[at].size == 3 or any pin in @pins { rings[at].has(pin) }
    }
  } by {
    prove every at in 0..rings.size {
      rings[at].size == 3 or any pin in @pins { rings[at].has(pin) }
    } by {
      spec (first, second) = (Position { ring: at, vertex: 0 }, Position { ring: at, vertex: 1 })
      some_move_is_offered(rings, at)
      prove not @is_free(rings, Choice { at: first, placement: :at_b })
      prove every placement: Placement { not @is_free(rings, Choice { at: second, placement }) }
    }
  }
}

pub spec fn Request.allows_no_move(self, rings: [List<Point>]) -> Bool {
  every choice: Choice { not @allows(rings, choice) }
}

// Whether a move spares the pins, is within the limit, isn't too far and is clear. For one polygon,
// `clear_means_safe` shows that the clear moves are exactly the safe ones.
pub spec fn Request.allows(self, rings: [List<Point>], choice: Choice) -> Bool {
  if not can_move(rings, choice.at) { return false }
  path = path_at(rings[choice.at.ring], choice.at.vertex)
  @is_candidate(path, choice.placement) and is_clear_choice(rings, choice)
}

pub spec fn Request.is_free(self, rings: [List<Point>], choice: Choice) -> Bool {
  can_move(rings, choice.at)
    and @leaves_free(path_at(rings[choice.at.ring], choice.at.vertex), choice.placement)
}

pub spec fn is_clear_choice(rings: [List<Point>], choice: Choice) -> Bool {
  can_move(rings, choice.at)
    and new_point(path_at(rings[choice.at.ring], choice.at.vertex), choice.placement) is some(e)
    and is_clear(rings, choice.at, e)
}

pub spec fn is_near(rings: [List<Point>], choice: Choice) -> Bool {
  can_move(rings, choice.at)
    and stays_near(path_at(rings[choice.at.ring], choice.at.vertex), choice.placement)
}

// Whether a move would be allowed if no other edges were in its way.
pub spec fn Request.is_candidate(self, path: Path, placement: Placement) -> Bool {
  @leaves_free(path, placement)
    and stays_near(path, placement)
    and new_point(path, placement) is some(e)
    and e.fits(@max_bits)
}

pub spec fn stays_near(path: Path, placement: Placement) -> Bool {
  new_point(path, placement) is some(e) and not is_too_far(path.a, path.b, path.c, path.d, e)
}

// Whether there's such a move, and it takes away no pinned vertex.
pub spec fn Request.leaves_free(self, path: Path, placement: Placement) -> Bool {
  is_offered(path.a, path.b, path.c, path.d, placement)
    and not @pins.has(path.c)
    and (placement == :at_b or not @pins.has(path.b))
}

// This is the code's point, since only the library's gcd can say what its lowest terms are. The
// claim of `placed` says where it is. It's none only if working it out would panic.
pub spec fn new_point(path: Path, placement: Placement) -> Point? {
  if placed(path.a, path.b, path.c, path.d, placement) returns _ {
    placed(path.a, path.b, path.c, path.d, placement)
  } else {
    none
  }
}

proof fn some_move_is_offered(rings: [List<Point>], at: Size) {
  spec (first, second) = (path_at(rings[at], 0), path_at(rings[at], 1))

  require is_polygon(rings), at < rings.size, rings[at].size > 3

  claim is_offered(first.a, first.b, first.c, first.d, :at_b) or any placement: Placement {
    is_offered(second.a, second.b, second.c, second.d, placement)
  }

  prove not edges_clash(rings, Position { ring: at, vertex: 0 }, Position { ring: at, vertex: 2 })
  simple_paths_have_a_move(first.a, second.a, second.b, second.c, second.d)
}
