// Makes the cheapest allowed move, again and again.

import ../geometry/area { doubled_area }
import ../geometry/collapse { Placement, Window }
import ../geometry/fraction { Fraction }
import ../geometry/point { Point }
import ../geometry/polygon { Polygon, Position, from_rings }
import ../geometry/ratio { equality_chains }
import ./outline { Outline }
import ./queue { Move, Queue }

// Two neighboring vertices of a ring were replaced by one.
pub data Step {
  ring: Size,
  // In the ring's order.
  removed: (Point, Point),
  // If the second removed vertex was on a straight side, this is just the first one again.
  added: Point,
  // The area that the ring gained, plus the equal area that it lost.
  displacement: Fraction,
}

// Why there were no more steps. It's the first of these that's true.
pub type Stop =
  | target_reached
  | only_triangles  // Every ring is down to three vertices.
  | all_pinned      // Every move would take away a pinned vertex.
  | would_cross     // Every other move would make edges touch, or carry a ring across another.
  | fraction_limit  // Some move is refused only because its point would be over the limit.

pub data Simplified { polygon: Polygon, steps: List<Step>, stop: Stop }

// What the caller asks of every step.
pub data Rules { pins: Set<Point>, max_bits: Size }

// Whether the ring `later` has the same area as `earlier`, has all its pins, and has no new vertex
// that's over the limit.
pub spec fn Rules.allow(self, earlier: [Point], later: [Point]) -> Bool {
  doubled_area(later).equals(doubled_area(earlier))
    and (every vertex in earlier { later.has(vertex) or not @pins.has(vertex) })
    and every vertex in later { earlier.has(vertex) or vertex.fits(@max_bits) }
}

pub fn reduce(polygon: Polygon, target: Size, rules: Rules) -> Simplified {
  claim result.polygon.rings.size == polygon.rings.size
  claim every at, ring in result.polygon.rings { rules.allow(polygon.rings[at], ring) }
  claim result.polygon.exact_count() + result.steps.size == polygon.exact_count()
  claim result.steps.size <= max(polygon.exact_count() - target, 0)
  claim (result.stop == :target_reached) == (result.polygon.exact_count() <= target)
  claim every step in result.steps { step.added.fits(rules.max_bits) }

  var outline = Outline(polygon), queue = Queue(), steps = List<Step>()
  for at in outline.edges { offer_moves(edit queue, outline, at) }

  excess = polygon.vertex_count() - target
  while steps.size < excess {
    invariant outline.rings.size == polygon.rings.size
    invariant every at, ring in outline.rings { rules.allow(polygon.rings[at], ring.vertices) }
    invariant outline.shape.sum(ring => ring.size) + steps.size == polygon.exact_count()
    invariant steps.size <= max(excess, 0)
    invariant every step in steps { step.added.fits(rules.max_bits) }

    move = queue.pop() else break
    spec earlier = outline.rings
    step = try_move(edit outline, edit queue, rules, move) else continue
    proof allowed_twice(
      rules,
      polygon.rings[step.ring],
      earlier[step.ring].vertices,
      outline.rings[step.ring].vertices,
    )
    steps.push(step)
  }

  stop = if steps.size >= excess { :target_reached } else { why_stuck(outline, rules.pins) }

  // This checks the whole result as if it were an input, in case a step missed an obstacle.
  reduced = from_rings(outline.rings.map(ring => ring.points())) catch flaw {
    panic("simplifying broke the polygon: {flaw}")
  }

  prove reduced.rings == outline.shape
  Simplified { polygon: reduced, steps, stop }
}

// Replaces the queue's moves at a position with the ones that it has now.
fn offer_moves(edit queue: Queue, outline: Outline, at: Position) {
  queue.withdraw(at)
  ring = outline.rings[at.ring]
  if not ring.can_collapse(at.vertex) { return }
  window = ring.window(at.vertex)
  for placement in Placement.all {
    if window.allows(placement) { queue.offer(at, placement, window.displacement(placement)) }
  }
}

fn spares_pins(window: Window, placement: Placement, pins: Set<Point>) -> Bool {
  not pins.has(window.c) and (placement == :at_b or not pins.has(window.b))
}

// Makes a move, or returns none if it's refused.
fn try_move(edit outline: Outline, edit queue: Queue, rules: Rules, take move: Move) -> Step? {
  proved require queue.is_current(move)
  require move.at.ring < outline.rings.size
    and outline.rings[move.at.ring].can_collapse(move.at.vertex)
  claim if result is some(step) {
    step.ring < outline.rings.size
      and identical(
        outline.rings,
        (old outline.rings).with_item_at(step.ring, outline.rings[step.ring]),
      )
      and outline.rings[step.ring].size == (old outline.rings)[step.ring].size - 1
      and rules.allow((old outline.rings)[step.ring].vertices, outline.rings[step.ring].vertices)
      and step.added.fits(rules.max_bits)
      and outline.shape.sum(ring => ring.size) == (old outline.shape).sum(ring => ring.size) - 1
  } else {
    identical(outline, old outline)
  }

  at = move.at
  ring = outline.rings[at.ring]
  window = ring.window(at.vertex)
  if not spares_pins(window, move.placement, rules.pins) { return none }
  added = window.new_point(move.placement)
  if not added.fits(rules.max_bits) { return none }
  if outline.obstacle(at, added) is some(obstacle) {
    queue.wait_for(obstacle, move)
    return none
  }

  (a, b, c) = (ring.previous(at.vertex), at.vertex, ring.next(at.vertex))
  changed_windows = [ring.previous(a), a, b, c, ring.next(c)]
  step = Step {
    ring: at.ring,
    removed: (window.b, window.c),
    added,
    displacement: move.displacement.fraction(),
  }

  outline.collapse(at, step.added)
  for vertex in changed_windows { offer_moves(edit queue, outline, Position { ..at, vertex }) }
  for vertex in [a, b, c] { queue.wake(Position { ..at, vertex }) }
  step
}

// The queue is empty, so a move that has no obstacle must have been over the limit.
fn why_stuck(outline: Outline, pins: Set<Point>) -> Stop {
  claim result != :target_reached

  if outline.rings.all(ring => ring.size == 3) { return :only_triangles }
  var stop = Stop.all_pinned
  for at in outline.edges {
    ring = outline.rings[at.ring]
    if not ring.can_collapse(at.vertex) { continue }
    window = ring.window(at.vertex)
    for placement in Placement.all {
      if not (window.allows(placement) and spares_pins(window, placement, pins)) { continue }
      if outline.obstacle(at, window.new_point(placement)) is none { return :fraction_limit }
      stop = :would_cross
    }
  }

  stop
}

proof fn allowed_twice(rules: Rules, first: [Point], second: [Point], third: [Point]) {
  require rules.allow(first, second), rules.allow(second, third)
  claim rules.allow(first, third)
}
