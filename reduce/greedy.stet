// Makes the cheapest allowed move, again and again.

import ../geometry/collapse { Placement, Window }
import ../geometry/fraction { Fraction }
import ../geometry/point { Point }
import ../geometry/polygon { Polygon, Position, from_rings, positions }
import ./outline { Outline }
import ./queue { Move, Queue }

// Two neighboring vertices of a ring were replaced by one.
pub data Step {
  ring: Size,
  // In the ring's order.
  removed: (Point, Point),
  // If the second removed vertex was on a straight side, this is just the first one again.
  added: Point,
  // The area that the ring gained, plus the equal area that it lost.
  displacement: Fraction,
}

// Why there were no more steps. It's the first of these that's true.
pub type Stop =
  | target_reached
  | only_triangles  // Every ring is down to three vertices.
  | all_pinned      // Every move would take away a pinned vertex.
  | would_cross     // Every other move would make edges touch, or carry a ring across another.
  | fraction_limit  // Some move is refused only because its point would be over the limit.

pub data Simplified { polygon: Polygon, steps: List<Step>, stop: Stop }

// What the caller asks of every step.
pub data Rules { pins: Set<Point>, max_bits: Size }

pub fn reduce(polygon: Polygon, target: Size, rules: Rules) -> Simplified {
  var outline = Outline(polygon), queue = Queue(), steps = List<Step>()
  for at in positions(polygon.rings) { offer_moves(edit queue, outline, rules.pins, at) }

  excess = polygon.vertex_count() - target
  while steps.size < excess {
    move = queue.pop() else break
    if try_move(edit outline, edit queue, rules, move) is some(step) { steps.push(step) }
  }

  stop = if steps.size >= excess { :target_reached } else { why_stuck(outline, rules.pins) }

  // This checks the whole result as if it were an input, in case a step missed an obstacle.
  reduced = from_rings(outline.rings.map(ring => ring.points())) catch flaw {
    panic("simplifying broke the polygon: {flaw}")
  }

  Simplified { polygon: reduced, steps, stop }
}

// Replaces the queue's moves at a position with the ones that it has now.
fn offer_moves(edit queue: Queue, outline: Outline, pins: Set<Point>, at: Position) {
  queue.withdraw(at)
  ring = outline.rings[at.ring]
  if not ring.can_collapse(at.vertex) { return }
  window = ring.window(at.vertex)
  for placement in placements(window, pins) {
    queue.offer(at, placement, window.displacement(placement))
  }
}

// The window's moves that leave every pin where it is.
fn placements(window: Window, pins: Set<Point>) -> List<Placement> {
  Placement.all.filter(
    placement => window.allows(placement) and spares_pins(window, placement, pins)
  )
}

fn spares_pins(window: Window, placement: Placement, pins: Set<Point>) -> Bool {
  not pins.has(window.c) and (placement == :at_b or not pins.has(window.b))
}

// Makes a move, or returns none if it's refused.
fn try_move(edit outline: Outline, edit queue: Queue, rules: Rules, take move: Move) -> Step? {
  at = move.at
  ring = outline.rings[at.ring]
  window = ring.window(at.vertex)
  added = window.new_point(move.placement)
  if not added.fits(rules.max_bits) { return none }
  if outline.obstacle(at, added) is some(obstacle) {
    queue.wait_for(obstacle, move)
    return none
  }

  (a, b, c) = (ring.previous(at.vertex), at.vertex, ring.next(at.vertex))
  changed_windows = [ring.previous(a), a, b, c, ring.next(c)]
  step = Step {
    ring: at.ring,
    removed: (window.b, window.c),
    added,
    displacement: move.displacement.fraction(),
  }

  outline.collapse(at, step.added)
  for vertex in changed_windows {
    offer_moves(edit queue, outline, rules.pins, Position { ..at, vertex })
  }

  for vertex in [a, b, c] { queue.wake(Position { ..at, vertex }) }
  step
}

// The queue is empty, so a move that has no obstacle must have been over the limit.
fn why_stuck(outline: Outline, pins: Set<Point>) -> Stop {
  if outline.rings.all(ring => ring.size == 3) { return :only_triangles }
  var stop = Stop.all_pinned
  for at in outline.edges {
    ring = outline.rings[at.ring]
    if not ring.can_collapse(at.vertex) { continue }
    window = ring.window(at.vertex)
    for placement in placements(window, pins) {
      if outline.obstacle(at, window.new_point(placement)) is none { return :fraction_limit }
      stop = :would_cross
    }
  }

  stop
}
