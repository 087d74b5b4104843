// Makes the cheapest allowed move, again and again.
//
// A `Reducer` chooses and makes the moves, and says why they ended. reduce_polygon.stet and
// reduce_map.stet each drive one, since a map's step has more to do, and less is proved of it.

part reduce_map, reduce_polygon, proofs/greedy, proofs/reduce_map

import ../geometry/collapse { Placement, cost, cost_is_ground, is_offered, is_placed }
import ../geometry/fraction { Fraction }
import ../geometry/moves { clear_means_safe, is_clear, moved, safe_moves_leave_a_polygon }
import ../geometry/point { Point }
import ../geometry/polygon { Polygon, Position, from_proved_rings, from_rings }
import ../geometry/polygon_map { MapRing, PolygonMap, rings_of }
import ../geometry/reach { is_within_reach }
import ../geometry/shape { are_rings, has_vertex, is_polygon }
import ./outline { Outline }
import ./promises {
  Choice, Request, goes_before, has_spread, has_taken, new_point, reports, reports_in_map,
}
import ./queue { Move, Queue, precedes }
import ./rules { Rules, kept_twice }
import ./stop { Stop, why_stuck }

// Two neighboring vertices of a ring were replaced by one.
pub data Step {
  ring: Size,
  // In the ring's order.
  removed: (Point, Point),
  // If the second removed vertex was on a straight side, this is just the first one again.
  added: Point,
  // The area that the ring gained, plus the equal area that it lost.
  displacement: Fraction,
}

// The rings of a polygon or of a map, with the moves that they have left.
type Reducer {
  outline: Outline,
  queue: Queue,
  rules: read Rules,
  // How many more steps it would take to reach the target.
  excess: Int,
  start: ProofOnly<List<List<Point>>>,
}
  claim is_up_to_date(@queue, @outline, @rules, [])
  claim @outline.rings.size == @start.size
    and every at, ring in @outline.rings { @rules.are_kept(@start[at], ring.vertices) }

fn Reducer.new(rings: [List<Point>], rules: Rules, excess: Int) -> Reducer {
  proved require are_rings(rings)
  claim result.start == rings and result.outline.shape == rings
  claim identical(result.rules, rules) and result.excess == excess

  outline = Outline(rings)
  Reducer { queue: first_moves(outline), outline, rules, excess, start: proof_only(rings) }
}

// Makes the best allowed move in the ring that offers it, unless the target is reached or there's
// no such move.
fn Reducer.step(edit self) -> Step? {
  spec earlier = old @outline.shape

  claim if result is some(step) {
    old @excess > 0
      and @excess == old @excess - 1
      and is_best_step(@rules, earlier, step, @outline.shape)
      and respects(@rules, step)
      and has_spread(earlier, step.removed, step.added, @outline.shape)
      and @outline.shape.sum(ring => ring.size) == earlier.sum(ring => ring.size) - 1
  } else {
    @outline.shape == earlier
      and @excess == old @excess
      and (@excess <= 0 or @rules.request().allows_no_move(@outline.shape))
  }

  if @excess <= 0 { return none }
  (move, added) = try next_move(edit @queue, @outline, @rules)
  spec behind = @outline
  step = make_move(edit @outline, edit @queue, @rules, move, added)
  proof kept_twice(
    @rules,
    @start[step.ring],
    behind.rings[step.ring].vertices,
    @outline.rings[step.ring].vertices,
  )
  @excess -= 1
  step
}

// Why `step` returned none.
fn Reducer.stop(self) -> Stop {
  claim result
    == if @excess <= 0 { :target_reached } else { @rules.request().reason(@outline.shape) }
  claim (result == :target_reached) == (@excess <= 0)

  if @excess <= 0 { :target_reached } else { why_stuck(@outline, @rules) }
}

fn Reducer.rings(self) -> List<List<Point>> {
  claim result == @outline.shape

  @outline.rings.map(ring => ring.points())
}

fn first_moves(outline: Outline) -> Queue {
  claim is_sound(result, outline) and waits_are_blocked(result, outline, [])
  claim every at: Position { has_every_move(result, outline, at) }

  var queue = Queue()
  renew(edit queue, outline, outline.edges)
  queue
}

// Replaces the queue's moves at a position with the ones that it has now.
fn offer_moves(edit queue: Queue, outline: Outline, at: Position) {
  claim is_renewed(queue, old queue, outline, [at]) and has_every_move(queue, outline, at)

  queue.withdraw(at)
  ring = outline.rings[at.ring]
  if not ring.can_collapse(at.vertex) { return }
  window = ring.window(at.vertex)
  for done, placement in Placement.all {
    invariant is_renewed(queue, old queue, outline, [at])
    invariant every each in Placement.all[..done] {
      not is_offered(window.a, window.b, window.c, window.d, each) or queue.holds(at, each)
    }

    if window.offers(placement) { queue.offer(at, placement, window.displacement(placement)) }
  }
}

// Takes moves from the queue until one is allowed, and returns that with its new point.
fn next_move(edit queue: Queue, outline: Outline, rules: Rules) -> (Move, Point)? {
  proved require is_up_to_date(queue, outline, rules, [])
  claim if result is some((move, added)) {
    can_make(outline, rules, move, added)
      and rules.request().is_best(outline.shape, choice_of(outline, move))
      and is_up_to_date(queue, outline, rules, [move.at])
  } else {
    rules.request().allows_no_move(outline.shape) and is_up_to_date(queue, outline, rules, [])
  }

  loop {
    invariant is_up_to_date(queue, outline, rules, [])

    spec earlier = queue
    move = queue.pop() else {
      proof empty_queue_allows_no_move(earlier, outline, rules)
      return none
    }

    prove keeps_all_but(queue, earlier, move)
    window = outline.rings[move.at.ring].window(move.at.vertex)
    if not rules.leave_free(window, move.placement) { continue }
    added = window.new_point(move.placement)
    if not (added.fits(rules.max_bits) and is_within_reach(window, added)) { continue }
    obstacle = outline.obstacle(move.at, added) else {
      proof first_move_is_best(earlier, outline, rules, move, added)
      return (move, added)
    }

    spec (popped, blocked) = (queue, move)
    queue.wait_for(obstacle, move)
    prove queue.is_waiting(obstacle, blocked) and queue.holds(blocked.at, blocked.placement)
    prove keeps_all_but(queue, popped, blocked)
  }
}

fn make_move(
  edit outline: Outline,
  edit queue: Queue,
  rules: Rules,
  move: Move,
  take added: Point,
) -> Step {
  proved require can_make(outline, rules, move, added)
  proved require is_up_to_date(queue, outline, rules, [move.at])
  claim is_up_to_date(queue, outline, rules, [])
  claim reports(old outline.shape, choice_of(old outline, move), result, outline.shape)
  claim respects(rules, result)
  claim result.ring < outline.rings.size
    and identical(
      outline.rings,
      (old outline.rings).with_item_at(result.ring, outline.rings[result.ring]),
    )
    and rules.are_kept(
      (old outline.rings)[result.ring].vertices,
      outline.rings[result.ring].vertices,
    )
    and outline.shape.sum(ring => ring.size) == (old outline.shape).sum(ring => ring.size) - 1
  claim has_spread(old outline.shape, result.removed, result.added, outline.shape)

  at = move.at
  (_, b, c, _) = outline.rings[at.ring].move_vertices(at.vertex)
  step = Step { ring: at.ring, removed: (b, c), added, displacement: move.displacement.fraction() }

  spec earlier = outline
  proof what_a_move_keeps(outline, move, step.added)
  proof outline.slots_have_vertices(at)
  collapse(edit outline, edit queue, proof_only(rules), at, step.added)
  prove has_taken(earlier.shape[at.ring], step.removed, step.added, outline.shape[at.ring])
  proof step_is_reported(earlier, outline.shape, rules, move, step)
  step
}

// Changes one ring, and brings the queue up to date.
fn collapse(
  edit outline: Outline,
  edit queue: Queue,
  rules: ProofOnly<Rules>,
  at: Position,
  e: Point,
) {
  proved require outline.can_collapse(at) and outline.rings[at.ring].keeps_area_with(at.vertex, e)
  proved require is_up_to_date(queue, outline, rules, [at])
  claim is_up_to_date(queue, outline, rules, [])
  claim outline.shape == moved(old outline.shape, (old outline).in_shape(at), e)
  claim (old outline).has_collapsed_to(outline, at, e)
  claim outline.rings[at.ring].is_collapse_of((old outline.rings)[at.ring], at.vertex, e)

  ring = outline.rings[at.ring]
  [a, b, c] = ring.move_edges(at.vertex)
  changed_windows =
    [ring.previous(a), a, b, c, ring.next(c)].map(vertex => Position { ..at, vertex })
  changed_edges = [a, b, c].map(vertex => Position { ..at, vertex })

  spec (earlier, stale) = (outline, queue)
  outline.collapse(at, e)
  renew(edit queue, outline, changed_windows)
  proof renewing_catches_up(
    stale, queue, earlier, outline, rules, at, e, changed_windows, changed_edges,
  )
  for done, edge in changed_edges {
    invariant is_sound(queue, outline) and is_complete(queue, outline, rules, [])
    invariant waits_are_blocked(queue, outline, changed_edges[done..])

    spec asleep = queue
    queue.wake(edge)
    proof waking_loses_nothing(queue, asleep, edge)
  }
}

fn renew(edit queue: Queue, outline: Outline, changed: [Position]) {
  claim is_renewed(queue, old queue, outline, changed)
  claim every at in changed { has_every_move(queue, outline, at) }

  for done, at in changed {
    invariant is_renewed(queue, old queue, outline, changed[..done])

    spec earlier = queue
    offer_moves(edit queue, outline, at)
    proof renewing_keeps_the_rest(queue, earlier, outline, [at])
  }
}
