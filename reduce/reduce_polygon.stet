// Reduces one polygon.

part of greedy

pub data Simplified { polygon: Polygon, steps: List<Step>, stop: Stop }

pub fn reduce_polygon(polygon: Polygon, target: Size, rules: Rules) -> Simplified {
  claim result.polygon.rings.size == polygon.rings.size
  claim every at, ring in result.polygon.rings { rules.are_kept(polygon.rings[at], ring) }
  claim result.polygon.exact_count() + result.steps.size == polygon.exact_count()
  claim result.steps.size <= max(polygon.exact_count() - target, 0)
  claim (result.stop == :target_reached) == (result.polygon.exact_count() <= target)
  claim every step in result.steps { step.added.fits(rules.max_bits) }
  claim rules.request().leads(polygon.rings, result.steps, result.polygon.rings, Request.is_step)
  claim result.stop == :target_reached or rules.request().allows_no_move(result.polygon.rings)
  claim result.stop == :target_reached
    or result.stop == rules.request().reason(result.polygon.rings)

  var reducer = Reducer(polygon.rings, rules, excess: polygon.vertex_count() - target)
  var steps = List<Step>()
  spec var shapes = [polygon.rings][..]

  loop {
    spec earlier = reducer.outline.shape

    invariant reducer.excess + steps.size == polygon.exact_count() - target
    invariant steps.is_empty() or reducer.excess >= 0
    invariant earlier.sum(ring => ring.size) + steps.size == polygon.exact_count()
    invariant rules.request().is_history(shapes, polygon.rings, steps, earlier, Request.is_step)
    invariant is_polygon(earlier)

    step = reducer.step() else break
    proof steps_leave_a_polygon(rules, earlier, step, reducer.outline.shape)
    spec shapes = shapes + [reducer.outline.shape]
    steps.push(step)
  }

  // Each step is proved to leave a polygon, so the result needs no check.
  Simplified { polygon: from_proved_rings(reducer.rings()), steps, stop: reducer.stop() }
}
