// Finds the true reason why simplifying stopped.

part proofs/stop

import ../geometry/collapse { Placement }
import ../geometry/moves { is_clear }
import ../geometry/point { Point }
import ../geometry/polygon { Position }
import ../geometry/reach { is_within_reach }
import ./outline { Outline }
import ./promises { Choice, Request, is_clear_choice, is_near, new_point, stays_near }
import ./rules { Rules }

// Why there were no more steps. It's the first of these that's true.
pub type Stop =
  | target_reached
  | only_triangles  // Every ring is down to three vertices.
  | all_pinned      // Every move would take away a pinned vertex.
  | would_cross     // Every other move would make edges touch, or carry a ring across another.
  | too_far         // Every move that's left would put its point too far away.
  | fraction_limit  // Some move is refused only because its point would be over the limit.

// The hurdles that a move has to pass, in order, so `Int(hurdle)` is how many it has passed
// already. When no move passes them all, the reason is that of the furthest one that any move came
// to.
table Hurdle | reason: Stop {
  pins       | :all_pinned
  crossing   | :would_cross
  reach      | :too_far
  limit      | :fraction_limit
}

// The reason to give when no move is allowed.
pub fn why_stuck(outline: Outline, rules: Rules) -> Stop {
  claim result != :target_reached
  claim result == rules.request().reason(outline.shape)

  if outline.rings.all(ring => ring.size == 3) { return :only_triangles }

  var furthest = Hurdle.pins
  for done, at in outline.edges {
    // Some move comes this far, and none so far gets further.
    invariant some_move_comes_to(outline, rules, furthest)
    invariant every each in outline.edges[..done] { no_move_passes(outline, rules, each, furthest) }

    furthest = furthest_hurdle(outline, rules, at, furthest)
  }

  proof furthest_hurdle_gives_the_reason(outline, rules, furthest)
  furthest.reason
}

// The furthest of `so_far` and the hurdles that this position's moves come to. No move is allowed,
// so one that comes to the limit needn't be tested against it.
fn furthest_hurdle(outline: Outline, rules: Rules, at: Position, so_far: Hurdle) -> Hurdle {
  proved require some_move_comes_to(outline, rules, so_far)
  claim some_move_comes_to(outline, rules, result) and no_move_passes(outline, rules, at, result)
  claim Int(result) >= Int(so_far)

  ring = outline.rings[at.ring]
  var furthest = so_far
  if furthest == :limit or not ring.can_collapse(at.vertex) { return furthest }
  window = ring.window(at.vertex)
  for done, placement in Placement.all {
    invariant some_move_comes_to(outline, rules, furthest) and Int(furthest) >= Int(so_far)
    invariant every each in Placement.all[..done] {
      Int(hurdle_at(outline, rules, at, each)) <= Int(furthest)
    }

    spec hurdle = hurdle_at(outline, rules, at, placement)
    if not (window.offers(placement) and rules.leave_free(window, placement)) { continue }
    if furthest == :pins { furthest = :crossing }
    added = window.new_point(placement)
    if_clear: Hurdle = if is_within_reach(window, added) { :limit } else { :reach }

    // A needle can pass many edges, so it's searched only if that could change the answer.
    if Int(if_clear) > Int(furthest) and outline.obstacle(at, added) is none { furthest = if_clear }
  }

  furthest
}
