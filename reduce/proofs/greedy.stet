// What the queue has to hold for each step to be right, and why it still does after a move.

part of greedy

// Whether the queue has every move that might be made, except at a few positions, has no wrong
// ones, and sets one aside only while it's blocked.
spec fn is_up_to_date(queue: Queue, outline: Outline, rules: Rules, skipped: [Position]) -> Bool {
  is_sound(queue, outline)
    and waits_are_blocked(queue, outline, [])
    and is_complete(queue, outline, rules, skipped)
}

// Whether a move is one that the outline has now, with the right displacement.
spec fn is_right(outline: Outline, move: Move) -> Bool {
  if not outline.can_collapse(move.at) { return false }
  path = outline.path(move.at)
  is_offered(path.a, path.b, path.c, path.d, move.placement)
    and move.displacement.value() == cost(path.a, path.b, path.c, path.d, move.placement)
}

spec fn is_sound(queue: Queue, outline: Outline) -> Bool {
  (every move: Move {
    if queue.is_ready(move) { is_right(outline, move) }
  })
    and every obstacle: Position {
      every move: Move {
        if queue.is_waiting(obstacle, move) { is_right(outline, move) }
      }
    }
}

// Whether each move that's set aside is still blocked by its edge, unless that's about to be woken.
spec fn waits_are_blocked(queue: Queue, outline: Outline, stale: [Position]) -> Bool {
  every obstacle: Position {
    every move: Move {
      if queue.is_waiting(obstacle, move) and not stale.has(obstacle) {
        new_point(outline.path(move.at), move.placement) is some(e)
          and outline.blocks(obstacle, move.at, e)
      }
    }
  }
}

// Whether the queue has each move that's a candidate, except at a few positions.
spec fn is_complete(queue: Queue, outline: Outline, rules: Rules, skipped: [Position]) -> Bool {
  every at: Position {
    every placement: Placement {
      if outline.can_collapse(at) and rules.request().is_candidate(outline.path(at), placement) {
        queue.holds(at, placement) or skipped.has(at)
      }
    }
  }
}

spec fn has_every_move(queue: Queue, outline: Outline, at: Position) -> Bool {
  if not outline.can_collapse(at) { return true }
  path = outline.path(at)
  every placement: Placement {
    if is_offered(path.a, path.b, path.c, path.d, placement) { queue.holds(at, placement) }
  }
}

spec fn keeps_all_but(queue: Queue, earlier: Queue, move: Move) -> Bool {
  every at: Position {
    every placement: Placement {
      if earlier.holds(at, placement) {
        queue.holds(at, placement) or (at == move.at and placement == move.placement)
      }
    }
  }
}

// Whether the queue has only new moves at some positions, and is as it was at the others.
spec fn is_renewed(queue: Queue, earlier: Queue, outline: Outline, changed: [Position]) -> Bool {
  (every move: Move {
    if changed.has(move.at) {
      not queue.is_ready(move) or is_right(outline, move)
    } else {
      queue.is_ready(move) == earlier.is_ready(move)
    }
  })
    and every obstacle: Position {
      every move: Move {
        queue.is_waiting(obstacle, move)
          == (earlier.is_waiting(obstacle, move) and not changed.has(move.at))
      }
    }
}

spec fn can_make(outline: Outline, rules: Rules, move: Move, added: Point) -> Bool {
  is_right(outline, move)
    and rules.request().is_candidate(outline.path(move.at), move.placement)
    and new_point(outline.path(move.at), move.placement) == added
    and is_clear(outline.shape, outline.in_shape(move.at), added)
}

// Whether a step and the rings after it are just what the best allowed move does.
spec fn is_best_step(
  rules: Rules,
  earlier: [List<Point>],
  step: Step,
  later: [List<Point>],
) -> Bool {
  any choice: Choice {
    rules.request().is_best(earlier, choice) and reports(earlier, choice, step, later)
  }
}

// Whether a step takes away no pinned vertex, and its point is within the limit.
spec fn respects(rules: Rules, step: Step) -> Bool {
  not rules.pins.has(step.removed.1)
    and (step.added == step.removed.0 or not rules.pins.has(step.removed.0))
    and step.added.fits(rules.max_bits)
}

spec fn choice_of(outline: Outline, move: Move) -> Choice {
  Choice { at: outline.in_shape(move.at), placement: move.placement }
}

proof fn what_a_move_keeps(outline: Outline, move: Move, added: Point) {
  spec path = outline.path(move.at)

  require is_right(outline, move), new_point(path, move.placement) == added

  claim is_placed(path.a, path.b, path.c, path.d, move.placement, added)
  claim outline.rings[move.at.ring].keeps_area_with(move.at.vertex, added)
  claim if move.placement == :at_b { added == path.b }

  spec ring = outline.rings[move.at.ring]
  ring.links_follow_vertices(move.at.vertex)
}

proof fn step_is_reported(
  outline: Outline,
  later: [List<Point>],
  rules: Rules,
  move: Move,
  step: Step,
) {
  spec (path, choice) = (outline.path(move.at), choice_of(outline, move))

  require can_make(outline, rules, move, step.added)
  require has_vertex(outline.shape, choice.at), later == moved(outline.shape, choice.at, step.added)
  require step.ring == move.at.ring, step.removed == (path.b, path.c)
  require step.displacement.value().equals(move.displacement.value())

  claim reports(outline.shape, choice, step, later)

  outline.slots_have_vertices(move.at)
  what_a_move_keeps(outline, move, step.added)
  cost_is_ground(
    path.a,
    path.b,
    path.c,
    path.d,
    move.placement,
    step.added,
    step.displacement.value(),
  )
}

proof fn steps_leave_a_polygon(
  rules: Rules,
  earlier: [List<Point>],
  step: Step,
  later: [List<Point>],
) {
  require are_rings(earlier), is_polygon(earlier), is_best_step(rules, earlier, step, later)
  claim is_polygon(later) and rules.request().is_step(earlier, step, later)

  prove every choice: Choice {
    if rules.request().is_best(earlier, choice) and reports(earlier, choice, step, later) {
      is_polygon(later)
    }
  } by {
    clear_means_safe(earlier, choice.at, step.added)
    safe_moves_leave_a_polygon(earlier, choice.at, step.added)
  }
}

// An allowed move isn't blocked, so it can't have been set aside.
proof fn allowed_moves_are_ready(queue: Queue, outline: Outline, rules: Rules, choice: Choice) {
  require is_up_to_date(queue, outline, rules, []), rules.request().allows(outline.shape, choice)
  claim any move: Move { queue.is_ready(move) and choice_of(outline, move) == choice }

  spec at = outline.in_slots(choice.at)
  outline.vertices_have_slots(choice.at)
  outline.slots_have_vertices(at)
  prove queue.holds(at, choice.placement)
  prove every obstacle: Position {
    every move: Move {
      not (queue.is_waiting(obstacle, move)
        and move.at == at
        and move.placement == choice.placement)
    }
  } by {
    if new_point(outline.path(at), choice.placement) is some(e) {
      outline.blocked_moves_are_refused(obstacle, at, e)
    }
  }
}

proof fn empty_queue_allows_no_move(queue: Queue, outline: Outline, rules: Rules) {
  require is_up_to_date(queue, outline, rules, []), every move: Move { not queue.is_ready(move) }
  claim rules.request().allows_no_move(outline.shape)

  prove every choice: Choice { not rules.request().allows(outline.shape, choice) } by {
    allowed_moves_are_ready(queue, outline, rules, choice)
  }
}

proof fn first_move_is_best(
  queue: Queue,
  outline: Outline,
  rules: Rules,
  first: Move,
  added: Point,
) {
  spec choice = choice_of(outline, first)

  require is_up_to_date(queue, outline, rules, []), can_make(outline, rules, first, added)
  require every move: Move { not (queue.is_ready(move) and precedes(move, first)) }

  claim rules.request().is_best(outline.shape, choice)

  unfold rules.request().is_best(outline.shape, choice)
  outline.slots_have_vertices(first.at)
  prove every move: Move {
    not (queue.is_ready(move) and goes_before(outline.shape, choice_of(outline, move), choice))
  } by {
    orders_agree(outline, move, first)
  }

  prove every other: Choice {
    not (rules.request().allows(outline.shape, other) and goes_before(outline.shape, other, choice))
  } by {
    allowed_moves_are_ready(queue, outline, rules, other)
  }
}

proof fn orders_agree(outline: Outline, a: Move, b: Move) {
  require is_right(outline, a), is_right(outline, b)
  claim precedes(a, b) == goes_before(outline.shape, choice_of(outline, a), choice_of(outline, b))

  outline.slots_have_vertices(a.at)
  outline.slots_have_vertices(b.at)
  if a.at.ring == b.at.ring {
    outline.rings[a.at.ring].slots_are_in_order(a.at.vertex, b.at.vertex)
  }
}

proof fn renewing_keeps_the_rest(
  queue: Queue,
  earlier: Queue,
  outline: Outline,
  changed: [Position],
) {
  require is_renewed(queue, earlier, outline, changed)
  claim every at: Position {
    every placement: Placement {
      if earlier.holds(at, placement) and not changed.has(at) { queue.holds(at, placement) }
    }
  }
}

proof fn waking_loses_nothing(queue: Queue, earlier: Queue, edge: Position) {
  require every move: Move {
    queue.is_ready(move) == (earlier.is_ready(move) or earlier.is_waiting(edge, move))
  }

  require every obstacle: Position {
    every move: Move {
      queue.is_waiting(obstacle, move) == (earlier.is_waiting(obstacle, move) and obstacle != edge)
    }
  }

  claim every at: Position {
    every placement: Placement {
      if earlier.holds(at, placement) { queue.holds(at, placement) }
    }
  }
}

proof fn renewing_catches_up(
  stale: Queue,
  queue: Queue,
  earlier: Outline,
  outline: Outline,
  rules: Rules,
  at: Position,
  e: Point,
  windows: [Position],
  edges: [Position],
) {
  require earlier.has_collapsed_to(outline, at, e)
  require every other: Position { windows.has(other) == earlier.is_near_move(at, other) }
  require every other: Position { edges.has(other) == earlier.is_replaced(at, other) }
  require is_up_to_date(stale, earlier, rules, [at])
  require is_renewed(queue, stale, outline, windows),
    every each in windows { has_every_move(queue, outline, each) }

  claim is_sound(queue, outline) and is_complete(queue, outline, rules, [])
  claim waits_are_blocked(queue, outline, edges)

  earlier.what_collapsing_leaves(outline, at, e)
  renewing_keeps_the_rest(queue, stale, outline, windows)
}
