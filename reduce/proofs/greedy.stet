// What the queue has to hold for each step to be right, and why it still does after a move.

part of greedy

// Whether a move is one that the outline has now, with the right displacement.
spec fn is_right(outline: Outline, move: Move) -> Bool {
  path = outline.path(move.at)
  outline.can_collapse(move.at)
    and is_offered(path.a, path.b, path.c, path.d, move.placement)
    and move.displacement.value() == cost(path.a, path.b, path.c, path.d, move.placement)
}

spec fn is_sound(queue: Queue, outline: Outline) -> Bool {
  (every move: Move {
    if queue.is_ready(move) { is_right(outline, move) }
  })
    and every obstacle: Position {
      every move: Move {
        if queue.is_waiting(obstacle, move) { is_right(outline, move) }
      }
    }
}

// Whether the queue has only new moves at some positions, and is as it was at the others.
spec fn is_renewed(queue: Queue, earlier: Queue, outline: Outline, changed: [Position]) -> Bool {
  (every move: Move {
    if changed.has(move.at) {
      not queue.is_ready(move) or is_right(outline, move)
    } else {
      queue.is_ready(move) == earlier.is_ready(move)
    }
  })
    and every obstacle: Position {
      every move: Move {
        queue.is_waiting(obstacle, move)
          == (earlier.is_waiting(obstacle, move) and not changed.has(move.at))
      }
    }
}

spec fn can_make(outline: Outline, rules: Rules, move: Move, added: Point) -> Bool {
  is_right(outline, move)
    and rules.request().permits(outline.path(move.at), move.placement)
    and new_point(outline.path(move.at), move.placement) == added
    and is_safe(outline.shape, outline.in_shape(move.at), added)
}

spec fn choice_of(outline: Outline, move: Move) -> Choice {
  Choice { at: outline.in_shape(move.at), placement: move.placement }
}

proof fn what_a_move_keeps(outline: Outline, move: Move, added: Point) {
  spec path = outline.path(move.at)

  require is_right(outline, move), new_point(path, move.placement) == added

  claim is_placed(path.a, path.b, path.c, path.d, move.placement, added)
  claim outline.rings[move.at.ring].keeps_area_with(move.at.vertex, added)
  claim if move.placement == :at_b { added == path.b }

  unfold is_placed(path.a, path.b, path.c, path.d, move.placement, added)
  spec ring = outline.rings[move.at.ring]
  ring.links_follow_vertices(move.at.vertex)
  ring.links_follow_vertices(ring.slot(move.at.vertex).next)
}

proof fn step_is_reported(
  outline: Outline,
  later: [List<Point>],
  rules: Rules,
  move: Move,
  step: Step,
) {
  spec (path, choice) = (outline.path(move.at), choice_of(outline, move))

  require can_make(outline, rules, move, step.added), is_polygon(later)
  require has_vertex(outline.shape, choice.at), later == moved(outline.shape, choice.at, step.added)
  require step.ring == move.at.ring, step.removed == (path.b, path.c)
  require step.displacement.value().equals(move.displacement.value())

  claim rules.request().is_step(outline.shape, step, later)

  unfold rules.request().is_step(outline.shape, step, later)
  outline.slots_have_vertices(move.at)
  what_a_move_keeps(outline, move, step.added)
  cost_is_ground(
    path.a,
    path.b,
    path.c,
    path.d,
    move.placement,
    step.added,
    step.displacement.value(),
  )
  prove rules.request().allows(outline.shape, choice)
  prove reports(outline.shape, choice, step, later)
}

proof fn allowed_twice(rules: Rules, first: [Point], second: [Point], third: [Point]) {
  require rules.allow(first, second), rules.allow(second, third)
  claim rules.allow(first, third)
}
