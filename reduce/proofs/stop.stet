// Shows that the furthest hurdle gives the reason that's promised.

part of stop

// The hurdle that a move comes to, and doesn't pass unless it's the last.
spec fn hurdle_of(request: Request, rings: [List<Point>], choice: Choice) -> Hurdle {
  opaque

  if not request.is_free(rings, choice) { return :pins }
  if not is_clear_choice(rings, choice) { return :crossing }
  if is_near(rings, choice) { :limit } else { :reach }
}

// This is `hurdle_of`, by slots.
spec fn hurdle_at(outline: Outline, rules: Rules, at: Position, placement: Placement) -> Hurdle {
  if not outline.can_collapse(at) { return :pins }
  path = outline.path(at)
  if not rules.request().leaves_free(path, placement) { return :pins }
  e = new_point(path, placement) else return :crossing
  if not is_clear(outline.shape, outline.in_shape(at), e) { return :crossing }
  if stays_near(path, placement) { :limit } else { :reach }
}

// Whether some move gets at least this far. The first hurdle needs no move.
spec fn some_move_comes_to(outline: Outline, rules: Rules, hurdle: Hurdle) -> Bool {
  hurdle == :pins or any at: Position {
    any placement: Placement { Int(hurdle_at(outline, rules, at, placement)) >= Int(hurdle) }
  }
}

spec fn no_move_passes(outline: Outline, rules: Rules, at: Position, hurdle: Hurdle) -> Bool {
  every placement: Placement { Int(hurdle_at(outline, rules, at, placement)) <= Int(hurdle) }
}

// Going through the slots comes to every move of the plain rings, and no others.
proof fn furthest_hurdle_gives_the_reason(outline: Outline, rules: Rules, furthest: Hurdle) {
  spec (request, shape) = (rules.request(), outline.shape)

  require any ring in outline.rings { ring.size != 3 }
  require some_move_comes_to(outline, rules, furthest)
  require every at in outline.edges { no_move_passes(outline, rules, at, furthest) }

  claim furthest.reason == request.reason(shape)

  prove every choice: Choice { Int(hurdle_of(request, shape, choice)) <= Int(furthest) } by {
    if request.is_free(shape, choice) {
      spec at = outline.in_slots(choice.at)
      outline.vertices_have_slots(choice.at)
      outline.item_of(at)
      slots_give_the_same_hurdle(outline, rules, at, choice.placement)
    }
  }

  prove every at: Position {
    every placement: Placement {
      hurdle_at(outline, rules, at, placement) == :pins or any choice: Choice {
        hurdle_of(request, shape, choice) == hurdle_at(outline, rules, at, placement)
      }
    }
  } by {
    if outline.has(at) { slots_give_the_same_hurdle(outline, rules, at, placement) }
  }

  reasons_follow_hurdles(request, shape, furthest)
}

proof fn slots_give_the_same_hurdle(
  outline: Outline,
  rules: Rules,
  at: Position,
  placement: Placement,
) {
  require outline.has(at)
  claim hurdle_of(rules.request(), outline.shape, Choice { at: outline.in_shape(at), placement })
    == hurdle_at(outline, rules, at, placement)

  outline.slots_have_vertices(at)
}

proof fn reasons_follow_hurdles(request: Request, rings: [List<Point>], furthest: Hurdle) {
  require any ring in rings { ring.size != 3 }
  require every choice: Choice { Int(hurdle_of(request, rings, choice)) <= Int(furthest) }
  require furthest == :pins or any choice: Choice { hurdle_of(request, rings, choice) == furthest }
  claim furthest.reason == request.reason(rings)

  prove every choice: Choice {
    hurdle = hurdle_of(request, rings, choice)
    is_open = request.is_free(rings, choice) and is_clear_choice(rings, choice)
    (hurdle == :pins) == not request.is_free(rings, choice)
      and (Int(hurdle) > Int(Hurdle.crossing)) == is_open
      and (hurdle == :limit) == (is_open and is_near(rings, choice))
  }
}
