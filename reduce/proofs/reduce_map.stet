// Shows that a move, and the same one in the rings that follow it, add up to one step of a map.

part of greedy

proof fn spreading_twice(
  first: [List<Point>],
  second: [List<Point>],
  third: [List<Point>],
  step: Step,
) {
  require has_spread(first, step.removed, step.added, second)
  require has_spread(second, step.removed, step.added, third)
  claim has_spread(first, step.removed, step.added, third)
}

proof fn map_step_is_reported(
  rules: Rules,
  earlier: [List<Point>],
  step: Step,
  alone: [List<Point>],
  made: MapStep,
  later: [List<Point>],
) {
  require is_best_step(rules, earlier, step, alone)
  require made.removed == step.removed,
    made.added == step.added,
    made.displacement == step.displacement
  require has_spread(earlier, step.removed, step.added, later)
  require every ring in later { not ring.has(step.removed.1) }
  claim rules.request().is_map_step(earlier, made, later)
}
