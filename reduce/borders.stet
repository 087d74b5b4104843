// Reduces a map. Its moves are chosen as if all its rings were one polygon's, and each is then made
// in any other ring that shares that border.

part of greedy

// Two neighboring vertices were replaced by one, in each ring that had them.
pub data MapStep {
  // One ring, or two for a shared border, with the earlier polygon's first.
  rings: List<MapRing>,
  // The rest are as in a Step of that first ring.
  removed: (Point, Point),
  added: Point,
  displacement: Fraction,
}

pub data SimplifiedMap { map: PolygonMap, steps: List<MapStep>, stop: Stop }

// The rules have to pin the map's junctions.
pub fn reduce_map(map: PolygonMap, target: Size, rules: Rules) -> SimplifiedMap {
  names = map.ring_names()
  var outline = Outline(map.rings()), steps = List<MapStep>()
  var queue = first_moves(outline)

  excess = map.vertex_count() - target
  while steps.size < excess {
    // Both rings offer a move on a shared border, and the earlier ring wins the tie.
    (move, added) = next_move(edit queue, outline, rules) else break
    step = make_move(edit outline, edit queue, rules, move, added)
    var rings: List<MapRing> = [names[step.ring]]
    while outline.find(step.removed.1) is some(left_over) {
      follow(edit outline, edit queue, proof_only(rules), step, left_over)
      rings.push(names[left_over.ring])
    }

    steps.push(MapStep {
      rings,
      removed: step.removed,
      added: step.added,
      displacement: step.displacement,
    })
  }

  stop = if steps.size >= excess { :target_reached } else { why_stuck(outline, rules) }
  SimplifiedMap { map: redrawn(map, outline.rings.map(ring => ring.points())), steps, stop }
}

// Makes a step in another ring, which has its second removed vertex at `at`, and may run either
// way.
fn follow(
  edit outline: Outline,
  edit queue: Queue,
  rules: ProofOnly<Rules>,
  step: Step,
  at: Position,
) {
  previous = Position { ..at, vertex: outline.rings[at.ring].previous(at.vertex) }
  neighbor = outline.rings[at.ring].point(previous.vertex)
  if step.added == step.removed.0 {
    // The vertex is just dropped, from a straight side.
    collapse(edit outline, edit queue, rules, previous, neighbor)
  } else {
    first = if neighbor == step.removed.0 { previous } else { at }
    collapse(edit outline, edit queue, rules, first, step.added)
  }
}

// Gives a map's polygons new rings, and checks the result as if it were an input.
fn redrawn(map: PolygonMap, rings: [List<Point>]) -> PolygonMap {
  var polygons = List<Polygon>(), first: Size = 0
  for polygon in map.polygons {
    end = first + polygon.rings.size
    reduced = from_rings(rings[first..end]) catch flaw {
      panic("simplifying broke a polygon: {flaw}")
    }

    polygons.push(reduced)
    first = end
  }

  PolygonMap(polygons) catch clash { panic("simplifying broke the map: {clash}") }
}
