// Reduces a map. Its moves are chosen as if all its rings were one polygon's, and each is then made
// in any other ring that shares that border.

part of greedy

// Two neighboring vertices were replaced by one, in each ring that had them.
pub data MapStep {
  // One ring, or two for a shared border, with the earlier polygon's first.
  rings: List<MapRing>,
  // The rest are as in a Step of that first ring.
  removed: (Point, Point),
  added: Point,
  displacement: Fraction,
}

pub data SimplifiedMap { map: PolygonMap, steps: List<MapStep>, stop: Stop }

// The rules have to pin the map's junctions.
pub fn reduce_map(map: PolygonMap, target: Size, rules: Rules) -> SimplifiedMap {
  spec first = rings_of(map.polygons)
  spec last = rings_of(result.map.polygons)

  claim result.map.is_laid_out_like(map) and last.size == first.size
  claim every at, ring in last { rules.are_kept(first[at], ring) }
  claim every step in result.steps { step.added.fits(rules.max_bits) }
  claim rules.request().leads(first, result.steps, last, Request.is_map_step)
  claim result.stop == :target_reached or rules.request().allows_no_move(last)
  claim result.stop == :target_reached or result.stop == rules.request().reason(last)

  names = map.ring_names()
  var reducer = Reducer(map.rings(), rules, excess: map.vertex_count() - target)
  var steps = List<MapStep>()
  spec var shapes = [first][..]

  loop {
    invariant rules.request()
      .is_history(shapes, first, steps, reducer.outline.shape, Request.is_map_step)

    // Both rings offer a move on a shared border, and the earlier ring wins the tie.
    spec earlier = reducer.outline.shape
    step = reducer.step() else break
    spec (reported, alone) = (step, reducer.outline.shape)
    var rings: List<MapRing> = [names[step.ring]]
    while reducer.outline.find(step.removed.1) is some(left_over) {
      invariant has_spread(earlier, step.removed, step.added, reducer.outline.shape)

      spec behind = reducer.outline.shape
      reducer.follow(step, left_over)
      proof spreading_twice(earlier, behind, reducer.outline.shape, step)
      rings.push(names[left_over.ring])
    }

    made = MapStep {
      rings,
      removed: step.removed,
      added: step.added,
      displacement: step.displacement,
    }

    proof map_step_is_reported(rules, earlier, reported, alone, made, reducer.outline.shape)
    spec shapes = shapes + [reducer.outline.shape]
    steps.push(made)
  }

  SimplifiedMap { map: redrawn(map, reducer.rings()), steps, stop: reducer.stop() }
}

// Makes a step in another ring, which has its second removed vertex at `at`, and may run either
// way.
fn Reducer.follow(edit self, step: Step, at: Position) {
  proved require @outline.has(at) and @outline.path(at).b == step.removed.1
  proved require respects(@rules, step)
  claim has_spread(old @outline.shape, step.removed, step.added, @outline.shape)

  ring = @outline.rings[at.ring]
  previous = ring.previous(at.vertex)
  is_drop = step.added == step.removed.0
  first = if is_drop or ring.point(previous) == step.removed.0 { previous } else { at.vertex }
  window = ring.window(first)
  e = if is_drop { window.b } else { step.added }

  has_both = first == previous or window.c == step.removed.0
  if not (has_both and ring.can_collapse(first) and window.keeps_area_with(e)) {
    panic("rings that share a vertex share both its edges, unless it's a junction")
  }

  proof ring.links_follow_vertices(at.vertex)
  proof ring.links_follow_vertices(first)
  spec earlier = @outline.shape[at.ring]
  collapse(edit @outline, edit @queue, proof_only(@rules), Position { ..at, vertex: first }, e)
  prove has_taken(earlier, step.removed, step.added, @outline.shape[at.ring])
  proof kept_twice(@rules, @start[at.ring], earlier, @outline.rings[at.ring].vertices)
}

// Gives a map's polygons new rings, and checks the result as if it were an input. A lone polygon's
// result needs no check, since it's proved to be valid, but a map's isn't.
fn redrawn(map: PolygonMap, rings: [List<Point>]) -> PolygonMap {
  proved require rings.size == rings_of(map.polygons).size
  claim result.is_laid_out_like(map) and rings_of(result.polygons) == rings

  var polygons = List<Polygon>(), first: Size = 0
  for done, polygon in map.polygons {
    invariant polygons.size == done
      and every at, each in polygons { each.rings.size == map.polygons[at].rings.size }
    invariant first == rings_of(map.polygons[..done]).size
    invariant first <= rings.size and rings_of(polygons) == rings[..first]

    end = first + polygon.rings.size
    reduced = from_rings(rings[first..end]) catch flaw {
      panic("simplifying broke a polygon: {flaw}")
    }

    polygons.push(reduced)
    first = end
  }

  PolygonMap(polygons) catch clash { panic("simplifying broke the map: {clash}") }
}
