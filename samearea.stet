// Reduces the corners of a polygon, or of a whole map, without changing the area of any ring.

pub module

import ./geometry/area { doubled_area }
import ./geometry/fraction
import ./geometry/junctions { is_junction, junctions }
import ./geometry/point
import ./geometry/polygon as polygons
import ./geometry/polygon_map as maps
import ./geometry/ratio
import ./reduce/corners { are_same_lines, is_trimmed, trimmed, vertices_to_keep }
import ./reduce/greedy
import ./reduce/promises { Request, all_fit, are_vertices, is_over_limit, is_stray }
import ./reduce/rules { Rules }
import ./reduce/stop

pub type Fraction = fraction.Fraction
pub type Point = point.Point
pub type Polygon = polygons.Polygon
pub type Position = polygons.Position
pub type Flaw = polygons.Flaw
pub type PolygonMap = maps.PolygonMap
pub type MapRing = maps.MapRing
pub type Clash = maps.Clash
pub type Simplified = greedy.Simplified
pub type Step = greedy.Step
pub type Stop = stop.Stop
pub type SimplifiedMap = greedy.SimplifiedMap
pub type MapStep = greedy.MapStep

// Only claims use this.
pub type Ratio = ratio.Ratio

// Why `simplify` or `drop_straight_vertices` couldn't start.
pub type BadRequest = pin_is_not_a_vertex(Point) | vertex_over_limit(Position)

pub BadRequest is Shown {
  fn text(self) -> Text {
    match self {
      :pin_is_not_a_vertex(pin) => "the pin {pin} isn't a vertex of the polygon"
      :vertex_over_limit(at) => "{at} already has a fraction that's longer than max_bits"
    }
  }
}

// Whether a request really has this problem, with the pin or the vertex that it names.
pub spec fn BadRequest.is_true_of(
  self,
  rings: [List<Point>],
  max_bits: Size,
  pins: [Point],
) -> Bool {
  match self {
    :pin_is_not_a_vertex(pin) => is_stray(pin, pins, rings)
    :vertex_over_limit(at) => is_over_limit(rings, at, max_bits)
  }
}

// Removes vertices until all the rings together have `target`, or no move is allowed. Each of
// `pins` is a vertex that has to stay where it is. No coordinate gets a numerator or a denominator
// of more than `max_bits` bits.
pub fn simplify(polygon: Polygon, target: Size, max_bits: Size, pins: [Point] = []) -> Simplified
    fails BadRequest {
  // It fails only for a pin that misses, or a polygon that's over the limit already.
  claim succeeds == (are_vertices(pins, polygon.rings) and all_fit(polygon.rings, max_bits))
  claim if fails problem { problem.is_true_of(polygon.rings, max_bits, pins) }

  // Each ring has the area that it had, and runs the same way.
  claim if succeeds {
    result.polygon.rings.size == polygon.rings.size and every at, ring in result.polygon.rings {
      doubled_area(ring).equals(doubled_area(polygon.rings[at]))
    }
  }

  // So a caller who measures the result, by `ring_area` or `area`, gets the same numbers.
  claim if succeeds {
    if result.polygon.area() returns after and polygon.area() returns before {
      after.value().equals(before.value())
    }
  }

  claim if succeeds {
    every at in 0..polygon.rings.size {
      if result.polygon.ring_area(at) returns after and polygon.ring_area(at) returns before {
        after.value().equals(before.value())
      }
    }
  }

  // Each pin is still a vertex of its ring.
  claim if succeeds {
    every at, ring in result.polygon.rings {
      every pin in pins {
        if polygon.rings[at].has(pin) { ring.has(pin) }
      }
    }
  }

  // Each step removed one vertex, and there was none after the target was reached.
  claim if succeeds {
    result.polygon.exact_count() == polygon.exact_count() - result.steps.size
      and result.polygon.exact_count() >= min(target, polygon.exact_count())
      and (result.stop == :target_reached) == (result.polygon.exact_count() <= target)
  }

  // No point is over the limit, in the result or on the way to it.
  claim if succeeds {
    all_fit(result.polygon.rings, max_bits)
      and every step in result.steps { step.added.fits(max_bits) }
  }

  // The steps lead from the polygon to the result. Each is the best allowed move, reports what it
  // did and the ground that it displaced, and leaves a polygon.
  claim if succeeds {
    Request { pins, max_bits }.leads(
      polygon.rings, result.steps, result.polygon.rings, Request.is_step,
    )
  }

  // It stops short of the target only when no move is allowed, and then gives the true reason.
  claim if succeeds and result.stop != :target_reached {
    Request { pins, max_bits }.allows_no_move(result.polygon.rings)
      and result.stop == Request { pins, max_bits }.reason(result.polygon.rings)
  }

  // It doesn't blame the pins while a ring that has none could lose a vertex.
  claim if succeeds and result.stop == :all_pinned {
    every ring in result.polygon.rings {
      ring.size == 3 or any pin in pins { ring.has(pin) }
    }
  }

  if find_over_limit(polygon.rings, max_bits) is some(at) { fail :vertex_over_limit(at) }
  if stray_pin(polygon.rings, pins) is some(pin) { fail :pin_is_not_a_vertex(pin) }
  simplified = greedy.reduce_polygon(polygon, target, Rules(pins, max_bits))
  proof polygons.measurements_agree(simplified.polygon, polygon)
  proof Request { pins, max_bits }.all_pinned_needs_pins(simplified.polygon.rings)
  simplified
}

// Why `simplify_map` or `drop_straight_vertices_in_map` couldn't start. The number is a polygon's.
pub type BadMapRequest = pin_is_not_a_vertex(Point) | vertex_over_limit(Size, Position)

pub BadMapRequest is Shown {
  fn text(self) -> Text {
    match self {
      :pin_is_not_a_vertex(pin) => "the pin {pin} isn't a vertex of the map"
      :vertex_over_limit(polygon, at) =>
        "{at} of polygon {polygon} already has a fraction that's longer than max_bits"
    }
  }
}

pub spec fn BadMapRequest.is_true_of(self, map: PolygonMap, max_bits: Size, pins: [Point]) -> Bool {
  match self {
    :pin_is_not_a_vertex(pin) => is_stray(pin, pins, maps.rings_of(map.polygons))
    :vertex_over_limit(number, at) =>
      map.polygons.get(number) is some(polygon) and is_over_limit(polygon.rings, at, max_bits)
  }
}

// Does for a whole map what `simplify` does for a polygon, so that neighbors keep one border. A
// shared vertex counts once toward `target`. A junction, where three or more edges end, is pinned.
pub fn simplify_map(
  map: PolygonMap,
  target: Size,
  max_bits: Size,
  pins: [Point] = [],
) -> SimplifiedMap fails BadMapRequest {
  spec first = maps.rings_of(map.polygons)

  // It fails only for a pin that misses, or a map that's over the limit already.
  claim succeeds == (are_vertices(pins, first) and all_fit(first, max_bits))
  claim if fails problem { problem.is_true_of(map, max_bits, pins) }

  // Each ring of each polygon has the area that it had, and runs the same way.
  claim if succeeds {
    last = maps.rings_of(result.map.polygons)
    result.map.is_laid_out_like(map)
      and last.size == first.size
      and every at, ring in last { doubled_area(ring).equals(doubled_area(first[at])) }
  }

  // Each pin and each junction is still a vertex of every ring that had it.
  claim if succeeds {
    every at, ring in maps.rings_of(result.map.polygons) {
      every vertex in first[at] {
        if pins.has(vertex) or is_junction(first, vertex) { ring.has(vertex) }
      }
    }
  }

  // No point is over the limit, in the result or on the way to it.
  claim if succeeds {
    all_fit(maps.rings_of(result.map.polygons), max_bits)
      and every step in result.steps { step.added.fits(max_bits) }
  }

  // With the junctions pinned too, each step is the best allowed move, and is made in every ring
  // that has it. It stops short of the target only when no move is allowed, with the true reason.
  claim if succeeds {
    last = maps.rings_of(result.map.polygons)
    any rules: Rules {
      rules.max_bits == max_bits
        and (every vertex: Point {
          rules.request().pins.has(vertex) == (pins.has(vertex) or is_junction(first, vertex))
        })
        and rules.request().leads(first, result.steps, last, Request.is_map_step)
        and (result.stop == :target_reached
          or (rules.request().allows_no_move(last) and result.stop == rules.request().reason(last)))
    }
  }

  for number, polygon in map.polygons {
    invariant every each in map.polygons[..number] { all_fit(each.rings, max_bits) }

    if find_over_limit(polygon.rings, max_bits) is some(at) { fail :vertex_over_limit(number, at) }
  }

  rings = map.rings()
  if stray_pin(rings, pins) is some(pin) { fail :pin_is_not_a_vertex(pin) }
  rules = Rules(pins + junctions(rings).keys(), max_bits)
  greedy.reduce_map(map, target, rules)
}

// Drops each vertex that lies exactly between its two neighbors, unless it's one of `pins`. The
// shape doesn't change.
pub fn drop_straight_vertices(polygon: Polygon, pins: [Point] = []) -> Polygon fails BadRequest {
  // It fails only for a pin that misses.
  claim succeeds == are_vertices(pins, polygon.rings)
  claim if fails problem {
    problem is :pin_is_not_a_vertex(pin) and is_stray(pin, pins, polygon.rings)
  }

  // Just the corners and the pins are left, in their order.
  claim if succeeds { is_trimmed(result.rings, polygon.rings, polygon.rings, pins) }

  // No boundary shifts at all.
  claim if succeeds { are_same_lines(result.rings, polygon.rings) }

  if stray_pin(polygon.rings, pins) is some(pin) { fail :pin_is_not_a_vertex(pin) }
  proof corners.polygons_turn_at_corners(polygon)
  trimmed(polygon, vertices_to_keep(polygon.rings, pins))
}

// A second call finds all its pins, so it doesn't fail, and it changes nothing.
pub proof fn dropping_again_changes_nothing(polygon: Polygon, pins: [Point]) {
  claim if drop_straight_vertices(polygon, pins) returns once {
    are_vertices(pins, once.rings)
      and if drop_straight_vertices(once, pins) returns twice { twice == once }
  }

  if drop_straight_vertices(polygon, pins) returns once {
    // The corners are the same, so the same vertices are kept.
    corners.same_lines_have_same_corners(once.rings, polygon.rings)

    // So trimming again keeps everything.
    corners.trimming_settles(once.rings, polygon.rings, once.rings, polygon.rings, pins)
  }
}

// Does the same for every polygon of a map. A junction is a corner of some ring, so it stays in all
// that have it, even one that runs straight through it. Otherwise they'd no longer share a border.
pub fn drop_straight_vertices_in_map(map: PolygonMap, pins: [Point] = []) -> PolygonMap
    fails BadMapRequest {
  spec first = maps.rings_of(map.polygons)

  // It fails only for a pin that misses.
  claim succeeds == are_vertices(pins, first)
  claim if fails problem {
    problem is :pin_is_not_a_vertex(pin) and is_stray(pin, pins, first)
  }

  // Just the pins and the corners of any ring are left, in their order.
  claim if succeeds {
    result.polygons.size == map.polygons.size and every at, polygon in result.polygons {
      is_trimmed(polygon.rings, map.polygons[at].rings, first, pins)
    }
  }

  // No boundary shifts at all.
  claim if succeeds {
    every at, polygon in result.polygons { are_same_lines(polygon.rings, map.polygons[at].rings) }
  }

  rings = map.rings()
  if stray_pin(rings, pins) is some(pin) { fail :pin_is_not_a_vertex(pin) }
  prove every polygon in map.polygons {
    every ring in polygon.rings { corners.turns_at_corners(ring) }
  } by {
    corners.polygons_turn_at_corners(polygon)
  }

  kept = vertices_to_keep(rings, pins)
  PolygonMap(map.polygons.map(polygon => trimmed(polygon, kept))) catch clash {
    panic("dropping straight vertices broke the map: {clash}")
  }
}

pub proof fn dropping_again_changes_no_map(map: PolygonMap, pins: [Point]) {
  claim if drop_straight_vertices_in_map(map, pins) returns once {
    are_vertices(pins, maps.rings_of(once.polygons))
      and if drop_straight_vertices_in_map(once, pins) returns twice { twice == once }
  }

  if drop_straight_vertices_in_map(map, pins) returns once {
    corners.trimming_settles_a_map(once.polygons, map.polygons, pins)
  }
}

fn find_over_limit(rings: [List<Point>], max_bits: Size) -> Position? {
  claim (result is none) == all_fit(rings, max_bits)
  claim if result is some(at) { is_over_limit(rings, at, max_bits) }

  for ring, points in rings {
    if points.find_where(each => not each.fits(max_bits)) is some(vertex) {
      return Position { ring, vertex }
    }
  }

  none
}

// A pin that misses is a mistake, and the vertex that it was meant for would be free to move.
fn stray_pin(rings: [List<Point>], pins: [Point]) -> Point? {
  claim (result is none) == are_vertices(pins, rings)
  claim if result is some(pin) { is_stray(pin, pins, rings) }

  var vertices = Set<Point>()
  for ring in rings { vertices.extend(ring) }
  for pin in pins {
    if not vertices.has(pin) { return pin }
  }

  none
}
