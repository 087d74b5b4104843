// Shows that dropping many vertices at once is the same as dropping them one at a time.

part of corners

spec fn only(kept: Set<Point>, rings: [List<Point>]) -> [List<Point>] {
  rings.map(ring => ring.filter(vertex => kept.has(vertex)))
}

spec fn has_every_corner(kept: Set<Point>, rings: [List<Point>]) -> Bool {
  every vertex: Point { kept.has(vertex) or not is_corner(rings, vertex) }
}

// Whether a test of turns finds a ring's corners, as it does in a polygon.
pub spec fn turns_at_corners(ring: [Point]) -> Bool {
  every at in 0..ring.size {
    path = path_at(ring, at)
    is_straight(ring, at) == (triangle(place(path.a), place(path.b), place(path.c)) == 0)
  }
}

pub proof fn polygons_turn_at_corners(polygon: Polygon) {
  claim every ring in 0..polygon.rings.size { turns_at_corners(polygon.rings[ring]) } by {
    spec points = polygon.rings[ring]
    prove every vertex in 0..points.size {
      path = path_at(points, vertex)
      is_straight(points, vertex) == (triangle(place(path.a), place(path.b), place(path.c)) == 0)
    } by {
      straight_means_no_turn(polygon.rings, Position { ring, vertex })
    }
  }
}

proof fn trimming_keeps_the_lines(rings: [List<Point>], kept: Set<Point>) {
  require are_rings(rings), is_polygon(rings), has_every_corner(kept, rings)
  claim is_polygon(only(kept, rings)) and are_same_lines(only(kept, rings), rings)
  decreases rings.sum(ring => ring.size)

  if rings.find_where(ring => ring.any(vertex => not kept.has(vertex))) is some(number)
      and rings[number].find_where(vertex => not kept.has(vertex)) is some(at) {
    spec ring = rings[number]
    spec later = rings.with_item_at(number, ring.without(at))
    prove not has_corner(ring, ring[at])  // So it's on a straight side.
    dropping_keeps_the_line(rings, Position { ring: number, vertex: at })
    trimming_keeps_the_lines(later, kept)
    dropping_changes_no_filter(ring, at, kept)
    prove only(kept, later) == only(kept, rings)
    equality_chains(
      doubled_area(only(kept, rings)[number]),
      doubled_area(later[number]),
      doubled_area(ring),
    )
  }
}

proof fn dropping_changes_no_filter(ring: [Point], at: Int, kept: Set<Point>) {
  require 0 <= at < ring.size, not kept.has(ring[at])
  claim ring.without(at).filter(vertex => kept.has(vertex))
    == ring.filter(vertex => kept.has(vertex))
}

pub proof fn same_lines_have_same_corners(later: [List<Point>], earlier: [List<Point>]) {
  require are_same_lines(later, earlier)
  claim every vertex: Point { is_corner(later, vertex) == is_corner(earlier, vertex) }
}

// The corners are the same as they were, so trimming again would keep everything.
pub proof fn trimming_settles(
  later: [List<Point>],
  earlier: [List<Point>],
  all_later: [List<Point>],
  all_earlier: [List<Point>],
  pins: [Point],
) {
  require is_trimmed(later, earlier, all_earlier, pins)
  require every vertex: Point {
    is_corner(all_later, vertex) == is_corner(all_earlier, vertex)
  }

  claim is_trimmed(later, later, all_later, pins)
  claim every pin in pins {
    if any ring in earlier { ring.has(pin) } {
      any ring in later { ring.has(pin) }
    }
  }
}

pub proof fn trimming_settles_a_map(later: [Polygon], earlier: [Polygon], pins: [Point]) {
  require later.size == earlier.size
  require every at, polygon in later {
    is_trimmed(polygon.rings, earlier[at].rings, rings_of(earlier), pins)
      and are_same_lines(polygon.rings, earlier[at].rings)
  }

  claim every polygon in later {
    is_trimmed(polygon.rings, polygon.rings, rings_of(later), pins)
  }

  claim every pin in pins {
    if any ring in rings_of(earlier) { ring.has(pin) } {
      any ring in rings_of(later) { ring.has(pin) }
    }
  }

  prove every vertex: Point {
    is_corner(rings_of(later), vertex) == is_corner(rings_of(earlier), vertex)
  } by {
    prove every at in 0..later.size {
      is_corner(later[at].rings, vertex) == is_corner(earlier[at].rings, vertex)
    }
  }

  prove every at in 0..later.size {
    is_trimmed(later[at].rings, later[at].rings, rings_of(later), pins) and every pin in pins {
      if any ring in earlier[at].rings { ring.has(pin) } {
        any ring in later[at].rings { ring.has(pin) }
      }
    }
  } by {
    trimming_settles(later[at].rings, earlier[at].rings, rings_of(later), rings_of(earlier), pins)
  }
}
