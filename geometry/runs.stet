// Counts a ring's windings around many spots, without going through all its edges for each.
//
// A run of edges that's wholly to the right of a spot may cross its ray any number of times, but
// they add up to what its two ends show. So only a run whose box holds the spot is looked into.

import ./area { after }
import ./around { following }
import ./bounds { Bounds, box_at, box_of, boxes_show_crossing, is_above }
import ./point { Point, compare_y }
import ./segments { winding }
import ./shape { crossings, windings }

// The edges of a ring from `first` up to `end`. Unless it's a single edge, it has two halves.
pub type Run {
  first: Size,
  end: Size,
  bounds: Bounds,
  halves: List<Run>,
  ring: ProofOnly<List<Point>>,
}
  claim @first < @end <= @ring.size and covers(@bounds, @ring, @first, @end)
  claim if @halves is [front, back] {
    front.ring == @ring
      and back.ring == @ring
      and front.first == @first
      and front.end == back.first
      and back.end == @end
  } else {
    @end == @first + 1
  }

spec fn covers(bounds: Bounds, ring: [Point], first: Int, end: Int) -> Bool {
  0 <= first and end <= ring.size and every at in first..end {
    bounds.contains(box_of(ring[at], ring[after(at, ring.size)]))
  }
}

// How many times a ring goes around each of some spots.
pub fn windings_around(ring: [Point], spots: [Point]) -> List<Int> {
  proved require ring.size >= 1
  claim result.size == spots.size
  claim every at, spot in spots { result[at] == windings(ring, spot) }

  if spots.is_empty() { return [] }
  whole = Run(ring, 0, ring.size)
  spots.map(spot => whole.crossings(ring, spot, Bounds.at(spot)))
}

fn Run.new(ring: [Point], first: Size, end: Size) -> Run {
  proved require first < end <= ring.size
  claim result.first == first and result.end == end and result.ring == ring
  decreases end - first

  if end - first <= 1 {
    bounds = Bounds.at(ring[first]).union(Bounds.at(ring[following(first, ring.size)]))
    return Run { first, end, bounds, halves: [], ring: proof_only(ring) }
  }

  middle = first + (end - first) / 2
  (front, back) = (Run(ring, first, middle), Run(ring, middle, end))
  bounds = front.bounds.union(back.bounds)
  Run { first, end, bounds, halves: [front, back], ring: proof_only(ring) }
}

fn Run.crossings(self, ring: [Point], spot: Point, box: Bounds) -> Int {
  proved require @ring == ring and box == box_at(spot)
  claim result == crossings(ring, @end, spot) - crossings(ring, @first, spot)

  (from, to) = (ring[@first], ring[following(@end - 1, ring.size)])
  if not @bounds.overlaps(box) {
    proof ends_are_enough(ring, @first, @end, @bounds, spot)
    if not faces(box, @bounds) { return 0 }
    return Int(compare_y(to, spot) > 0) - Int(compare_y(from, spot) > 0)
  }

  [front, back] = @halves else return winding(from, to, spot)
  front.crossings(ring, spot, box) + back.crossings(ring, spot, box)
}

// Whether a spot's box is to the left of another, and level with some of it.
fn faces(box: Bounds, other: Bounds) -> Bool {
  box.left < other.left and other.bottom <= box.top <= other.top
}

pub proof fn no_windings_outside(ring: [Point], bounds: Bounds, spot: Point) {
  require ring.size >= 1, every point in ring { bounds.contains(box_at(point)) }
  claim if not box_at(spot).overlaps(bounds) { windings(ring, spot) == 0 }

  if not box_at(spot).overlaps(bounds) { ends_are_enough(ring, 0, ring.size, bounds, spot) }
}

proof fn ends_are_enough(ring: [Point], first: Int, end: Int, bounds: Bounds, spot: Point) {
  require first < end, covers(bounds, ring, first, end), not bounds.overlaps(box_at(spot))
  claim crossings(ring, end, spot) - crossings(ring, first, spot)
    == if faces(box_at(spot), bounds) {
      Int(is_above(ring[after(end - 1, ring.size)], spot)) - Int(is_above(ring[first], spot))
    } else {
      0
    }

  decreases end - first

  boxes_show_crossing(ring[end - 1], ring[after(end - 1, ring.size)], spot)
  if end > first + 1 { ends_are_enough(ring, first, end - 1, bounds, spot) }
}
