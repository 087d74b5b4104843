// Small numbers, so that spots are often level with a vertex, or on an edge.
type Coordinate = Int where -5 <= it <= 5

test "runs give the windings that every edge would" (
  corners: List<(Coordinate, Coordinate)>,
  places: List<(Coordinate, Coordinate)>,
) {
  if corners.is_empty() { return }
  (ring, spots) = (corners.map(((x, y)) => Point(x, y)), places.map(((x, y)) => Point(x, y)))
  for at, total in windings_around(ring, spots) {
    var expected = 0
    for edge, from in ring {
      expected += winding(from, ring[(edge + 1) % ring.size], spots[at])
    }

    expect total == expected
  }
}
