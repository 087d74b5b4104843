# samearea
This Stet package reduces the number of a polygon's corners without changing its area, so that totals computed from the area stay right. Each step replaces two neighboring vertices with one new point, placed so that the ring encloses exactly what it did. Coordinates are exact fractions, so nothing is rounded. The package can also reduce a whole map, so that neighbors keep one border, or just drop the vertices on straight sides.

## An example
Add the package to your project with `stet add PATH_TO_THIS_FOLDER local/samearea`. This program then reduces a field with a pond from 13 vertices to 9:

```stet
import local/samearea { Point, Polygon, simplify }

fn ring(corners: [(Int, Int)]) -> List<Point> { corners.map(((x, y)) => Point(x, y)) }

fn main() {
  fence = ring([(0, 0), (6, -1), (12, 0), (13, 5), (12, 9), (7, 10), (3, 9), (-1, 6)])
  pond = ring([(4, 3), (7, 3), (8, 5), (6, 6), (4, 5)])
  field = Polygon(fence, [pond])

  result = simplify(field, target: 9, max_bits: 64, pins: [Point(0, 0)])

  for step in result.steps {
    (first, second) = step.removed
    Console.print("{first} and {second} became {step.added}, displacing {step.displacement}")
  }

  Console.print("stopped: {result.stop}")
  Console.print("fence: {result.polygon.outer()}")
  Console.print("area: {field.area()} before, {result.polygon.area()} after")
}
```
It prints:
```
(6, 6) and (4, 5) became (5, 13/2), displacing 4/3
(7, 10) and (3, 9) became (39/7, 72/7), displacing 72/37
(7, 3) and (8, 5) became (19/2, 17/4), displacing 30/13
(13, 5) and (12, 9) became (13, 44/5), displacing 171/64
stopped: target_reached
fence: [(0, 0), (6, -1), (12, 0), (13, 44/5), (39/7, 72/7), (-1, 6)]
area: 114 before, 114 after
```

## Using it
### One polygon
`Point(3, 4)` makes a point from whole numbers, and `Point.of(x, y)` makes one from fractions, such as `Fraction(22, 7)` or the result of `Fraction.parse("-1.25")`. `Polygon(outer, holes)` checks its rings, and fails with a `Flaw` that says where they go wrong. A ring may run either way, and doesn't repeat its first vertex. You can read a point with `x()` and `y()`, and a polygon with `outer()`, `holes()`, `vertex_count()`, `area()` and `ring_area(n)`, where ring 0 is the outer one.

`simplify(polygon, target, max_bits, pins)` removes vertices until all the rings together have `target`. The *pins* are vertices that have to stay. `max_bits` is the *limit* on the length of a coordinate's numerator and denominator. The call fails with a `BadRequest` if a pin isn't a vertex, or a vertex is over the limit already.

For the edges a-b-c-d, a *move* replaces b and c with the point on the line ab, or on the line cd, that keeps the area. If the edges make a Z with equal halves, it uses the middle of ad, and if c is on a straight side, it just drops c. Its *displacement* is the area that the ring gains plus the equal area that it loses. It's *too far* if its new point is farther from b, and also from c, than twice the longest of the three edges, which rules out long, thin needles. A move is *allowed* if it spares the pins, is within the limit, isn't too far, makes no edges touch, and carries no vertex of another ring into its own ring or out of it.

The result has the reduced `polygon`, the `steps` and a `stop`. **The target may not be reached,** so look at `stop`, which is the first of these that's true:

| `stop` | Why it ended |
|-|-|
| `:target_reached` | The polygon has no more vertices than the target. |
| `:only_triangles` | Every ring is down to three vertices. |
| `:all_pinned` | Every move would take away a pinned vertex. |
| `:would_cross` | Every move that the pins allow would make edges cross or touch, carry a hole outside, or put one hole in another. |
| `:too_far` | Some move spares the pins and crosses nothing, but every such move is too far. |
| `:fraction_limit` | A higher `max_bits` would allow another step. |

Only those moves are tried, so some other point with the same area may still have room.

### A map
Districts that are simplified one at a time come apart, so put them in a map, as demo/districts.stet does. `PolygonMap(polygons)` checks that they meet only at vertices and along edges that both have, and that no ground is in two. One may lie in another's hole, or fill it. It fails with a `Clash`, which has the numbers of two polygons that break this, counting from 0.

`simplify_map(map, target, max_bits, pins)` returns the reduced `map`, the `steps` and a `stop`, or fails with a `BadMapRequest`. It follows the rules above, and these:
- A shared vertex counts once toward the target, as it does in the map's `vertex_count()`.
- A move on a shared border is one step, made in both rings. The step's `rings` name them, earliest first, and its `removed`, `added` and `displacement` are as that first ring sees them.
- A pin holds in every polygon that has it. A *junction*, where three or more different edges end, counts as pinned, also in `stop`.
- A move is also refused, as `:would_cross`, if it would make any edges of the map cross or newly touch, or swallow another polygon.

### Straight sides
If a boundary mustn't shift at all, `drop_straight_vertices(polygon, pins)` and `drop_straight_vertices_in_map(map, pins)` drop just the vertices that lie exactly between their two neighbors, as demo/straight.stet shows. There's no target or limit. If a ring's first vertex goes, the ring begins at the first that's left. In a map, a junction stays even in a ring that runs straight through it, so that neighbors still share their borders vertex for vertex.

## What's proved, and what's only tested
The claims are in samearea.stet, and most of their words are defined in reduce/promises.stet.

**These are proved of `simplify`:**
- Each ring keeps its exact area and its direction, so `ring_area` and `area` give the same numbers before and after.
- Each pin is still a vertex of its ring, and no vertex of the result, or point that a step added, is over the limit.
- After every step, no edges cross or touch, and every hole is inside the outer ring and outside the other holes.
- Each step makes the allowed move that displaces least, with ties settled as NOTES.md says, and reports it truly. Making the steps in order gives the result.
- Each step removes exactly one vertex, and none is taken once the target is reached. It stops short only when no move is allowed, and `stop` is true.

**These are proved of `simplify_map`:**
- Polygons and rings keep their order, and each ring keeps its area, its direction, its pins and its junctions. No point is over the limit.
- Each step reports the allowed move that displaces least in the whole map, with ties settled in order.
- Every ring that had a step's second removed vertex loses it, and gains the new point if there is one. No ring gains or loses a vertex that the step doesn't name, and the other rings don't change.
- Any reason but `:target_reached` is true, and then no allowed move is left.

**These are proved of dropping straight vertices:**
- Every ring passes through exactly the points that it did, with the same corners, area and direction, and each polygon is still valid.
- A vertex stays just when it's pinned or is a corner of some ring. None is added or moved, and polygons, rings and vertices keep their order.
- Doing it again with the same pins isn't refused, and changes nothing.

It's also proved that each of those calls fails just when a pin misses or a vertex is over its limit, and names one that does. `Polygon` is proved to accept exactly the valid rings, and to report only real flaws. A `Fraction`'s `add`, `sub`, `mul`, `div` and `compare` are proved exact.

**The proofs stop here:**
- They're about calls that return. It isn't proved that a call ends, or that it never panics.
- **It isn't proved that a map's polygons still fit together** after either call, or that each is still valid after `simplify_map`. In a map's proofs, new edges may meet others at a and d, and a drop from a straight side never counts as touching anything.
- They define area by the shoelace formula, and "inside" by how often a ring winds around a point. They rely on the claims of Stet's own libraries, such as the arithmetic in `big`.

**These are checked on every call,** where a bug would panic:
- A map that's returned passes the check of `PolygonMap`. After `simplify_map`, each of its polygons also passes the check of `Polygon`.
- A step on a shared border fits the neighbor's ring, and keeps its area. A map's areas and pins are proved only with the help of this check.
- Inside the package, a common divisor really divides, a rounded number has the expected length, and grouping the edges by place loses and repeats none.

**These are only tested:**
- The proofs' definitions mean what they should. Slow models, which share no geometry with the package, have to give exactly the same answers, on crowded polygons of up to about 130 vertices and maps of up to about 70.
- `PolygonMap` accepts exactly the maps that it should, a `Clash` is real, and `vertex_count` is right.
- After every step on a map, each polygon is valid, neighbors share their whole border, no gap opens, no two polygons overlap, and those that were apart stay apart.
- Each step on a map removes one vertex, names the right `rings`, puts its new point in place of both removed vertices, and leaves the others in order. **A map stops at its target, and says `:target_reached` just then.** A map of one polygon gives the same answer as `simplify`.
- Dropping straight vertices from a map keeps its junctions and its shared borders, and no other unpinned vertex on a straight side.
- No other point that keeps the area displaces less than the better of the two that are tried.
- Fractions and points are in lowest terms, which finding pins and shared vertices, and measuring against the limit, rely on. Parsing, printing and `to_float` are right.
- Simplifying returns in a time that grows about in step with the input, on coasts, toothed sides, rows of holes, long upright edges and maps of many districts. Dropping straight vertices is no slower than simplifying to the same count.
- None of 2,000 drawn houses, up to 35 m across, gets a vertex 150 m away when it's halved with 64 bits.

## What to watch for
**The boundary can drift.** "Too far" limits each step, and not how far the line strays over many, because a step can lengthen the edges that the next is measured by.

**A low limit stops early, and a huge one can take minutes** even on a small polygon, because fractions grow as points are replaced again and again. A ragged coast of 10,000 vertices, in whole numbers of 27 bits, stops at 4,695 vertices with 64 bits, and at 591 with 1,024 bits. A generous limit also gives a closer shape, since a move that's over it is passed over for one that displaces more. So if the reason is `:fraction_limit`, raise the limit a little at a time.

**The limit is on coordinates only.** A displacement or an area may be longer. To total many displacements, use `to_float()`, since their exact sum has a huge denominator.

**Four kinds of input are slow.** Most take seconds: with 1,024 bits, reducing a coast from 100,000 vertices to 10,000 takes about 4 s and 250 MB. For these four, the answers are still exact, but the time grows with the square of the number of vertices:
- Many long, slanted edges lie close together, as in a slanted comb, or a pie of thin districts.
- Many holes are each wrapped in many edges, as in a spiral with a hole in every turn, or nested L-shaped holes.
- An `F64` couldn't tell the vertices apart, because they differ only after the 16th digit or are beyond its range. Shift or scale such a shape first.
- `area` or `ring_area` is given vertices that each have denominators of their own.

## Working on the package
Run these from this folder:

```sh
stet run demo/main.stet         # Runs the example above. The other demos run the same way.
stet test                       # Runs the tests.
stet test --thorough --scripts  # Also runs the scripts in test/, which takes a few minutes.
stet prove                      # Proves the claims.
stet build bench/main.stet -o tmp/bench && tmp/bench 10000 0 1000 1024
```
The last line times a coast of 10,000 vertices and no lakes, with a target of 1,000 and a limit of 1,024 bits. The benchmarks maps.stet, crowded.stet and straight.stet are built the same way, and each prints its usage if it's given no arguments.

| Where | What it holds |
|-|-|
| samearea.stet | It has the public calls and their claims. |
| geometry/ | It has exact numbers, points, polygons and maps, the geometry of one move, and the boxes that find nearby edges. |
| reduce/ | It chooses and makes the moves, and drops straight vertices. This folder and geometry/ each keep their lemmas in proofs/. |
| proofs/ | Stet saves its long proof searches here. |
| demo/ | It has three small programs, and tests of what they print. |
| tests/ | It has the tests of the public calls, and the slow models. What they share is in tests/helpers/. A private module's tests are beside that module. |
| test/ | It has the scripts, which Stet looks for under this name. large.stet checks the answers on large inputs, and each `time_` script checks the speed on what it's named for. |
| bench/ | It has the benchmarks, and the timers and shapes that they share with the scripts. |

A new shape goes in the file of its family in bench/shapes/. Add it to the `time_` script that's named for that family, or to time_ordinary.stet for an island, a map of districts or a regular shape. A new row in crowded.stet's table is timed backward, mirrored and swapped with no more work, but needs a quick twin in time_crowded_twins.stet.
