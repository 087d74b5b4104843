# samearea
Reduces a polygon's corners without changing its area. Each step replaces two neighboring vertices with one new point, placed so that the ring encloses exactly what it did, and takes the move that displaces the least ground. Coordinates are exact fractions, so "exactly" has no rounding in it. It can also reduce [a whole map](#maps), so that neighbors keep one border, or just [drop the vertices on straight sides](#straight-sides), which changes no shape.

Add it with `stet add PATH_TO_THIS_FOLDER local/samearea`, and then:

```stet
import local/samearea { Point, Polygon, simplify }

fn ring(corners: [(Int, Int)]) -> List<Point> { corners.map(((x, y)) => Point(x, y)) }

fn main() {
  fence = ring([(0, 0), (6, -1), (12, 0), (13, 5), (12, 9), (7, 10), (3, 9), (-1, 6)])
  pond = ring([(4, 3), (7, 3), (8, 5), (6, 6), (4, 5)])
  field = Polygon(fence, [pond])

  result = simplify(field, target: 9, max_bits: 64, pins: [Point(0, 0)])

  for step in result.steps {
    (first, second) = step.removed
    Console.print("{first} and {second} became {step.added}, displacing {step.displacement}")
  }

  Console.print("stopped: {result.stop}")
  Console.print("fence: {result.polygon.outer()}")
  Console.print("area: {field.area()} before, {result.polygon.area()} after")
}
```
That's demo/main.stet, and it prints:
```
(6, 6) and (4, 5) became (5, 13/2), displacing 4/3
(7, 10) and (3, 9) became (39/7, 72/7), displacing 72/37
(7, 3) and (8, 5) became (19/2, 17/4), displacing 30/13
(13, 5) and (12, 9) became (13, 44/5), displacing 171/64
stopped: target_reached
fence: [(0, 0), (6, -1), (12, 0), (13, 44/5), (39/7, 72/7), (-1, 6)]
area: 114 before, 114 after
```

## The calls
| Call | What it does |
|-|-|
| `Fraction(22, 7)`, `Fraction.parse("-1.25")` | Makes an exact number. It has `add`, `sub`, `mul`, `div`, `compare`, `bits` and `to_float`. |
| `Point(3, 4)`, `Point.of(x, y)` | Makes a point from whole numbers or from fractions. `x()` and `y()` read it. |
| `Polygon(outer, holes)` | Checks the rings, and fails with a `Flaw` that says where they go wrong. A ring may run either way, and doesn't repeat its first vertex. It has `outer()`, `holes()`, `vertex_count()`, `area()` and `ring_area(n)`, where ring 0 is the outer one. |
| `simplify(polygon, target, max_bits, pins)` | Removes vertices until all the rings together have `target`. No coordinate gets a numerator or a denominator of more than `max_bits` bits. It fails with a `BadRequest` if a pin isn't a vertex, or a vertex is over the limit already. |

The result has the reduced `polygon`, the `steps` and a `stop`. A step's `displacement` is the area that its ring gained plus the equal area that it lost. **The target may not be reached,** so look at `stop`:

| `stop` | Why it ended |
|-|-|
| `:target_reached` | The polygon has no more vertices than the target. |
| `:only_triangles` | Every ring is down to three vertices. |
| `:all_pinned` | Every move would take away a pinned vertex. |
| `:would_cross` | Every move that the pins allow would make edges cross or touch, carry a hole outside, or put one hole in another. |
| `:too_far` | Some move spares the pins and crosses nothing, but every such move is too far. |
| `:fraction_limit` | A higher `max_bits` would allow another step. |

"Every move" means the one or two new points that are tried for each pair of vertices. Some other point with the same area may still have room.

**A move that's too far is never made,** whatever the limit, since a long, thin needle can hold the same area and displace very little. For the edges a-b-c-d, a move is *too far* if its new point is farther from b, and also from c, than twice the longest of those three edges. Distances are in a straight line and compared exactly, and exactly twice isn't too far. The step is then the cheapest of the other allowed moves, which may be the other point for the same pair. **This limits each step, and not how far the line strays over many,** because a step can lengthen the edges that the next is measured by.

## Maps
Districts that are simplified one at a time come apart. Put them in a map, and each move on a shared border is made in both at once:

```stet
import local/samearea { Point, Polygon, PolygonMap, simplify_map }

fn ring(corners: [(Int, Int)]) -> List<Point> { corners.map(((x, y)) => Point(x, y)) }

fn main() {
  north = Polygon(ring([(0, 0), (12, 12), (24, 12), (36, 0), (18, 60)]))
  south = Polygon(ring([(0, 0), (18, -30), (36, 0), (24, 12), (12, 12)]))
  map = PolygonMap([north, south])

  result = simplify_map(map, target: 5, max_bits: 64)

  for step in result.steps {
    (first, second) = step.removed
    Console.print("{first} and {second} became {step.added} in {step.rings}")
  }

  Console.print("stopped: {result.stop}")
  for district in result.map.polygons {
    Console.print("{district.outer()}, of area {district.area()}")
  }
}
```
That's demo/districts.stet, and it prints:
```
(12, 12) and (24, 12) became (16, 16) in [ring 0 of polygon 0, ring 0 of polygon 1]
stopped: target_reached
[(0, 0), (16, 16), (36, 0), (18, 60)], of area 792
[(0, 0), (18, -30), (36, 0), (16, 16)], of area 828
```

| Call | What it does |
|-|-|
| `PolygonMap(polygons)` | Checks that the polygons meet only at vertices that both have and along edges that both have, and that no ground is in two. One may lie in another's hole, or fill it. It fails with a `Clash`, whose `first` and `second` are the numbers of two that break this, counting from 0. It has `polygons`, and `vertex_count()`, in which a shared vertex counts once. |
| `simplify_map(map, target, max_bits, pins)` | Removes vertices until the map's count is `target`, and returns the reduced `map`, the `steps` and a `stop`. It fails with a `BadMapRequest` if a pin is in no polygon, or a vertex is over the limit already, and then names that vertex's polygon too. |

The rules are those of `simplify`, with these added:
- A *junction*, where three or more different edges end, counts as pinned, also in `stop`. Above, those are (0, 0) and (36, 0). A pin holds in every polygon that has it.
- A move is also refused, as `:would_cross`, if it would make any edges of the map cross or newly touch, or swallow another polygon.
- Each step is the allowed move that displaces least in the whole map, and ties go to the earliest polygon.
- A step's `rings` give the `polygon` and `ring` of each ring that it changed, earliest first. `removed` and `added` are as that first ring sees them, and `displacement` is counted once.

Building and halving a grid of 2,500 districts and 100,000 vertices takes about 3 s, and one of 10,000 districts about 14 s (bench/maps.stet).

## Straight sides
An outline that was traced from a raster has a vertex at every cell. If the boundary mustn't shift at all, drop just those that lie exactly between their two neighbors:

```stet
import local/samearea {
  Point, Polygon, PolygonMap, drop_straight_vertices, drop_straight_vertices_in_map,
}

fn ring(corners: [(Int, Int)]) -> List<Point> { corners.map(((x, y)) => Point(x, y)) }

fn main() {
  west = Polygon(ring([(0, 0), (2, 0), (4, 0), (4, 2), (4, 4), (0, 4)]))
  east = Polygon(ring([(4, 0), (8, 0), (8, 4), (4, 4), (4, 2)]))

  alone = drop_straight_vertices(west, pins: [Point(2, 0)])
  Console.print("alone: {alone.outer()}")

  map = drop_straight_vertices_in_map(PolygonMap([west, east]))
  for district in map.polygons { Console.print("in the map: {district.outer()}") }
}
```
That's demo/straight.stet, and it prints:
```
alone: [(0, 0), (2, 0), (4, 0), (4, 4), (0, 4)]
in the map: [(0, 0), (4, 0), (4, 4), (0, 4)]
in the map: [(4, 0), (8, 0), (8, 4), (4, 4)]
```

| Call | What it does |
|-|-|
| `drop_straight_vertices(polygon, pins)` | Returns the polygon without the vertices on the straight sides of its outer ring and holes, apart from any `pins`. It fails with a `BadRequest` if a pin isn't a vertex. |
| `drop_straight_vertices_in_map(map, pins)` | Does the same for every polygon, and returns the map. It fails with a `BadMapRequest` if a pin is in no polygon. |

- **In a map, a junction stays in every ring that has it, even one that runs straight through it.** Where two districts meet along the side of a third, that one keeps the vertex, so they still share their borders vertex for vertex.
- Polygons, rings and the remaining vertices keep their order. If a ring's first vertex goes, it begins at the first that's left.
- There's no target or limit, and coordinates may be of any length.

A coast of a million vertices takes under 1 s, where simplifying it to the same count takes about 5 s. A grid of 2,500 districts and 200,000 vertices takes about 1 s, against 3 s (bench/straight.stet).

## Choosing the limit
The limit is on coordinates only. A displacement or an area is exact, and may be longer.

A new point is made from four earlier ones, so fractions grow as points are replaced again and again. A move that's over the limit is passed over for one that displaces more, so a generous limit also gives a closer shape. This is how far a ragged coast of 10,000 vertices, in whole numbers of 27 bits, can be reduced (bench/main.stet):

| `max_bits` | Vertices left | Time |
|-:|-:|-:|
| 64 | 4,695 | 0.1 s |
| 256 | 1,374 | 0.3 s |
| 1,024 | 591 | 0.4 s |
| 4,096 | 195 | 1.1 s |

With 1,024 bits, going from 100,000 vertices to 10,000 takes about 4 s and 250 MB, and from a million to 200,000 about 31 s and 1.8 GB. To total many displacements, use `to_float()`, since their exact sum has a huge denominator.

**A huge limit can take minutes on a small polygon,** since nothing then stops the fractions from growing. With a billion bits, that coast of 10,000 vertices takes about 7 s to reduce to 100, and 140 s to reduce to 20. So if the reason is `:fraction_limit`, raise the limit a little at a time.

## Crowded shapes
Teeth, rows of holes and long upright edges take a time that's about in step with their number, whichever way they face or their rings run. These include checking the input, and have a limit of 256 bits (bench/crowded.stet):

| Shape | Vertices | Kept | Time |
|-|-:|-:|-:|
| A slanted sawtooth, with holes beside it | 42,004 | 50% | 0.6 s |
| A wall of short teeth, with holes beside it | 160,004 | 50% | 4.3 s |
| The same as a map, with a district in each hole | 160,004 | 50% | 5.4 s |
| A comb, with a hole in each tooth | 70,002 | 90% | 0.3 s |
| The outline of a bar chart | 50,002 | 50% | 0.5 s |
| A map of 40,000 tall strip fields | 160,002 | 76% | 2.1 s |

In four cases the answers are still exact, but the time grows with the square of the number of vertices:
- Many long, slanted edges lie close together. A slanted comb of 8,000 vertices takes about 20 s, where a coast takes 0.3 s. Districts can make such a comb too: halving a pie of 2,500 thin slices, with 40 vertices along each cut, takes about 35 s.
- Many holes are each wrapped in many edges, as when a spiral has a hole in every turn, or L-shaped holes fit one around another. Checking that 4,000 such holes are in place takes about 1 s, and simplifying checks its result too.
- An `F64` couldn't tell the vertices apart, because they differ only after the 16th digit or are beyond its range. Then 8,000 take about 45 s, so shift or scale such a shape first.
- `area` and `ring_area` are given vertices that each have denominators of their own. Then 32,000 take about 3 s.

## What's proved
For every call of `simplify` that returns:
- Each ring has exactly the area that it had, and runs in the same direction. `ring_area` and `area` give the same numbers before and after.
- Each pinned vertex is still a vertex of its ring, in the same place.
- After every step, no edges cross or touch, and every vertex of a hole is inside the outer ring and outside the other holes.
- Making the steps in order turns the polygon into the result. In each, `removed` are two neighbors in `ring`, `added` takes their place, nothing else changes, and `displacement` is the area between the old edges and the new ones.
- Each step displaces the least of the allowed moves, with ties settled as NOTES.md says. No step adds a point that's too far.
- The polygon has lost exactly one vertex for each step, and no step took it below the target. The reason is `:target_reached` exactly when it's within the target.
- Otherwise no allowed move is left, and the reason is the first in the table above that's true.
- No vertex of the result, and no point that a step added, is over the limit.
- It fails only for a pin that isn't a vertex, or a vertex that's over the limit already, and the `BadRequest` names one.

For every call of `simplify_map` that returns:
- Polygons and rings keep their order, and each ring has exactly the area that it had, and runs in the same direction.
- Each pin and each junction is still a vertex of every ring that had it, in the same place.
- Each step reports the allowed move that displaces least in the whole map, with ties settled in order. No step adds a point that's too far.
- Every ring that had a step's second removed vertex loses it, and gains the new point if there is one. No ring gains or loses a vertex that the step doesn't name, and the other rings don't change. It's only tested that a new point replaces the first removed vertex too, and that each ring's vertices stay in order.
- Any reason but `:target_reached` is true: no allowed move is left, and it's the first in the table that applies. **That a map stops at its target, and says `:target_reached` just then, is only tested.**
- No vertex of the result, and no point that a step added, is over the limit.
- It fails only for a pin that's in no polygon, or a vertex that's over the limit already, and the `BadMapRequest` names one.

For every call of `drop_straight_vertices` or `drop_straight_vertices_in_map` that returns:
- Every ring passes through exactly the points that it did, has the same corners and the same area, and runs in the same direction. A corner is a vertex that isn't on the segment between its two neighbors.
- A vertex stays just when it's pinned or is a corner of some ring, so a shared one stays in all its rings or in none. No vertex is added or moved, and polygons, rings and vertices keep their order.
- In each polygon, no edges cross or touch, and every vertex of a hole is inside the outer ring and outside the other holes.
- Doing it again with the same pins isn't refused, and changes nothing.
- It fails only for a pin that isn't a vertex, and names one.

`Polygon(outer, holes)` accepts exactly the rings that have three vertices or more, with their edges apart and their holes in place, and a `Flaw` that it reports is really there. A `Fraction`'s `add`, `sub`, `mul`, `div` and `compare` are exact.

The claims are in samearea.stet. Their words are defined in reduce/promises.stet and the top of reduce/corners.stet, and in geometry/ by area.stet, plane.stet, shape.stet, moves.stet, ground.stet, line.stet, junctions.stet, map.stet and the tops of collapse.stet and reach.stet.

**Where the proofs stop:**
- A "move" is one of those that are tried. For the edges a-b-c-d, it replaces b and c with the area-preserving point on the line ab or on the line cd, or with the middle of ad for a Z with equal halves. Or it drops c from a straight side.
- A move is "allowed" if it spares the pins, is within the limit, isn't too far, makes no edges touch, and carries no vertex of another ring into its own ring or out of it.
- In a map, an allowed move also spares the junctions, and its new edges may meet others at a and d. A drop from a straight side is never counted as touching anything.
- **It isn't proved that a map's polygons still fit together,** after simplifying or after dropping straight vertices. That none overlap in the result is checked on every call. That neighbors still share their whole border, with no gap, is only tested.
- Area is defined by the shoelace formula, and "inside" by the number of times that a ring winds around a point.
- The proofs are about calls that return. It isn't proved that a call ends, or that it never panics.
- They rely on the claims of Stet's own libraries, such as the arithmetic in `big`.

**Checked on every call,** where a bug would panic:
- A map that's returned passes the check of `PolygonMap`. After `simplify_map`, each of its polygons also passes the check of `Polygon`.
- A step on a shared border fits the neighbor's ring, and keeps its area. So a map's areas and pins are proved only with the help of this check.
- Inside the package, a common divisor really divides, a rounded number has the expected length, and grouping the edges by place loses and repeats none.

**Only tested:**
- That no other area-preserving point displaces less than the better of the two that are tried.
- That fractions and points are in lowest terms. Without that, `==` could miss equal values, such as a pin and its vertex or two neighbors' shared vertex, and a point could be counted as over the limit when it isn't.
- Parsing and printing, and `to_float`.
- That the proofs' definitions mean what they should. A slow model, which shares no geometry with the package, has to choose exactly the same steps and reason, on crowded polygons of up to about 130 vertices, many of them full of ties.
- That `PolygonMap` accepts exactly the maps that it should, and that a `Clash` is real. It's compared with a plain check of every pair of polygons.
- That after every step on a map, each polygon is still valid, neighbors share their whole border, no gap opens, no two polygons overlap, and those that were apart stay apart. The slow model checks that on crowded maps of up to about 70 vertices, and has to choose the same steps and reason.
- A map's `vertex_count`, that each step lowers it by one, and the `rings` that a step names.
- That a map of one polygon gives the same steps, result and reason as `simplify`.
- That dropping straight vertices from a map keeps its junctions and no other unpinned vertex on a straight side, and that neighbors still share their whole border. Both calls are compared with a slow model, and with simplifying to the same count.
- That dropping straight vertices is no slower than simplifying to the same count, on four kinds of polygon and seven kinds of map.
- That calls do return, on those, on a polygon of 30,000 vertices and on a map of 2,500 districts.
- That the time grows about in step with the number of vertices, on coasts and on straight, zigzag and toothed sides, and with the number of districts, in grids, rows, columns, enclaves, nests and fans. It does on the crowded shapes above too, each listed backward, mirrored and with x and y swapped, and on drawn cogs, skylines and spirals, and toothed sides at six slants with a row of holes or another side close by.
- That none of 2,000 drawn houses, up to 35 m across, gets a vertex 150 m away when it's halved with 64 bits.
