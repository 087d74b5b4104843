# Reviews

## 2027-01-09, at 3d66547
I found no wrong answer and no panic, and two bugs in speed. Times are from single runs of a built program.

### Bugs
**1. Long upright edges side by side take minutes, and the time grows with the square of their number.**

*A polygon.* Take the outline of a bar chart with n bars of width w: (wn, 0), (0, 0), and then (wi, h) and (wi + w, h) for each i from 0 to n - 1, where h = 1 + (7919i² + i) mod 1,000,003. Call `Polygon`, and then `simplify` to half the vertices, with 256 bits.

| Vertices | Both calls, w = 1,000,000 | Both calls, w = 1 |
|-:|-:|-:|
| 25,002 | 0.4 s | 4 s |
| 50,002 | 0.9 s | 17 s |
| 100,002 | 1.7 s | 76 s |
| 200,002 | 4.6 s | 318 s, half of it in `Polygon` |

*A map.* Take n strip fields in a row. With b(i) = (10i, 7919i² mod 1009) and t(i) = (10i, H + 7919i² mod 1013), field i is b(i), b(i + 1), t(i + 1), (10i + 7, H + 1100), (10i + 3, H + 1200), t(i). Call `simplify_map` to 76% of the vertices, with 256 bits.

| Districts | H = 2,000 | H = 1,000,000 |
|-:|-:|-:|
| 10,000 | 0.8 s | 3.5 s |
| 40,000 | 3 s | 46 s |
| 80,000 | 8 s | 251 s |

*What's right:* seconds, as in the middle columns. The two charts are one shape, in different units of x. README.md names three cases that are quadratic, and these are none of them: no long edge is slanted, and every coordinate is a small whole number. The ticket for maps says that the time must not grow with the square of the number of districts, and only slanted ones have been let off. An upright square spiral grows the same way: 2 s for 16,000 vertices, and 31 s for 64,000, to check it and reduce it to a triangle.

**2. An upright comb with a hole in each tooth takes minutes, but a second if it's turned on its side.**

The outer ring is (8n, -2), (0, -2), and then (8i, 100), (8i + 4, 100), (8i + 4, 0), (8i + 8, 0) for each i from 0 to n - 1. Hole i is (8i + 1, 50), (8i + 3, 50), (8i + 2, 52). Call `Polygon`, and then `simplify` to 90% of the vertices, with 256 bits.

| Vertices | Both calls, x and y swapped | Both calls, as given |
|-:|-:|-:|
| 35,002 | 0.3 s | 14 s |
| 70,002 | 0.6 s | 55 s |
| 140,002 | 1 s | 240 s, half of it in `Polygon` |

*What's right:* about a second either way, since it's the same shape, and again none of README.md's three cases. Without its holes, the largest takes 0.8 s as given.

### For the owner to decide
- **A junction on a straight side isn't dropped** (the open question in NOTES.md). In the map of (0, 0), (4, 0), (4, 2), (4, 4), (0, 4) with two districts that meet at (4, 2), that vertex stays, though the ticket says to drop it. I'd keep it so, since `PolygonMap` refuses the map without it.
- **A very high `max_bits` can take minutes on a small polygon.** README.md says that fractions grow, but its times stop at 4,096 bits, and `:fraction_limit` invites a caller to lift the limit. With a billion bits, bench/main.stet takes 15 s to reduce a coast of 10,000 vertices to 100, and 245 s to reduce it to 20.
- **`area` is slow where each vertex has denominators of its own,** as README.md says: 3 s for 32,000 vertices, and 28 s for 128,000. Measuring a simplified coast was quick: 1.4 s for 200,000 vertices.
- You've already accepted that slanted combs and shapes too fine for floats are slow. With 8,000 vertices, checking and halving them took 27 s and 66 s.

### What I tried
All of it went through a separate program, most of it in a project that added the package as README.md says.
- 9,199 small maps cut from grids, with holes, enclaves, gaps, pins, tight limits and many ties, and one polygon of each alone. Every step, result and reason matched a slow model of my own, in about 100,000 steps. So did dropping straight vertices.
- 49,000 of those maps with one more polygon laid on them. `PolygonMap` refused just the ones that it should, and each `Clash` was real.
- Four maps of up to 1,900 districts, for their areas, junctions, pins and counts.
- 3,341 paths of three edges, against 33 other points that keep the area. None displaced less.
- 80,000 texts through `Fraction.parse`, printing, `bits` and `to_float`, against Python's fractions.
- The empty map, the least and greatest target and limit, and coordinates at the ends of an Int.
- The time on circles, a parabola, a coast in longitude and latitude, and rows of plots along a shore or a road, up to 64,000 vertices. It grew about in step with the size.

## 2027-01-09, a second review, at bc3a639
The code is as it was above, so those two bugs are still open. I found no wrong answer and no panic, and two more bugs in speed. Times are from single runs of a built program, four at a time on four cores.

### Bugs
In both, a row of small holes runs close beside a toothed side. `Polygon` takes under half a second, and the time is in the simplifying. "Reversed" is the same input with each ring listed backward.

**1. A slanted sawtooth with holes beside it takes minutes, but under a second if it's listed the other way round.**

The outer ring is (-50, 0), then (200i + 30, 10), (200i + 70, 40), (200i + 100, 40) for each i from 0 to n - 1, and then (200n + 50, 0), (200n + 50, 200n), (-50, 200n). Hole i is (200i, 41), (200i + 2, 41), (200i + 2, 54), (200i, 54). Turn it all, by putting (x - y, x + y) for each (x, y). Call `simplify` to half the vertices, with 256 bits.

| n | Vertices | Reversed | As given |
|-:|-:|-:|-:|
| 3,000 | 21,004 | 0.1 s | 16 s |
| 6,000 | 42,004 | 0.3 s | 70 s |
| 12,000 | 84,004 | 0.7 s | 277 s |

*What's right:* about a second, since it's the same shape, and a ring may run either way. Both runs reach the target. It's none of README.md's three slow cases, nor the two bugs above: the input has just three long edges, which are sides of a square. README.md lists toothed sides among those whose time grows in step with their size. Before it's turned, the largest takes 2.6 s.

**2. So does an upright wall of short teeth with holes beside it, as a polygon or as a map.**

The outer ring is (8i, 4), (8i, 0), (8i + 4, 0), (8i + 4, 4) for each i from 0 to n - 1, and then (8n, 4), (8n, 100), (-8, 100), (-8, 4). Hole i is (8i, 5), (8i + 2, 5), (8i + 2, 7), (8i, 7). Call `simplify` to half the vertices, with 256 bits. For the map, fill each hole with a district, and call `simplify_map` the same way.

| n | Vertices | Polygon, reversed | Polygon | Map, reversed | Map |
|-:|-:|-:|-:|-:|-:|
| 10,000 | 80,004 | 1.5 s | 16 s | 2 s | 16 s |
| 20,000 | 160,004 | 3 s | 50 s | 4 s | 53 s |
| 40,000 | 320,004 | 6 s | 237 s | 8 s | 247 s |

*What's right:* seconds, as when it's reversed. No edge of the input is slanted, and the ticket for maps says that the time must not grow with the square of the number of districts. As given, the largest stops just short of its target, as `:fraction_limit`. Holes that are farther off don't do it: with n = 4,000, it takes 0.5 s if they start at y = 20, against 2.4 s.

### For the owner to decide
- **With 64 bits, as in README.md's examples, a house can grow a needle 4 km long, and the call says `:target_reached`.** This one is 23 m wide, in metres on a survey grid: (499978.033, 5399998.802), (500000, 5400000), (500000.708, 5399987.019), (499992.72, 5399986.584), (499992.774, 5399985.585), (499990.777, 5399985.476), (499990.723, 5399986.475), (499984.732, 5399986.148), (499984.459, 5399991.14), (499978.468, 5399990.814). With target 7, the last step adds a point near (503994.5, 5400204.5). It reports a displacement of 4 m², out of 258, so a caller who watches that sees nothing odd. With 256 bits, the new point is on the wall.

  I halved 20,000 such generated houses. A vertex ended up more than ten widths outside in 11 of them with 64 bits, in one with 128, and in none with 256. The worst was 29,000 widths away. It keeps every rule, since nothing limits how far a boundary moves, so I haven't counted it as a bug. But README.md only says that a generous limit "gives a closer shape". Should such a move be refused, or should README.md warn of it?

### What I tried
It all went through a separate program that imports the package.
- 600 random repeating sides, upright and slanted, with holes or a second bank close by, each at two sizes. About a dozen grew much faster than their size, and the bugs above come from those. One had no holes: a narrow, slanted strip between two toothed banks took 1.4 s for 16,000 vertices, and 29 s for 64,000.
- The time on outlines traced from rasters (discs, roads, squares at 57 slopes, mazes and land cover), Koch snowflakes, contour bands, chessboards and two districts with one long border. Most went up to 40,000 vertices or more, and none took over 30 s.
- Dropping straight vertices, on many of those. It was always quicker than simplifying to the same count, and gave the same result.
- 60 maps of land cover with pins, each scaled, shifted, sheared or mirrored in eight ways, some far beyond the range of an `F64`. Each gave the image of the plain map's result, and the same reason.
- 300 maps of 300 to 900 rows, where the first review's were small. Each was accepted, and then refused with the right pair once an overlap was planted in it.
- A coast of 40,000 vertices with up to all of them pinned, and with coordinates of over 100 digits.
- Eight calls at once on one polygon, and simplifying in stages. Both gave the answer of a single call.
- Building a `Polygon`, a `PolygonMap` or a `Fraction` from its fields, to get past its check. The compiler refuses that.
