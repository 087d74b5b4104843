# Reviews

## 2027-01-09, at 3d66547
I found no wrong answer and no panic, and two bugs in speed. Times are from single runs of a built program.

### Bugs
**1. Long upright edges side by side take minutes, and the time grows with the square of their number.**

*A polygon.* Take the outline of a bar chart with n bars of width w: (wn, 0), (0, 0), and then (wi, h) and (wi + w, h) for each i from 0 to n - 1, where h = 1 + (7919i² + i) mod 1,000,003. Call `Polygon`, and then `simplify` to half the vertices, with 256 bits.

| Vertices | Both calls, w = 1,000,000 | Both calls, w = 1 |
|-:|-:|-:|
| 25,002 | 0.4 s | 4 s |
| 50,002 | 0.9 s | 17 s |
| 100,002 | 1.7 s | 76 s |
| 200,002 | 4.6 s | 318 s, half of it in `Polygon` |

*A map.* Take n strip fields in a row. With b(i) = (10i, 7919i² mod 1009) and t(i) = (10i, H + 7919i² mod 1013), field i is b(i), b(i + 1), t(i + 1), (10i + 7, H + 1100), (10i + 3, H + 1200), t(i). Call `simplify_map` to 76% of the vertices, with 256 bits.

| Districts | H = 2,000 | H = 1,000,000 |
|-:|-:|-:|
| 10,000 | 0.8 s | 3.5 s |
| 40,000 | 3 s | 46 s |
| 80,000 | 8 s | 251 s |

*What's right:* seconds, as in the middle columns. The two charts are one shape, in different units of x. README.md names three cases that are quadratic, and these are none of them: no long edge is slanted, and every coordinate is a small whole number. The ticket for maps says that the time must not grow with the square of the number of districts, and only slanted ones have been let off. An upright square spiral grows the same way: 2 s for 16,000 vertices, and 31 s for 64,000, to check it and reduce it to a triangle.

**2. An upright comb with a hole in each tooth takes minutes, but a second if it's turned on its side.**

The outer ring is (8n, -2), (0, -2), and then (8i, 100), (8i + 4, 100), (8i + 4, 0), (8i + 8, 0) for each i from 0 to n - 1. Hole i is (8i + 1, 50), (8i + 3, 50), (8i + 2, 52). Call `Polygon`, and then `simplify` to 90% of the vertices, with 256 bits.

| Vertices | Both calls, x and y swapped | Both calls, as given |
|-:|-:|-:|
| 35,002 | 0.3 s | 14 s |
| 70,002 | 0.6 s | 55 s |
| 140,002 | 1 s | 240 s, half of it in `Polygon` |

*What's right:* about a second either way, since it's the same shape, and again none of README.md's three cases. Without its holes, the largest takes 0.8 s as given.

### For the owner to decide
- **A junction on a straight side isn't dropped** (the open question in NOTES.md). In the map of (0, 0), (4, 0), (4, 2), (4, 4), (0, 4) with two districts that meet at (4, 2), that vertex stays, though the ticket says to drop it. I'd keep it so, since `PolygonMap` refuses the map without it.
- **A very high `max_bits` can take minutes on a small polygon.** README.md says that fractions grow, but its times stop at 4,096 bits, and `:fraction_limit` invites a caller to lift the limit. With a billion bits, bench/main.stet takes 15 s to reduce a coast of 10,000 vertices to 100, and 245 s to reduce it to 20.
- **`area` is slow where each vertex has denominators of its own,** as README.md says: 3 s for 32,000 vertices, and 28 s for 128,000. Measuring a simplified coast was quick: 1.4 s for 200,000 vertices.
- You've already accepted that slanted combs and shapes too fine for floats are slow. With 8,000 vertices, checking and halving them took 27 s and 66 s.

### What I tried
All of it went through a separate program, most of it in a project that added the package as README.md says.
- 9,199 small maps cut from grids, with holes, enclaves, gaps, pins, tight limits and many ties, and one polygon of each alone. Every step, result and reason matched a slow model of my own, in about 100,000 steps. So did dropping straight vertices.
- 49,000 of those maps with one more polygon laid on them. `PolygonMap` refused just the ones that it should, and each `Clash` was real.
- Four maps of up to 1,900 districts, for their areas, junctions, pins and counts.
- 3,341 paths of three edges, against 33 other points that keep the area. None displaced less.
- 80,000 texts through `Fraction.parse`, printing, `bits` and `to_float`, against Python's fractions.
- The empty map, the least and greatest target and limit, and coordinates at the ends of an Int.
- The time on circles, a parabola, a coast in longitude and latitude, and rows of plots along a shore or a road, up to 64,000 vertices. It grew about in step with the size.
