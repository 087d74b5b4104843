# Notes

## Open questions
- **Which fractions does the limit cover?** We take it to mean the coordinates: each numerator and denominator, in lowest terms, is under 2^`max_bits`. A step's displacement is reported exactly, and may be about twice that long: with 8 bits, a square of side 200 reports 20000, which has 15. To cover those too, we'd have to refuse such steps, and would stop sooner.
- **May rings touch?** Some map formats let a hole touch the outer ring at one point. We count touching as crossing, in the input and in every step.
- **Should a refused point be nudged?** For the edges a-b-c-d, we try only the area-preserving points on the lines ab and cd, one of which displaces the least of any. If they cross or are over the limit, some other point with the same area might be allowed, but we don't look for one. "Every move", in the reasons for stopping, means the moves that we try. For example, take (0, 0), (12, 12), (24, 12), (36, 0), (18, -30), with a small hole at (14, 11.7) and another at (22, 11.7). They rule out both (16, 16) and (20, 16), though (18, 16) is clear and displaces the same 36. Looking further would reach more targets, but take longer.
- **Do slanted combs, or shapes too fine for floats, have to be quick?** We take it that they don't, and README.md gives their times. We find nearby edges by upright boxes with rounded sides, so each would need another kind of search.

## What must always hold
1. Every ring encloses exactly the area that it did before.
2. A vertex that I pinned is still a vertex, in the same place.
3. No edges cross or touch, and every hole is still inside the outer ring and outside the other holes.
4. Each step removes exactly one vertex, and none is taken once my target is reached.
5. No coordinate is longer than my limit.
6. Each step is the allowed move that displaces the least ground, and reports how much that was.
7. The reason for stopping is true.

## Other rules
- A vertex on a straight side is dropped with no displacement, even between two pins. The step lists it and the vertex before it as removed, and that earlier vertex as added.
- If the three edges make a Z with equal halves, as on a staircase, the new point is midway between its ends.
- Of moves that displace the same ground, the one in the earliest ring is made, then the one at the earliest vertex, and then the one on the line ab.
- Rings keep their order, and so do their vertices. A new point takes the place of the first of the two that it replaces.
- A step's displacement is measured against the shape just before that step, and not against the input.
- A pin may be listed twice.
