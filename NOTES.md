# Notes

## Open questions
None.

## What must always hold
1. Every ring encloses exactly the area that it did before.
2. A vertex that I pinned is still a vertex, in the same place.
3. No edges of a polygon cross or touch, and every hole is still inside the outer ring and outside the other holes.
4. Each step removes exactly one vertex, and none is taken once my target is reached.
5. No coordinate is longer than my limit, and no step adds a point that's too far, whatever the limit. For the edges a-b-c-d, that's farther from b, and also from c, than twice the longest of the three.
6. Each step is the allowed move that displaces the least ground, and reports how much that was.
7. The reason for stopping is true.

Those hold for every polygon of a map too, where a shared vertex counts once, and so do these:

8. After every step, neighbors still share their whole border, vertex for vertex. No gap opens, no two polygons overlap, and those that were apart stay apart.
9. A junction never moves.

Dropping the vertices on straight sides has no steps, target, limit or reason. It keeps rules 1 to 3, 8 and 9, and these:

10. Every ring runs along exactly the same line as before. No corner is lost, and no vertex is added or moved.
11. Doing it again, with the same pins, changes nothing.

## Other rules
- A vertex on a straight side is dropped with no displacement, even between two pins. The step lists it and the vertex before it as removed, and that earlier vertex as added.
- If the three edges make a Z with equal halves, as on a staircase, the new point is midway between its ends.
- Of moves that displace the same ground, the one in the earliest ring is made, then the one at the earliest vertex, and then the one on the line ab.
- Rings keep their order, and so do their vertices. A new point takes the place of the first of the two that it replaces.
- A step's displacement is measured against the shape just before that step, and not against the input.
- A pin may be listed twice. If several pins miss, the first in the list is named.
- On a shared border, each ring puts the new point in the place of the first of the two in its own order. Dropping a vertex from a straight side leaves the others where they are in both rings.
- If several pairs of a map's polygons clash, the refusal names any one pair, with the lower number first.
- If a request has both a vertex over the limit and a pin that misses, the vertex is reported. It's the earliest one, by polygon, ring and vertex.
