# Notes

## What must always hold
Every call keeps these, for a polygon and for each polygon of a map:

1. Every ring encloses exactly the area that it did before.
2. A pinned vertex, or a junction of a map, is still a vertex, in the same place.
3. No edges of a polygon cross or touch, and every hole is still inside the outer ring and outside the other holes.
4. After every step on a map, neighbors still share their whole border, vertex for vertex. No gap opens, no two polygons overlap, and those that were apart stay apart.

Simplifying also keeps these:

5. Each step removes exactly one vertex, where a shared one counts once, and none is taken once the target is reached.
6. No coordinate is longer than the limit, and no step adds a point that's too far, whatever the limit. For the edges a-b-c-d, that's farther from b, and also from c, than twice the longest of the three.
7. Each step is the allowed move that displaces the least ground, and reports how much that was, measured against the shape just before that step.
8. The reason for stopping is true.

Dropping the vertices on straight sides also keeps these:

9. Every ring runs along exactly the same line as before. No corner is lost, and no vertex is added or moved.
10. Doing it again, with the same pins, changes nothing.

## Other rules
- Simplifying drops a vertex on a straight side with no displacement, even between two pins. The step lists it and the vertex before it as removed, and that earlier vertex as added.
- Of moves that displace the same ground, the one in the earliest polygon is made, then the one in the earliest ring, then the one at the earliest vertex, and then the one on the line ab.
- In each ring that a step changes, the new point takes the place of the first of the two removed vertices, in that ring's own order. A drop from a straight side leaves the other vertices where they are.
- A pin may be listed twice.
- If a request has several faults, the earliest vertex that's over the limit is named, by polygon, ring and vertex. If there's none, the first pin in the list that misses is named.
- If several pairs of a map's polygons clash, the refusal names any one pair, with the lower number first.
