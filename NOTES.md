# Notes

## Open questions
- **Which fractions does the limit cover?** We take it to mean the coordinates: each numerator and denominator, in lowest terms, is under 2^`max_bits`. A step's displacement is reported exactly, and may be longer than that.
- **May rings touch?** Some map formats let a hole touch the outer ring at one point. We count touching as crossing, in the input and in every step.

## What must always hold
1. Every ring encloses exactly the area that it did before.
2. A vertex that I pinned is still a vertex, in the same place.
3. No edges cross or touch, and every hole is still inside the outer ring and outside the other holes.
4. Each step removes exactly one vertex, and none is taken once my target is reached.
5. No coordinate is longer than my limit.
6. Each step is the allowed move that displaces the least ground, and reports how much that was.
7. The reason for stopping is true.
