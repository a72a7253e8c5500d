# Notes

## Open questions
The spec leaves these open. Each has the answer that the program goes by.

- **What is good light?** The sun is 3° to 20° above the slab's own surface, and at least half a degree above its skyline. A ranger should try those angles on real prints.
- **What is the whole walk?** Every leg from where tours gather to the slab. The legs are added up first, and the total is rounded up once. The walk back isn't counted.
- **What is a tour?** A walk to one slab for one viewing period. Tours may overlap, since the spec doesn't say how many rangers there are.
- **Can a walk use several trails?** No. A slab is on one trail, and closing a trail affects only the slabs that name it.

## Rules that always hold
1. I'm never sent to a slab while the sun is behind its skyline or below its surface.
2. If I leave when the board says, I have time for the whole walk, rounded up to a minute.
3. A closed trail is never among the suggested tours.
4. Every slab is listed once, in the order of its next good light.
5. What I enter isn't lost without my being told, and a file that can't be read is never overwritten.
