# Notes

## Open questions about the spec
- **Which limits are "jumping limits"?** They're taken to be how far a creature can jump up and how
  far it will drop. Nothing leaps across a gap, and nothing moves diagonally.
- **How is a route "flagged"?** The caller asks. The world never calls back, and says of any route
  that it's shown which step is the first that can't be taken, and why. What it remembers of the
  routes that it found only makes that quicker.
- **Must a route be the shortest?** The spec asks for a quick answer and for a route whenever there
  is one, so a route's length has no bound. To a near goal it can be many times the shortest, such as
  32 steps around a fence where 4 do. A plain search of the spots for near goals would mend that, but
  take longer and change which routes are chosen. Tuning has kept that choice as it was. If any good
  route would do, long queries could be quicker still.
- **What's outside the loaded world?** It's taken to be unknown: no body goes there, and nothing
  stands on it. That includes all that's above the world's height and below its lowest level.

## Rules that must always hold
1. My creature never passes through a block. Its whole body has room on every step, including the
   headroom for a jump and the shaft that it drops down.
2. My creature never stands on air, and never jumps higher or drops further than it can. In
   particular, it isn't sent back up a ledge just because it could come down.
3. If there's a way through the loaded world, I get a route.
4. If I block a route or dig away its floor, it's flagged. A route that's still good isn't.
5. An answer is never out of date. After any edits, loads and unloads, it's as if the world had been
   built that way from the start.
6. Digging rebuilds only the chunks near the hole, however large the world is.

## Other rules
- A packed chunk with the wrong number of slabs, or a solid bit above the world's height, is refused
  and changes nothing.
- Unloading a chunk that isn't loaded does nothing, and so does setting a cell to what it already is.
- The same question about the same cells always gets the same route, on any number of cores.
- A route from a spot to itself is that one spot. An empty route has no fault.
- A route's length is its number of steps. A jump or a drop costs no more than a level step.
- Chunk coordinates fit in 32 bits with a sign. A cell can have any coordinates.
