# Notes

## Rules that must always hold
1. My creature never passes through a block. Its whole body has room on every step, including the
   headroom for a jump, the shaft that it drops down and both sides of a diagonal step.
2. My creature never stands on air, and never jumps higher or drops further than it can. In
   particular, it isn't sent back up a ledge just because it could come down.
3. If there's a way through the loaded world, however long, I get a route.
4. If I block a route or dig away its floor, it's flagged. A route that's still good isn't.
5. An answer is never out of date. After any edits, loads and unloads, it's as if the world had been
   built that way from the start.
6. Digging rebuilds only the chunks near the hole, however large the world is.
7. If my creature can get there in 64 steps or fewer, it's never sent a longer way. That holds for
   every creature, wherever the chunk borders lie.
8. A short cut obeys every rule of movement, and is flagged like any other route when I block it.
9. A creature that's said to arrive really touches that target, and never through a wall.
10. If it can get within reach of a target, it arrives. If not, no spot that counts is closer to one
    than where it's sent.
11. Within 64 steps, it's never sent further than it needs to go, whichever target that's for.
12. The route of an approach obeys every rule of movement, and is flagged like any other.
13. A cut route starts and ends where the original does, and has only the original's spots, in their
    order.
14. A route that passes the check still passes once it's cut, and cutting it again changes nothing.
15. If nothing changes, a creature that keeps asking as it walks always gets there, however often it
    asks. It never asks twice from the same spot, until it has an answer with no steps.
16. The same question about the same cells always gets the same route or approach, whatever was
    asked before, and on any number of cores.

## Other rules
- Jumping limits are the height of a jump and the depth of a drop. Nothing leaps a gap, which means
  that no step skips a column. A diagonal step may join floors that meet only at a corner.
- All that's outside the loaded world is closed: no body goes there, and nothing stands on it.
- A packed chunk with the wrong number of slabs, or a solid bit above the world's height, is refused
  and changes nothing.
- Unloading a chunk that isn't loaded does nothing, and so does setting a cell to what it already is.
- A route from a spot to itself is that one spot. An empty route has no fault.
- A route's length is its number of steps. A jump or a drop costs no more than a level step.
- Among equally short routes, any will do. Which of the good routes is chosen isn't a promise.
- In the benchmarks' landscape, long routes average within 5% of the shortest.
- Chunk coordinates fit in 32 bits with a sign. A cell can have any coordinates.
- A target that's under level 0 or over the world's top isn't loaded. Nothing touches it, but it has
  a gap like any other. Gaps are exact, however far off a target is.
- A spot that touches a target beats one that doesn't, even if that has a smaller gap.
- A target's place in the list counts from 0. The list's order only decides which target is named.
- A diagonal step with a block or an unloaded chunk on either side is blocked at the spot that it
  leads to. A fault in that spot itself comes first.
- After a corner that has no room to be cut, cutting goes on from its middle spot, which may begin
  another.
