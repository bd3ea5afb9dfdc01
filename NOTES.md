# Notes

## Rules that must always hold
1. My creature never passes through a block, on any route or approach. Its whole body has room on
   every step, including the headroom for a jump, the shaft that it drops down and both sides of a
   diagonal step.
2. On any route or approach, my creature never stands on air, and never jumps higher or drops further
   than it can. In particular, it isn't sent back up a ledge just because it could come down.
3. If there's a way through the loaded world, however long, I get a route.
4. If I block a route or dig away its floor, it's flagged, whichever call it came from. A route
   that's still good isn't.
5. An answer depends only on the question and the cells as they are now. Earlier edits, loads, unloads
   and questions make no difference, and nor does the number of cores.
6. Digging rebuilds only the chunks near the hole, however large the world is.
7. If my creature can get to its goal, or to where an approach may end, in 64 steps or fewer, it's
   never sent a longer way. That holds for every creature and every target, wherever the chunk
   borders lie.
8. A creature that's said to arrive really touches that target, and never through a wall.
9. If it can get within reach of a target, it arrives. If not, no spot that counts is closer to one
   than where it's sent.
10. A cut route starts and ends where the original does, and has only the original's spots, in their
    order.
11. A route that passes the check still passes once it's cut, and cutting it again changes nothing.
12. If nothing changes, a creature that keeps asking as it walks always gets there, however often it
    asks. It never asks twice from the same spot, until it has an answer with no steps.

## Other rules
- Nothing leaps a gap, which means that no step skips a column. A diagonal step may join floors that
  meet only at a corner.
- Unloading a chunk that isn't loaded does nothing. Nor does setting a cell to what it already is, or
  forgetting a creature that was never asked about.
- A route from a spot to itself is that one spot. An empty route has no fault.
- Which of several equally good routes or ends is chosen isn't a promise to users.
- Chunk coordinates fit in 32 bits with a sign. A cell can have any coordinates.
- A target that's under level 0 or over the world's top isn't loaded. Nothing touches it, but it has
  a gap like any other. Gaps are exact, however far off a target is.
- The order of the list of targets only decides which one is named.
- A diagonal step with a block or an unloaded chunk on either side is blocked at the spot that it
  leads to. A fault in that spot itself comes first.
- After a corner that has no room to be cut, cutting goes on from its middle spot, which may begin
  another.
