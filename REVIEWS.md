# Reviews

## 2027-01-09, at 9120b08
I found no wrong answer and no panic. Two calls take minutes on very large input.

### What I tried
- A new cell-by-cell model, in 2,600 random worlds of eight kinds. They had up to 14 by 14 chunks and
  8 to 280 levels, lay at the origin or the corners of the map, and were dug, filled, loaded and
  unloaded between questions. Creatures were 1 to 5 wide, with jumps and drops of 0 to 65,535. It
  agreed on 1.3 million requests for routes and the cuts of those found, 440,000 approaches (some to
  targets at the limits of an Int) and 610,000 checks of old routes. A world that was loaded afresh in
  another order gave the same routes and approaches.
- Times, changing one thing at a time: widths up to 256, a world of 65,535 levels, the number and
  height of targets, and a check before and after an edit.
- README.md's three examples, from a project that adds the package. They print what it says.

### Bugs
1. **`approach` takes minutes when many targets are high overhead.**
   - Input: `World(256)` with chunks 0..64 by 0..64, and level 0 solid. There's a platform of blocks
     at y = 200, for x and z in 0..1000, and each of them is a target, with x changing fastest. The
     creature is 1 by 2, jumps 1, drops 3 and has been prepared. Call
     `approach(creature, Cell(10, 1, 10), targets, reach: 3)`.
   - Right: it stays put and falls short of target 10,010, within seconds. That's a million spots
     and a million targets, a size that README.md says is tested. The same platform at y = 20 takes
     4 s, and `limit: 64` gives the same answer in 0.7 s.
   - Seen: that answer, after **200 s**. A platform of 300 by 300 takes 14 s, and one of 100 by 100
     takes 0.7 s. Over a plain of 128 by 128 chunks and 384 levels, 10,000 scattered targets at
     y = 300 take 2.3 s, and 100,000 take 24 s. The slowest approach in README.md takes 9 ms.
2. **After an edit, `first_fault` takes quadratic time on a patrol at a chunk border.** A game is
   unlikely to have a route that's long enough for this to hurt.
   - Input: `World(12)` with chunks 0..2 by 0..2, and level 0 solid. Prepare the same creature, and
     then call `set_solid(Cell(2, 5, 2), true)`, which is well clear of the route. Check the route
     whose spot n is `Cell(16 - (n + 1) / 2 % 2, 1, 16 - n / 2 % 2)`, for n in 0..2,000,001. It has
     the shape and length of the million corners in test/extremes.stet.
   - Right: no fault, in well under a second. It takes 24 ms if `prepare` is called after the edit,
     but README.md just says to check after edits.
   - Seen: no fault, after **345 s**. 200,001 spots take 1.8 s, and 20,001 take 17 ms, against 2.6
     and 0.25 ms after `prepare`. A creature that was never prepared takes 2.7 ms for 200,001.

### For the owner to decide
README.md or NOTES.md allows each of these, but a player could notice them.
1. **One step past 64, a route can be eight times too long.** A tower fills one chunk, and has two
   doors on one side, with stairs from each that meet at the top. Outside, a fence runs out from
   between the doors. With a fence of 24 blocks, `route` and `approach` go round it in 63 steps. With
   one of 25, that way takes 65, and both go over the top of the tower in **547**. In the random
   worlds, the worst route was 6.7 times the shortest. Should long routes have a bound?
2. **With no limit, an approach can go a very long way for little.** A zombie stood 6 columns from a
   player on a platform that it couldn't climb. It was sent **1,280 steps** through a tunnel, to end
   in the rock under the player, 3 cells closer and still out of reach. With `limit: 64` it stays
   put. Should having no limit be the default?
3. **The check passes a diagonal step between floors that meet only at a corner.** On a checkerboard
   of blocks and bottomless pits, the route from (0, 1, 0) straight to (7, 1, 7) has no fault, while
   `can_reach` is false. The ticket asks for that, but NOTES.md says "Nothing leaps a gap".
4. **A corner with a block inside the turn isn't cut,** though the ticket cuts every corner. That's
   the open question in NOTES.md. The program does as it says there, which agrees with SPEC.md.
