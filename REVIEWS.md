# Reviews

## 2027-01-09, at 9120b08
I found no wrong answer and no panic. Two calls take minutes on very large input.

### What I tried
- A new cell-by-cell model, in 2,600 random worlds of eight kinds. They had up to 14 by 14 chunks and
  8 to 280 levels, lay at the origin or the corners of the map, and were dug, filled, loaded and
  unloaded between questions. Creatures were 1 to 5 wide, with jumps and drops of 0 to 65,535. It
  agreed on 1.3 million requests for routes and the cuts of those found, 440,000 approaches (some to
  targets at the limits of an Int) and 610,000 checks of old routes. A world that was loaded afresh in
  another order gave the same routes and approaches.
- Times, changing one thing at a time: widths up to 256, a world of 65,535 levels, the number and
  height of targets, and a check before and after an edit.
- README.md's three examples, from a project that adds the package. They print what it says.

### Bugs
1. **`approach` takes minutes when many targets are high overhead.**
   - Input: `World(256)` with chunks 0..64 by 0..64, and level 0 solid. There's a platform of blocks
     at y = 200, for x and z in 0..1000, and each of them is a target, with x changing fastest. The
     creature is 1 by 2, jumps 1, drops 3 and has been prepared. Call
     `approach(creature, Cell(10, 1, 10), targets, reach: 3)`.
   - Right: it stays put and falls short of target 10,010, within seconds. That's a million spots
     and a million targets, a size that README.md says is tested. The same platform at y = 20 takes
     4 s, and `limit: 64` gives the same answer in 0.7 s.
   - Seen: that answer, after **200 s**. A platform of 300 by 300 takes 14 s, and one of 100 by 100
     takes 0.7 s. Over a plain of 128 by 128 chunks and 384 levels, 10,000 scattered targets at
     y = 300 take 2.3 s, and 100,000 take 24 s. The slowest approach in README.md takes 9 ms.
2. **After an edit, `first_fault` takes quadratic time on a patrol at a chunk border.** A game is
   unlikely to have a route that's long enough for this to hurt.
   - Input: `World(12)` with chunks 0..2 by 0..2, and level 0 solid. Prepare the same creature, and
     then call `set_solid(Cell(2, 5, 2), true)`, which is well clear of the route. Check the route
     whose spot n is `Cell(16 - (n + 1) / 2 % 2, 1, 16 - n / 2 % 2)`, for n in 0..2,000,001. It has
     the shape and length of the million corners in test/extremes.stet.
   - Right: no fault, in well under a second. It takes 24 ms if `prepare` is called after the edit,
     but README.md just says to check after edits.
   - Seen: no fault, after **345 s**. 200,001 spots take 1.8 s, and 20,001 take 17 ms, against 2.6
     and 0.25 ms after `prepare`. A creature that was never prepared takes 2.7 ms for 200,001.

### For the owner to decide
README.md or NOTES.md allows each of these, but a player could notice them.
1. **One step past 64, a route can be eight times too long.** A tower fills one chunk, and has two
   doors on one side, with stairs from each that meet at the top. Outside, a fence runs out from
   between the doors. With a fence of 24 blocks, `route` and `approach` go round it in 63 steps. With
   one of 25, that way takes 65, and both go over the top of the tower in **547**. In the random
   worlds, the worst route was 6.7 times the shortest. Should long routes have a bound?
2. **With no limit, an approach can go a very long way for little.** A zombie stood 6 columns from a
   player on a platform that it couldn't climb. It was sent **1,280 steps** through a tunnel, to end
   in the rock under the player, 3 cells closer and still out of reach. With `limit: 64` it stays
   put. Should having no limit be the default?
3. **The check passes a diagonal step between floors that meet only at a corner.** On a checkerboard
   of blocks and bottomless pits, the route from (0, 1, 0) straight to (7, 1, 7) has no fault, while
   `can_reach` is false. The ticket asks for that, but NOTES.md says "Nothing leaps a gap".
4. **A corner with a block inside the turn isn't cut,** though the ticket cuts every corner. That's
   the open question in NOTES.md. The program does as it says there, which agrees with SPEC.md.

## 2027-01-09, at 2235c63
The code is as it was for the review above, so its bugs still stand. That one judged single answers,
so I looked at what they add up to. I found no illegal route and no panic, but a creature that asks
again as it walks may never arrive, and one more call takes minutes.

### What I tried
- Walking a few steps and asking again, with `route` and `approach`, in the benchmarks' landscape and
  on plains with up to three walls.
- Mazes of 2048 by 2048 with one known way through, of up to 479,086 steps. The routes were exact,
  and cutting them, checking them after 5,000 edits and refusing them once blocked were all right.
  Each call took about 0.1 s or less.
- A long session, in which a window of 24 by 24 chunks slid over 720,000 chunks, with digging and
  questions all the way. Memory stayed under 8 MB. Loading 100,000 chunks in rows, in diagonals and
  at powers of two apart took under 0.5 s each.
- Sixteen copies of a prepared world, edited and asked in parallel. Each gave the same routes as one
  that was prepared afresh and played alone.
- bench/game.stet built with `--no-avx512`, `--min`, `--dev` and, at a smaller size, `--js`. The
  digests were those of the usual build. The demo runs too.
- Times for targets on slopes, in a sealed cave and repeated, and for widths up to 1,024.

### Bugs
The creature is 1 by 2, jumps 1 and drops 3.
1. **A creature that asks again as it walks can pace between two spots for ever.** Nothing in the
   world changes, and the goal stands still and can be reached.
   - Input: `World(8)` with chunks 0..6 by 0..4, and level 0 solid. There's one wall, at x = 56, for
     z in 45..=50 and y in 1..=2. Start at (0, 1, 50), ask for the route to (94, 1, 11), take its
     first step, and repeat.
   - Right: it gets there. The shortest way has 133 steps, and the first route has 135. Each route
     is legal, and no length is promised past 64 steps. But a chaser has to keep asking, as the one
     in README.md does, and nothing there warns that it may then never arrive.
   - Seen: after **100,000 steps** it's still at the end of the wall. The route from (55, 1, 50)
     begins with a step to (55, 1, 51), and the route from there begins with a step back. `approach`
     with `reach: 1` and no limit does the same, and says `:arrives` each time.
   - Taking six steps between questions doesn't cure it. With the wall at x = 54, for z in 6..=16,
     going from (15, 1, 10) to (84, 1, 47) ends in pacing between (49, 1, 6) and (49, 1, 12).
   - It's common. These are the walks by `route` that never end, between random spots of the
     benchmarks' landscape that have a way. `approach` fares about the same, and a creature of 3 by
     4 that asks after each step gets stuck on 289 of 808 walks to goals within 400 columns.

     | Goal within | Asking after each step | After every 6 | After every 20 |
     |-|-|-|-|
     | 24 columns, 939 walks | 6 | 0 | 0 |
     | 100 columns, 947 walks | 49 | 9 | 0 |
     | 400 columns, 945 walks | 149 | 33 | 1 |
2. **`approach` can take minutes even with a limit, when many targets lie on a slope.** So a limit,
   which gets round the first bug of the review above, doesn't always help. Few games would have
   this many targets.
   - Input: `World(2048)` with chunks 0..80 by 0..80, level 0 solid, and the creature prepared. The
     targets are `Cell(200 + a, 2 * n + 10 - a - b, 200 + b)` for a and b in 0..n, with a changing
     fastest and n = 1,000. Call `approach(creature, Cell(100, 1, 100), targets, reach: 3, limit: 64)`.
   - Right: it falls short of target 0 after 64 steps, within seconds. Only 8,321 spots count,
     README.md says that a million targets are tested, and its slowest approach with a limit takes
     0.6 ms. With the slope the other way, at y = 12 + a + b, the call takes 0.12 s.
   - Seen: that answer, after **196 s**. It takes 4.4 s for n = 300, and 0.4 s for n = 100. A
     million targets that are all at y = 2,010 take 15 s.

### For the owner to decide
These take under a minute, but would stall a game, and README.md gives no times for them.
1. **A long reach is costly for targets behind a wall.** A creature stands on a roof at y = 31, and
   the targets are the open cells of a sealed cave at y in 20..31. With no limit and `reach: 16`,
   9,900 targets take 0.4 s, 110,000 take 5 s and 990,000 take 46 s. With `reach: 3`, those take 6 ms,
   67 ms and 0.7 s. One such target that's listed a million times takes about 12 s at `reach: 16`.
2. **One block is costly for a very wide creature.** On a plain of 128 by 128 chunks, I placed one
   high over a route of 2,000 steps. For a width of 1,024, checking the route then took about 19 s,
   and rebuilding 12 s. For 256, those took 0.3 and 0.1 s.
