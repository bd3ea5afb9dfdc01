# walkers
This Stet package finds routes for the creatures of a block game. It takes them through caves, under
overhangs and down ledges that they can't climb back, and it keeps up as players dig and build. You
tell it which cells are solid, how large each creature is, and how far it can jump and drop.

## Routing a creature
Add the package to your project with `stet add PATH/TO/THIS/FOLDER game/walkers`. Then save this as
main.stet, and run it with `stet run main.stet`. The comments show what it prints.

```stet
import game/walkers { Cell, Creature, World }

fn main() {
  // Two chunks of ground, with a ledge at x = 20 that's two blocks high.
  var world = World(64)
  for chunk_x in 0..2 { world.load(chunk_x, 0, cell => cell.y < if cell.x < 20 { 12 } else { 10 }) }

  zombie = Creature { width: 1, height: 2, max_jump: 1, max_drop: 3 }
  top = Cell(2, 12, 5)
  bottom = Cell(30, 10, 5)
  route = world.route(zombie, top, bottom)
  Console.print("{route.size - 1} steps")  // 28 steps
  Console.print("way back: {world.can_reach(zombie, bottom, top)}")  // way back: false

  // A block is placed on the route, at the height of the zombie's head.
  world.set_solid(Cell(10, 13, 5), true)
  if world.first_fault(zombie, route) is some(fault) {
    Console.print("step {fault.index} is {fault.reason.name}")  // step 8 is blocked
  }
}
```

A route is a list of the places that the creature stands in, from its start to its goal. After the
world changes, check the part that's left with `first_fault`, and ask for a new route if that finds
a fault.

For a longer example that draws its routes, run `stet run demo/main.stet` in this folder.

## How creatures move
- A world has the levels `0..height`, and y points up. It's made of chunks of 16 by 16 columns,
  which you can load and unload anywhere. No creature goes outside the loaded cells, or stands on
  anything there. The top of the world is a ceiling, so leave some air over the highest block.
- A body is `width` by `height` by `width` cells. Its *spot* is its cell with the lowest x, y and z.
  It can stand where all its cells are loaded and open, and at least one block is right under it.
- A step goes to the next column along x or z, and up by at most `max_jump` or down by at most
  `max_drop`. The creature goes straight up, then across, then straight down, and its whole body
  needs room all the way. A jump or a drop counts as one step.
- Heights, widths, jumps and drops can be up to 65,535.
- If there's a route of 64 steps or fewer, `route` returns a shortest one. A longer route may not be
  the shortest.
- A creature may take any number of a route's steps and ask again. If nothing else changes, it never
  asks twice from the same spot, so it gets there. The same goes for approaches. The new answer
  needn't be the rest of the old one.

## Chasing
`route` needs a goal where the creature can stand. To go after a player or to a chest, use
`approach`, which takes any cells as targets.

```stet
import game/walkers { Cell, Creature, World }

fn main() {
  // Flat ground, with a pillar at x = 12 that's five blocks high.
  var world = World(16)
  world.load(0, 0, cell => cell.y == 0 or cell.x == 12 and cell.z == 8 and cell.y <= 5)

  zombie = Creature { width: 1, height: 2, max_jump: 1, max_drop: 3 }
  var at = Cell(2, 1, 8)

  // The player jumps, lands, and climbs the pillar. The zombie takes up to six steps each time.
  for player in [Cell(10, 2, 8), Cell(10, 1, 8), Cell(12, 6, 8)] {
    chase = world.approach(zombie, at, [player], reach: 1, limit: 6)
    at = chase.route[chase.route.size - 1]
    Console.print("{chase.outcome.name} at x = {at.x}")
  }
  // falls_short at x = 8
  // arrives at x = 9
  // falls_short at x = 11

  Console.print("{world.touches(zombie, at, Cell(12, 6, 8), reach: 5)}")  // true
}
```

- A standing creature *touches* a target that's in its body, or that an arm gets to from its body in
  at most `reach` moves, from 0 to 16. Each move crosses one face of a cell. The arm may bend, but
  passes only through loaded, open cells. The target may be solid, but has to be loaded.
- The spots that count are all those that the creature can get to. With a `limit` of 0 to 64, only
  those within that many steps count.
- If any of them touches a target, the `outcome` is `:arrives` and the `route` ends at one. `target`
  is the index, from 0, of the first target that's touched from there.
- Otherwise the outcome is `:falls_short`, and the route ends at a spot with the smallest *gap* to
  any target. That's the distance from the body's nearest cell, along x, y and z together, ignoring
  blocks. `target` is the first with that gap.
- If such an end is within 64 steps, the route is the shortest to any of them, so a creature that
  can do no better stays put. Further off, it favors nearer ends, and stops at the first on its way.

## Cutting corners
A route that's found has only steps along x and z, so it zigzags across open ground. `cut_corners`
smooths that out, for any route, including one of your own.

```stet
import game/walkers { Cell, Creature, World }

fn main() {
  var world = World(12)
  world.load(0, 0, cell => cell.y == 0)

  zombie = Creature { width: 1, height: 2, max_jump: 1, max_drop: 3 }
  route = world.route(zombie, Cell(2, 1, 2), Cell(12, 1, 12))
  cut = world.cut_corners(zombie, route)
  Console.print("{route.size - 1} steps are cut to {cut.size - 1}")  // 20 steps are cut to 10

  // This block is beside the way from (5, 1, 5) to (6, 1, 6), so the body would clip it.
  world.set_solid(Cell(6, 1, 5), true)
  if world.first_fault(zombie, cut) is some(fault) {
    Console.print("step {fault.index} is {fault.reason.name}")  // step 4 is blocked
  }
}
```

- A *diagonal step* goes straight to the column that's one away along both x and z, and stays on its
  level. It needs a floor only at its ends. The body needs room in the whole square that it sweeps,
  so it can't slip past the edge of a block.
- A *corner* is three spots in a row on one level, with one step along x and one along z. Working
  from the start, each corner that has room for a diagonal step loses its middle spot, and cutting
  goes on from its third. So a turn around a block stays as it is.
- A route that has a fault comes back as it is.
- `first_fault` accepts diagonal steps, and its index counts the spots of the route that you give
  it. `route`, `approach`, `can_reach` and `steps_from` never use or count one.

## Calls
| On a `World` | What it does |
|-|-|
| `load(x, z, is_solid)` | Adds or replaces a chunk, by asking about each cell. |
| `load_packed(x, z, slabs)` | Does the same far faster, from a *slab* of 256 words for each 64 levels. The column (x, z) of the chunk is word 16 * z + x, and its lowest level is bit 0. |
| `unload(x, z)` | Removes a chunk. |
| `set_solid(cell, is_solid)`, `is_solid(cell)` | Places, digs or reads a block. |
| `route(creature, from, to)` | Returns each spot from start to goal, or fails with `:cannot_stand_at_start`, `:cannot_stand_at_goal` or `:unreachable`. |
| `approach(creature, from, targets, reach, limit)` | Gets within reach of any target, or as close as it can. The limit is optional. It fails with `:cannot_stand_at_start`, or else `:no_targets`. |
| `touches(creature, spot, target, reach)` | Says whether it can stand there and touch the target. |
| `can_reach(creature, from, to)` | Says whether there's a route, which is quicker than finding it. |
| `first_fault(creature, route)` | Flags the first spot that's now `:blocked`, has `:no_floor` or is `:out_of_reach`. |
| `cut_corners(creature, route)` | Returns the route with a diagonal step in place of each corner that has room for one. |
| `can_stand(creature, spot)` | Says whether it can stand there. |
| `spots_in_column(creature, x, z)` | Lists where it can stand, as for choosing a goal. |
| `steps_from(creature, spot)` | Lists where it can walk, jump or drop next. |
| `prepare(creature)` | Brings the creature's map up to date now, and returns how many chunks it rebuilt. A large rebuild uses all cores. |
| `forget(creature)` | Frees the creature's map. |

The world keeps a map of where to stand for each distinct `Creature` value that you pass to
`prepare`, `route`, `approach`, `can_reach`, `spots_in_column` or `steps_from`. So give creatures of
one kind the same numbers. The first of those calls builds the whole map, and later ones rebuild
only the chunks near what has changed.

## What's proved and what's tested
### Proved
The compiler proves these for every call that returns. They're about the cells as they are now,
after any edits, loads and unloads, and however many cores did the rebuilding.
- A world has the height that you gave it, and no question changes a cell.
- `load_packed` stores exactly the cells that you give it. It's refused exactly when it has the
  wrong number of slabs or a solid cell above the top, and then changes nothing. `load` stores what
  your function says, if its answer depends only on the cell.
- Loading or unloading a chunk leaves the other chunks' cells alone, and an unloaded chunk's cells
  are outside the world.
- `set_solid` sets the cell that you name and no other. It fails exactly when that cell isn't
  loaded, and then changes nothing.
- `can_stand` is true exactly where the whole body has room and a block is under it, and
  `spots_in_column` lists exactly those spots, lowest first.
- `first_fault` passes a route exactly when every spot and step follows the rules. Otherwise it
  names the first spot that doesn't, with the right reason. So a block anywhere in the body's way is
  flagged, including the headroom for a jump and both sides of a diagonal step.
- `cut_corners` leaves out exactly the spots that "Cutting corners" says, and none if the route has
  a fault. A cut route starts and ends where the original does, and has only its spots, in their
  order. It passes `first_fault` exactly when the original does, and cutting it again changes
  nothing.
- `route` says that the creature can't stand at the start, or else at the goal, exactly when that's
  so. `approach` fails exactly when it can't stand at the start, or else there's no target, and says
  which.
- `touches` is true exactly when the creature can stand at the spot, and the target is loaded and
  within reach of an arm. From inside a sealed room, it touches nothing past the blocks that line
  it.
- `approach` says that it arrives exactly when its route ends where it touches a target. It names
  the first target that's touched from there, or else the first with the smallest gap from there.

### Checked on every call
`route` and `approach` check each step that they find, and would panic rather than return a bad one.
Those checks are proved. So a route that's returned begins at the start, follows the rules and has
no diagonal step. One from `route` ends at the goal, and one from `approach` keeps to its limit.
That the checks never fail is only tested, and no call is proved not to panic.

### Only tested
The searches aren't proved, and nor is how long a call takes. These rules are tested in random
worlds, most of them against a slow model that acts out each step cell by cell.
- `route` finds a route whenever there is one, `can_reach` agrees with it, and `steps_from` lists
  just the steps that the rules allow.
- A goal within 64 steps gets a shortest route.
- `approach` arrives if it can, and otherwise ends at the smallest gap. It takes the fewest steps if
  such an end is within 64, and stops at the first on its way.
- A creature that keeps asking never comes back to a spot where it has asked.
- The same question about the same cells gets the same answer, whatever came before it, and on any
  number of cores.
- Digging, loading and unloading rebuild just the chunks from which a body could cover the change.
- In the landscape below, long routes average within 5% of the shortest.
- Neither the height nor the slope of its targets makes an approach far slower, and no edit makes
  checking or cutting a long patrol far slower.

## Speed and memory
These are median times for a creature that's 1 wide and 2 high, in a landscape of 2,048 by 128 by
2,048 cells with hills, trees and tunnels. They vary by about a third from run to run.

| Job | Time |
|-|-|
| Preparing all 16,384 chunks | 0.06 s on four cores, and 0.2 s on one |
| Finding a route to a goal within 24 columns | 4 µs, and up to 1 ms if the way is long |
| Finding a route to anywhere, of 1,500 steps on average | 0.15 ms, and 2 to 3 ms for the slowest of 1,000 |
| Checking such a route, where nothing has changed | 3 µs |
| Cutting its corners, or checking the cut route | 30 to 55 µs |
| Approaching a player within 24 columns | 15 µs, and about 1 ms for the slowest of 2,000 |
| Digging a block and rebuilding | 3 µs |

That landscape takes about 28 MB, and each kind of creature about 45 MB more.

## Warnings
- **A route of more than 64 steps has no bound on its length.** In the landscape, those average
  about 1% longer than the shortest, but one took 140 steps where 76 would do. Walls and mazes can
  do far worse, since such a route crosses as few chunk borders as it can.
- **With no limit, an approach may go a long way round to get one cell closer,** as through a tunnel
  to just under a player. Give a limit if it shouldn't.
- **A goal that can't be reached may take milliseconds.** If two halves of the landscape aren't
  joined, refusing a route between them takes about 2 ms, and an approach takes twice that. With a
  reach of 3, falling short of a hundred targets in the sky takes 10 ms, and of a platform of a
  million blocks about 4 s.
- **A long reach for thousands of targets behind a wall can stall a game.** For the open cells of a
  sealed cave under the creature's feet, a reach of 16 takes 0.8 s for 10,000 targets, and 10 s for
  100,000. A reach of 3 takes 15 ms and 0.1 s.
- **An edit near a creature that's hundreds wide can stall a game too.** For a width of 256, one
  block over a route of 2,000 steps makes checking the route take 0.4 s, and rebuilding 0.06 s. For
  1,024, those take about 30 s and 10 s. Prepare such a creature before you check its route.
- **Columns with dozens of floors are slow.** One column of 120 floors in each chunk makes a route
  over ten times as slow. With 64 floors in every column, rebuilding after an edit takes about 3 ms.

## For the next programmer
NOTES.md has the rules that must always hold. A change has to pass `stet prove --thorough`, and then
`stet test --thorough --scripts`.

walkers.stet has the public calls and their claims. Those rest on src/rules.stet, which states the
rules in terms of single cells. proved.stet restates the harms that they rule out, in terms of the
public calls alone. Keep both apart from the code that they check, however alike they look. The same
goes for the slow models in tests/model.tests and tests/plain.tests.

For each kind of creature, a *layer* holds the spots of every chunk. The spots of a chunk that can
all reach each other are a *group*, and the groups are linked in a directed graph. A search first
finds a chain of groups, which is its *corridor*, and then fills in the steps.

| In src/ | Its job |
|-|-|
| geometry, lanes, tables, queue | Define cells, chunks and sides, and small tools. |
| terrain | Stores each column as bits. |
| survey, marks, spans, room | Find spots and their headroom by shifting column masks, and store them. |
| words | Lays out the 16 bits that hold a spot's moves and its group. |
| moves, patches, groups | Work out where each step leads, and group the spots. |
| links, area, layer, layer/ | Keep the graph of groups, note what has changed, and rebuild just that. |
| corridor, catchment | Search the graph for a corridor, and backward from the goal in case it's cut off. |
| board, steps | Lay out a corridor's chunks side by side, and fill in the steps. |
| shortcut, nearest | Search the spots around the start, for a shorter way to a goal or to an approach's end. |
| trail, vicinity, spot_set | Hold what those two searches share. |
| pacing | Explains why a creature that keeps asking gets there. Read it before you change a search. |
| arm, targets, scores, ratings | Say what an arm touches, and score spots and groups by their closest target. |
| pursuit, rivals, ends, approach | Search the graph for the group with the best score, and make an approach of it. |
| movement, faults, traces | Check a route against the cells, or more quickly against a layer and its latest routes. |
| corners | Cuts a route that has passed the check. |
| proofs/ | Holds the terms and lemmas that only proofs use. |

| Folder | What it holds |
|-|-|
| tests/ | Tests of the public calls, in worlds that are built by hand or drawn at random beside a model. A module's own tests are beside it in src/. |
| test/ | Scripts that run optimized builds on large inputs, up to a million targets or corners. game.sh pins the benchmark game's answers by a digest. |
| bench/ | The landscape, and benchmarks of routes (main), approaches (chase), cutting (corners) and a whole game. Build one with `stet build bench/main.stet -o tmp/bench`. |
| support/ | The creatures, flat ground, picking of spots and timing that those three share. |
| proofs/ | Proofs that took a long search, which `stet prove` saves. |
